import ./balance { Finding }
import ./helpers { drawn, every_kind }
import ./trace { Move }

// A solve in which each cell is found in the given round, or never if that's 0.
fn solve_in(rounds: [Int]) -> Trace {
  var trace = Trace(rounds.size)
  for round in 1..=9 {
    cells = List.filled_by(rounds.size, cell => cell).filter(cell => rounds[cell] == round)
    findings = cells.map(cell => Finding { cell, is_shaded: true })
    trace.add_round([Move { round, clues: [], findings }])
  }

  trace
}

const last_two: List<Stage> = [0, 0, 1, 1]

test "a surprise that comes after all the rest isn't exposed" {
  expect exposed_cells(last_two, solve_in([2, 1, 3, 4])) == []
}

test "only the circled cells that come early are exposed" {
  expect exposed_cells(last_two, solve_in([3, 1, 4, 2])) == [3]
}

test "a circled cell that ties with the last of the rest is exposed" {
  expect exposed_cells(last_two, solve_in([1, 2, 2, 3])) == [2]
}

test "while the rest is unfinished, every circled cell that's found is exposed" {
  expect exposed_cells(last_two, solve_in([1, 0, 9, 0])) == [2]
}

test "nothing is exposed when nothing is circled, or when everything is" {
  stage: Stage = each(0, 1, 2, 3)
  expect exposed_cells([stage; 4], solve_in([1, 2, 3, 4])) == []
}

test "a later surprise is exposed by a gap in any earlier one, or in the rest" {
  expect exposed_cells([0, 1, 2, 3], solve_in([1, 2, 3, 4])) == []
  expect exposed_cells([0, 1, 2, 3], solve_in([1, 4, 2, 3])) == [2, 3]
  expect exposed_cells([0, 1, 2, 3], solve_in([3, 1, 2, 3])) == [1, 2, 3]
  expect exposed_cells([0, 1, 3, 3], solve_in([1, 0, 9, 0])) == [2]
}

test "an earlier surprise is never exposed by a later one" {
  expect exposed_cells([0, 1, 2, 2], solve_in([1, 2, 0, 5])) == []
}

test "each surprise has its own count, and an empty one has none" {
  trace = every_kind().puzzle.trace
  expect trace.found_in == [1, 1, 2, 1, 1, 1, 3, 1, 2]

  // These are each surprise's number, its exposed cells and all of its cells.
  cases: List<(Str, List<(Int, Int, Int)>)> = [
    ("##o ... b#@", [(1, 0, 2), (2, 0, 1)]),
    ("##o ... c#B", [(1, 0, 1), (2, 1, 1), (3, 0, 1)]),
    ("B#c ... o#C", [(1, 0, 1), (2, 1, 1), (3, 2, 2)]),
    ("@#c ... .##", [(1, 1, 1), (3, 1, 1)]),
    ("@@b ooo b@B", [(1, 0, 6), (2, 0, 3)]),
  ]

  for (text, counts) in cases {
    expect by_surprise(drawn(text), trace).map(it => (Int(it.surprise), it.exposed, it.cells))
      == counts
  }
}
