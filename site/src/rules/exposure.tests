import ./balance { Finding }
import ./trace { Move }

// A solve in which each cell is found in the given round, or never if that's 0.
fn solve_in(rounds: [Int]) -> Trace {
  var trace = Trace(rounds.size)
  for round in 1..=9 {
    cells = List.filled_by(rounds.size, cell => cell).filter(cell => rounds[cell] == round)
    findings = cells.map(cell => Finding { cell, is_shaded: true })
    trace.add_round([Move { round, clues: [], findings }])
  }

  trace
}

const last_two = [false, false, true, true]

test "a surprise that comes after all the rest isn't exposed" {
  expect exposed_cells(last_two, solve_in([2, 1, 3, 4])) == []
}

test "only the circled cells that come early are exposed" {
  expect exposed_cells(last_two, solve_in([3, 1, 4, 2])) == [3]
}

test "a circled cell that ties with the last of the rest is exposed" {
  expect exposed_cells(last_two, solve_in([1, 2, 2, 3])) == [2]
}

test "while the rest is unfinished, every circled cell that's found is exposed" {
  expect exposed_cells(last_two, solve_in([1, 0, 9, 0])) == [2]
}

test "nothing is exposed when nothing is circled, or when everything is" {
  expect exposed_cells([each(true, false); 4], solve_in([1, 2, 3, 4])) == []
}
