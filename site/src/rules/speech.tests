import random
import ./balance { Finding }
import ./composer
import ./helpers { random_drawing }
import ./mark { marks_from }
import ./recipe { Recipe }

const three = Grid { side: 3 }

test "every clue of a crowded cell is told, in a fixed order, and only the broken ones as broken" {
  clues: List<Clue> = [
    :dot(5, false),
    :link(8, 5),
    :link(5, 0),
    :runs(:column(2), [1]),
    :runs(:row(1), [2]),
    :runs(:column(1), [3]),
    :count(4, 5),
    :count(5, 2),
  ]

  expect of_cell(three, marks_from("?????.??#"), clues, [1, 5, 6], 5)
    == "Row 2, column 3: blank. Clues: a count of 2; a run of 2 in the row; "
      + "a run of 1 in the column; the same color as row 1, column 1; "
      + "the same color as row 3, column 3 (broken); a white dot, for blank."
}

expect runs_phrase([3, 11, 2]) == "runs of 3, 11 and 2"

fn turned_round(clue: Clue) -> Clue {
  if clue is :link(first, second) { :link(second, first) } else { clue }
}

test "the order of the clues, and of a link's ends, can't be heard" (seed: Int) {
  puzzle = composer.compose(random_drawing(6, seed), Recipe { level: :gentle })
  (grid, marks) = (puzzle.drawing.grid, puzzle.trace.marks_after(0))
  var rng = random.new(seed), shuffled = puzzle.clues.map(turned_round)
  rng.shuffle(edit shuffled)
  for cell in grid.cells() {
    expect of_cell(grid, marks, shuffled, [], cell) == of_cell(grid, marks, puzzle.clues, [], cell)
  }
}

// What a hint adds to its own words. Each of these is a cell, and whether it's shaded.
fn places_told(clues: List<Clue>, found: [(Int, Bool)]) -> Text {
  hint = Hint.deduction(clues, found.map(((cell, is_shaded)) => Finding { cell, is_shaded }))
  of_hint(three, hint).strip_prefix("{hint.explanation()} ") else panic("those words come first")
}

test "a hint places each kind of clue" {
  expect places_told([:runs(:column(2), [1, 1])], [(5, false)])
    == "This uses the run lengths of column 3. The framed cell is at row 2, column 3."
  expect places_told([:link(6, 1)], [(6, true)])
    == "This uses the link between row 1, column 2 and row 3, column 1. "
      + "The framed cell is at row 3, column 1."
  expect places_told([:dot(1, true)], [(1, true)])
    == "This uses the dot at row 1, column 2. The framed cell is at row 1, column 2."
}

test "a hint that compares two counts places both, and doesn't give away its cells' colors" {
  found = each([(6, true), (1, false), (2, false)], [(1, true), (2, true), (6, false)])
  expect places_told([:count(3, 4), :count(1, 2)], found)
    == "This uses the count of 4 at row 2, column 1 and the count of 2 at row 1, column 2. "
      + "The framed cells are at row 1, column 2; row 1, column 3; row 3, column 1."
}
