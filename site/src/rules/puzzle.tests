import ./helpers { drawn }

fn diagonal() -> Drawing { drawn("#. .#") }

test "true clues that settle every cell make a puzzle" {
  puzzle = Puzzle.checked(diagonal(), [:dot(0, true), :link(0, 3), :count(1, 2)])
  expect puzzle?.trace.found_in == [1, 3, 3, 2]
}

test "clues that leave two answers are refused" {
  expect Puzzle.checked(diagonal(), [:link(0, 3), :link(1, 2), :count(1, 2)]) is none
}

test "clues that lead to another picture are refused" {
  expect Puzzle.checked(diagonal(), [:dot(0, false), :link(0, 3), :count(1, 2)]) is none
}

test "a clue that's off the grid is refused" {
  stray: Clue = each(:link(0, 4), :count(-1, 0), :dot(4, true), :runs(:row(2), []), :link(1, 1))
  expect Puzzle.checked(diagonal(), [:dot(0, true), :link(0, 3), :count(1, 2), stray]) is none
}

test "links whose letters couldn't all be read are refused" {
  blank = Drawing.blank(9)
  dots = blank.grid.cells().map(cell => Clue.dot(cell, false))
  apart = List.filled_by(13, cell => Clue.link(cell, cell + 40))
  expect Puzzle.checked(blank, dots + apart[..12]) is not none
  expect Puzzle.checked(blank, dots + apart) is none

  // A stitch takes up no letter.
  crowded: List<Clue> = [:link(0, 1), :link(0, 20), :link(30, 0), :link(0, 40)]
  expect Puzzle.checked(blank, dots + crowded[..3]) is not none
  expect Puzzle.checked(blank, dots + crowded) is none
}
