import ./helpers { drawn }

fn diagonal() -> Drawing { drawn("#. .#") }

test "true clues that settle every cell make a puzzle" {
  puzzle = Puzzle.checked(diagonal(), [:given(0, true), :link(0, 3), :count(1, 2)])
  expect puzzle?.trace.found_in == [1, 3, 3, 2]
}

test "clues that leave two answers are refused" {
  expect Puzzle.checked(diagonal(), [:link(0, 3), :link(1, 2), :count(1, 2)]) is none
}

test "clues that lead to another picture are refused" {
  expect Puzzle.checked(diagonal(), [:given(0, false), :link(0, 3), :count(1, 2)]) is none
}

test "a clue that's off the grid is refused" {
  stray: Clue = each(:link(0, 4), :count(-1, 0), :given(4, true), :runs(:row(2), []), :link(1, 1))
  expect Puzzle.checked(diagonal(), [:given(0, true), :link(0, 3), :count(1, 2), stray]) is none
}
