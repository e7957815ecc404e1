import ./helpers { drawn }

test "cells are tallied by round, inside the circle and outside it" {
  puzzle = Puzzle.checked(drawn("#o .@"), [:given(0, true), :link(0, 3), :count(1, 2)])
    else panic("it can be solved")
  expect found_by(puzzle, 0) == Tally { rest: 0, circled: 0 }
  expect found_by(puzzle, 2) == Tally { rest: 1, circled: 1 }
  expect found_in_each_round(puzzle).map(it => (it.rest, it.circled)) == [(1, 0), (0, 1), (1, 1)]
}
