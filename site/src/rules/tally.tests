import ./helpers { drawn }

test "cells are tallied by round, inside the circle and outside it" {
  puzzle = Puzzle.checked(drawn("#o .@"), [:dot(0, true), :link(0, 3), :count(1, 2)])
    else panic("it can be solved")
  expect found_by(puzzle, 0) == [0, 0, 0, 0]
  expect found_by(puzzle, 2) == [1, 1, 0, 0]
  expect found_in_each_round(puzzle) == [[1, 0, 0, 0], [0, 1, 0, 0], [1, 1, 0, 0]]
}

test "each surprise is tallied apart" {
  puzzle = Puzzle.checked(drawn("Cb c@"), [:dot(0, true), :link(0, 3), :count(1, 2)])
    else panic("it can be solved")
  expect found_in_each_round(puzzle) == [[0, 0, 0, 1], [0, 1, 0, 0], [0, 0, 1, 1]]
}
