import ./helpers { drawn }

fn flag() -> Drawing { drawn("##.# #... .@@. ...#") }

test "a count includes its own cell, and the diagonals" {
  expect count_in(flag(), 5) == :count(5, 5)
  expect count_in(flag(), 0) == :count(0, 3)
  expect count_in(flag(), 7) == :count(7, 2)
}

test "runs read from the left, or from the top" {
  expect runs_in(flag(), :row(0)) == :runs(:row(0), [2, 1])
  expect runs_in(flag(), :column(0)) == :runs(:column(0), [2])
  expect runs_in(flag(), :column(3)) == :runs(:column(3), [1, 1])
}

test "a clue that misdescribes the drawing isn't true of it" {
  expect Clue.link(0, 15).is_true_of(flag()) and Clue.link(2, 5).is_true_of(flag())
  expect not Clue.link(1, 2).is_true_of(flag())
  expect not Clue.count(5, 4).is_true_of(flag())
  expect not Clue.runs(:row(0), [1, 2]).is_true_of(flag())
  expect not Clue.dot(2, true).is_true_of(flag())
}

test "only the links that aren't between neighbors use up a letter" {
  clues: List<Clue> = [:link(0, 5), :link(0, 1), :count(2, 2), :link(3, 4)]
  expect letter_of(flag().grid, clues, 0) == 'A' and letter_of(flag().grid, clues, 3) == 'B'
}
