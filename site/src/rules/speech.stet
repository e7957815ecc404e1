// What a screen reader is told of a board. Nothing here is given the drawing or its circle.
import ./clue { Clue }
import ./grid { Grid }
import ./hint { Hint }
import ./mark { Mark }

// `broken` has the positions of the clues that are red. The maker's board has no clues at all, and
// doesn't mention them.
pub fn of_cell(grid: Grid, marks: [Mark], clues: [Clue], broken: [Int], cell: Int) -> Text {
  opening = "Row {grid.row(cell) + 1}, column {grid.column(cell) + 1}: {word_for(marks[cell])}"
  if clues.is_empty() { return opening }
  phrases = clues_at(grid, clues, cell).map(index => {
    phrase_for(grid, clues[index], cell) + if broken.has(index) { " (broken)" } else { "" }
  })

  if phrases.is_empty() { return "{opening}. No clue here." }
  "{opening}. {if phrases.size == 1 { "Clue" } else { "Clues" }}: {phrases.join("; ")}."
}

table word_for(mark: Mark) -> Str {
  :unknown => "unmarked"
  :shaded  => "shaded"
  :blank   => "blank"
}

// The positions of the clues that are drawn in this cell, or beside its row or its column.
fn clues_at(grid: Grid, clues: [Clue], cell: Int) -> List<Int> {
  claim every index: Int {
    result.has(index) == (0 <= index < clues.size and is_drawn_at(grid, clues[index], cell))
  }

  List
    .filled_by(clues.size, index => index)
    .filter(index => is_at(grid, clues[index], cell))
    .sorted_by(index => rank_of(clues[index], cell))
}

spec fn is_drawn_at(grid: Grid, clue: Clue, cell: Int) -> Bool {
  match clue {
    :count(center, _) => center == cell
    :runs(line, _) => grid.along(line).has(cell)
    :link(first, second) => first == cell or second == cell
    :dot(dotted, _) => dotted == cell
  }
}

fn is_at(grid: Grid, clue: Clue, cell: Int) -> Bool {
  if clue is :count(center, _) { center == cell } else { clue.cells(grid).has(cell) }
}

// The puzzle's own order can't be seen on the board, and it would hint at where the circle is.
fn rank_of(clue: Clue, cell: Int) -> (Int, Int) {
  match clue {
    :count(_, _) => (0, 0)
    :runs(:row(_), _) => (1, 0)
    :runs(:column(_), _) => (2, 0)
    :link(first, second) => (3, if first == cell { second } else { first })
    :dot(_, _) => (4, 0)
  }
}

fn phrase_for(grid: Grid, clue: Clue, cell: Int) -> Text {
  match clue {
    :count(_, total) => "a count of {total}"
    :runs(:row(_), lengths) => "{runs_phrase(lengths)} in the row"
    :runs(:column(_), lengths) => "{runs_phrase(lengths)} in the column"
    :link(first, second) =>
      "the same color as {place_of(grid, if first == cell { second } else { first })}"
    :dot(_, true) => "a dark dot, for shaded"
    :dot(_, false) => "a white dot, for blank"
  }
}

fn runs_phrase(lengths: [Int]) -> Text {
  last = lengths.last() else return "no shaded cell"
  earlier = lengths[..lengths.size - 1].map(length => "{length}")
  if earlier.is_empty() { "a run of {last}" } else { "runs of {earlier.join(", ")} and {last}" }
}

// The hint's own words, and then where its outlines and its frames are.
pub fn of_hint(grid: Grid, hint: Hint) -> Text {
  // The solver lists cells by color, so these are put in reading order.
  framed = hint.cells().sorted().map(cell => place_of(grid, cell))
  :deduction(clues, _) = hint else return "The framed cell, at {framed[0]}, is wrong."
  used = clues.map(clue => whereabouts(grid, clue)).join(" and ")
  noun = if framed.size == 1 { "cell is" } else { "cells are" }
  "{hint.explanation()} This uses {used}. The framed {noun} at {framed.join("; ")}."
}

fn whereabouts(grid: Grid, clue: Clue) -> Text {
  match clue {
    :count(center, total) => "the count of {total} at {place_of(grid, center)}"
    :runs(:row(row), _) => "the run lengths of row {row + 1}"
    :runs(:column(column), _) => "the run lengths of column {column + 1}"
    :link(a, b) => "the link between {place_of(grid, min(a, b))} and {place_of(grid, max(a, b))}"
    :dot(cell, _) => "the dot at {place_of(grid, cell)}"
  }
}

fn place_of(grid: Grid, cell: Int) -> Text {
  "row {grid.row(cell) + 1}, column {grid.column(cell) + 1}"
}
