// What README.md means by a deduction, and by the round in which it's made. It's all said in terms
// of the pictures that are still possible, so it shares no reasoning with the solver.
import ./clue { Clue }
import ./grid { Grid }
import ./mark { Mark, agree, mark_at, shades }

// Every picture that fits the marks and these two clues has the cell in this color. To ask about
// one clue, pass it twice.
pub spec fn implies(
  grid: Grid,
  first: Clue,
  second: Clue,
  marks: [Mark],
  cell: Int,
  color: Bool,
) -> Bool {
  every picture: List<Bool> {
    if agree(marks, picture)
        and first.describes(grid, picture)
        and second.describes(grid, picture) {
      shades(picture, cell) == color
    }
  }
}

pub spec fn forces(grid: Grid, first: Clue, second: Clue, marks: [Mark], cell: Int) -> Bool {
  mark_at(marks, cell) == :unknown
    and (implies(grid, first, second, marks, cell, true)
      or implies(grid, first, second, marks, cell, false))
}

pub spec fn follows_from_one_clue(grid: Grid, clues: [Clue], marks: [Mark], cell: Int) -> Bool {
  any clue in clues { forces(grid, clue, clue, marks, cell) }
}

pub spec fn follows_from_two_counts(grid: Grid, clues: [Clue], marks: [Mark], cell: Int) -> Bool {
  any second in 0..clues.size {
    any first in 0..second {
      clues[first] is :count(_, _)
        and clues[second] is :count(_, _)
        and forces(grid, clues[first], clues[second], marks, cell)
    }
  }
}

// The round that starts with these marks has to find this cell.
pub spec fn is_due(grid: Grid, clues: [Clue], may_compare: Bool, marks: [Mark], cell: Int) -> Bool {
  if any other in 0..marks.size { follows_from_one_clue(grid, clues, marks, other) } {
    follows_from_one_clue(grid, clues, marks, cell)
  } else {
    may_compare and follows_from_two_counts(grid, clues, marks, cell)
  }
}
