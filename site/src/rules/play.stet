// The rules for someone who's solving a puzzle by hand.
import ./fact { Fact }
import ./mark { Mark, agree }
import ./puzzle { Puzzle }

// Marking the blank cells helps, but only the shading has to be right.
pub fn is_solved(puzzle: Puzzle, marks: [Mark]) -> Bool {
  claim result
    == (marks.size == puzzle.drawing.shaded.size
      and every cell in 0..marks.size { (marks[cell] == :shaded) == puzzle.drawing.shaded[cell] })

  marks.map(mark => mark == :shaded) == puzzle.drawing.shaded
}

// A stroke that starts on the brush's own mark rubs that mark out. Any other marks the cell that it
// starts on, and after that only undecided ones, so it can sweep over work that's already done.
pub fn brushed(marks: [Mark], brush: Mark, cells: [Int]) -> List<Mark> {
  claim result.size == marks.size
  claim every cell in 0..marks.size {
    if not cells.has(cell) {
      result[cell] == marks[cell]
    } else if marks[cells[0]] == brush {
      result[cell] == if marks[cell] == brush { Mark.unknown } else { marks[cell] }
    } else {
      result[cell] == if cell == cells[0] or marks[cell] == :unknown { brush } else { marks[cell] }
    }
  }

  var changed = marks.list()
  start = cells.first() else return changed
  (from, to) = if marks[start] == brush { (brush, Mark.unknown) } else { (Mark.unknown, brush) }
  for cell in cells {
    if cell == start or marks[cell] == from { changed[cell] = to }
  }

  changed
}

pub type Standing = open | used_up | broken

// This goes by the clue and the marks alone, so it gives nothing of the drawing away.
pub fn standing(puzzle: Puzzle, index: Int, marks: [Mark]) -> Standing {
  require 0 <= index < puzzle.clues.size

  // It's broken exactly when no way of filling in the unmarked cells could meet it.
  claim if marks.size == puzzle.drawing.shaded.size {
    (result != :broken) == any picture: List<Bool> {
      agree(marks, picture) and puzzle.clues[index].describes(puzzle.drawing.grid, picture)
    }
  }

  // A player who has made no mistake is never told of one.
  claim if agree(marks, puzzle.drawing.shaded) { result != :broken }

  (grid, clue) = (puzzle.drawing.grid, puzzle.clues[index])
  if Fact.of(grid, clue).is_contradicted_by(marks) { return :broken }
  if clue.cells(grid).any(cell => marks[cell] == :unknown) { :open } else { :used_up }
}
