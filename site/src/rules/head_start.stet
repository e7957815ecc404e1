// The marks that a player is given to begin with, which are a frame of the time-lapse.
import ./captions { Captions }
import ./drawing { uncircled }
import ./mark { Mark, agree }
import ./play
import ./puzzle { Puzzle }

pub table HeadStart | label: Str       | quarters: Int {
  off               | "None"           | 0
  half              | "Half"           | 2
  three_quarters    | "Three quarters" | 3
}

pub fn HeadStart.marks(self, puzzle: Puzzle) -> List<Mark> {
  claim result == puzzle.trace.frame(@rounds(puzzle))
  claim if self == :off {
    every mark in result { mark == :unknown }
  }

  // The harms: the player is given a wrong mark, a puzzle with nothing left to shade, a piece of a
  // surprise, or a caption.
  claim agree(result, puzzle.drawing.shaded)
  claim if puzzle.drawing.shaded.has(true) { not play.is_solved(puzzle, result) }
  claim every cell, mark in result { mark == :unknown or puzzle.drawing.stages[cell] == uncircled }
  claim every written: Captions { captions.earned(puzzle.drawing, written, result).is_empty() }

  puzzle.trace.marks_after(@rounds(puzzle))
}

// As many as may be given.
fn HeadStart.rounds(self, puzzle: Puzzle) -> Int {
  claim 0 <= result <= puzzle.trace.round_count
  claim result == 0 or may_give(self, puzzle, result)
  claim every later in result + 1..=puzzle.trace.round_count { not may_give(self, puzzle, later) }

  for round in reverse 1..=puzzle.trace.round_count {
    marks = puzzle.trace.marks_after(round)
    is_in_share = 4 * marks.count(mark => mark != :unknown) <= @quarters * marks.size
    keeps_surprises = puzzle.drawing.grid.cells()
      .all(cell => marks[cell] == :unknown or puzzle.drawing.stages[cell] == uncircled)

    // Only the shading has to be right, so even a small share can solve a sparse drawing.
    if is_in_share and keeps_surprises and not play.is_solved(puzzle, marks) { return round }
  }

  0
}

// So many rounds stay within the share of the grid, find no circled cell, and leave a shaded cell
// to be found.
spec fn may_give(head_start: HeadStart, puzzle: Puzzle, rounds: Int) -> Bool {
  (frame, shaded) = (puzzle.trace.frame(rounds), puzzle.drawing.shaded)
  marked = frame.count(mark => mark != :unknown)
  is_in_share = match head_start {
    :off => marked == 0
    :half => 2 * marked <= shaded.size
    :three_quarters => 4 * marked <= 3 * shaded.size
  }

  is_in_share
    and (every cell, stage in puzzle.drawing.stages { stage == 0 or frame[cell] == :unknown })
    and any cell in 0..shaded.size { shaded[cell] and frame[cell] == :unknown }
}
