// A puzzle whose one answer is its drawing. `Puzzle.checked` is the only way to make one.
import ./clue { Clue, letter_of, letters_fit }
import ./drawing { Drawing }
import ./grid
import ./mark { Mark }
import ./solver { is_answer, is_explained, is_on_time }
import ./trace { Trace }

// The composer adds at most one count for each cell, and one clue of another kind. This bounds the
// work that a made-up link can ask for.
pub const max_clues = 2 * grid.max_side * grid.max_side

pub type Puzzle {
  pub readonly drawing: Drawing,
  pub readonly clues: List<Clue>,
  pub readonly trace: Trace,
}
  claim @clues.size <= max_clues and every clue in @clues { clue.fits(@drawing.grid) }
  claim letters_fit(@drawing.grid, @clues)
  // The drawing is an answer, and there is no other.
  claim is_answer(@drawing.grid, @clues, @drawing.shaded)
  claim every picture: List<Bool> {
    if is_answer(@drawing.grid, @clues, picture) { picture == @drawing.shaded }
  }
  // The solver ends with the drawing, cell for cell.
  claim @trace.marks.size == @drawing.shaded.size
  claim every cell in 0..@trace.marks.size { @trace.marks[cell] == Mark.of(@drawing.shaded[cell]) }
  // Each cell is found in the very round in which it's due, by a move that follows from its clues.
  claim every round in 0..=@trace.round_count {
    is_on_time(@trace, @drawing.grid, @clues, true, round)
  }
  claim is_explained(@trace, @drawing.grid, @clues)

// This is none unless every clue is true and can be drawn, and the solver gets to the end with
// them.
pub fn Puzzle.checked(drawing: Drawing, clues: [Clue]) -> Puzzle? {
  claim if result is some(puzzle) { puzzle.drawing == drawing and puzzle.clues == clues }
  claim (result is not none)
    == (clues.size <= max_clues
      and (every clue in clues { clue.fits(drawing.grid) })
      and is_answer(drawing.grid, clues, drawing.shaded)
      and letters_fit(drawing.grid, clues)
      and not solver.solve(drawing.grid, clues).marks.has(:unknown))

  if clues.size > max_clues { return none }
  if not clues.all(clue => clue.fits(drawing.grid) and clue.is_true_of(drawing)) { return none }
  if not letters_fit(drawing.grid, clues) { return none }
  trace = solver.solve(drawing.grid, clues)
  if not trace.is_complete() { return none }
  Puzzle { drawing, clues, trace }
}

// The harm: two links get the same letter, so that a player takes all four cells to be alike.
pub proof fn no_letter_is_shared(puzzle: Puzzle, first: Int, second: Int) {
  spec (grid, clues) = (puzzle.drawing.grid, puzzle.clues)

  require 0 <= first < second < clues.size
  require clues[first].is_lettered(grid) and clues[second].is_lettered(grid)

  claim if letter_of(grid, clues, first) returns one
      and letter_of(grid, clues, second) returns other {
    'A' <= one < other <= 'L'
  }

  prove clues == clues[..second] + [clues[second]] + clues[second + 1..]
  prove clues[..second].count(it => it.is_lettered(grid)) < clues.count(it => it.is_lettered(grid))
}
