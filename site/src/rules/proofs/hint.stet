// A player who has finished the earlier moves knows all that the solver did when it made this one.
part of hint

spec fn are_finished(moves: [Move], marks: [Mark]) -> Bool {
  every move in moves {
    every finding in move.findings { marks.get(finding.cell) != some(:unknown) }
  }
}

proof fn earliest_move_is_a_hint(
  puzzle: Puzzle,
  marks: [Mark],
  at: Int,
  clues: [Clue],
  findings: [Finding],
) {
  require agree(marks, puzzle.drawing.shaded) and 0 <= at < puzzle.trace.moves.size
  require are_finished(puzzle.trace.moves[..at], marks)

  spec move = puzzle.trace.moves[at]

  require clues.size == move.clues.size
    and every i, index in move.clues { puzzle.clues.get(index) == some(clues[i]) }
  require findings.size > 0 and every finding in findings {
    move.findings.has(finding) and marks.get(finding.cell) == some(:unknown)
  }

  claim is_fair(puzzle, marks, clues, findings) and is_next(puzzle, marks, findings)
  claim are_right(findings, puzzle.drawing.shaded)

  spec (grid, trace) = (puzzle.drawing.grid, puzzle.trace)
  spec frame = trace.frame(move.round - 1)
  prove is_on_record(move, trace, grid, puzzle.clues)
  prove every i, other in trace.moves {
    every finding in other.findings {
      i < at or trace.found_in.get(finding.cell) is some(some(round)) and round >= move.round
    }
  } by {
    prove is_on_record(other, trace, grid, puzzle.clues)
  }

  prove every cell, mark in frame { mark == :unknown or marks[cell] == mark }
  prove every picture: List<Bool> {
    if agree(marks, picture) { agree(frame, picture) }
  }

  prove is_answer(grid, clues, puzzle.drawing.shaded)
}
