// The figures that go with the time-lapse. Each list has a number of cells for each stage, so it
// begins with those that are uncircled.
import ./puzzle { Puzzle }

pub fn found_by(puzzle: Puzzle, round: Int) -> List<Int> {
  spec frame = puzzle.trace.frame(round)
  spec stages = puzzle.drawing.stages
  claim result.size == 4 and every stage in 0..4 {
    result[stage]
      == range_list(0, frame.size).count(cell => frame[cell] != :unknown and stages[cell] == stage)
  }

  known = puzzle.drawing.grid.cells().filter(cell => puzzle.trace.is_known_after(round, cell))
  List.filled_by(4, stage => known.count(cell => puzzle.drawing.stages[cell] == stage))
}

// What each round adds, starting with round 1.
pub fn found_in_each_round(puzzle: Puzzle) -> List<List<Int>> {
  List.filled_by(puzzle.trace.round_count, done => {
    (before, after) = (found_by(puzzle, done), found_by(puzzle, done + 1))
    List.filled_by(4, stage => after[stage] - before[stage])
  })
}
