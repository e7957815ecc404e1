// The figures that go with the time-lapse.
import ./puzzle { Puzzle }

// Numbers of cells outside the circle, and inside it.
pub data Tally { rest: Int, circled: Int }

pub fn found_by(puzzle: Puzzle, round: Int) -> Tally {
  spec frame = puzzle.trace.frame(round)
  spec stages = puzzle.drawing.stages
  claim result.circled
    == range_list(0, frame.size).count(cell => frame[cell] != :unknown and stages[cell] > 0)
  claim result.rest
    == range_list(0, frame.size).count(cell => frame[cell] != :unknown and stages[cell] == 0)

  known = puzzle.drawing.grid.cells().filter(cell => puzzle.trace.is_known_after(round, cell))
  circled = known.count(cell => puzzle.drawing.stages[cell] > 0)
  Tally { rest: known.size - circled, circled }
}

// What each round adds, starting with round 1.
pub fn found_in_each_round(puzzle: Puzzle) -> List<Tally> {
  List.filled_by(puzzle.trace.round_count, done => {
    (before, after) = (found_by(puzzle, done), found_by(puzzle, done + 1))
    Tally { rest: after.rest - before.rest, circled: after.circled - before.circled }
  })
}
