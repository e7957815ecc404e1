// The record of a solve: what was found in each round, and why.
import ./balance { Finding, are_right, settles }
import ./mark { Mark, agree }

// One deduction. `clues` has the position of one clue, or of two counts that were compared.
pub data Move { round: Int, clues: List<Int>, findings: List<Finding> }

// Rounds are numbered from 1, and `found_in` has the round in which each cell got its mark.
pub type Trace {
  pub readonly marks: List<Mark>,
  pub readonly found_in: List<Int?>,
  pub readonly moves: List<Move> = [],
  pub readonly round_count: Int = 0,
}
  claim @found_in.size == @marks.size and @round_count >= 0
  claim every cell in 0..@marks.size {
    match @found_in[cell] {
      some(round) => 1 <= round <= @round_count and @marks[cell] != :unknown
      none => @marks[cell] == :unknown
    }
  }

pub fn Trace.new(size: Size) -> Trace {
  Trace { marks: List.filled(size, Mark.unknown), found_in: List.filled_by(size, _ => none) }
}

pub fn Trace.is_complete(self) -> Bool { not @marks.has(:unknown) }

pub fn Trace.is_known_after(self, round: Int, cell: Int) -> Bool {
  @found_in[cell] is some(found) and found <= round
}

// The marks as they stood at the end of a round. This is one frame of the time-lapse.
pub fn Trace.marks_after(self, round: Int) -> List<Mark> {
  claim result == @frame(round)

  List.filled_by(@marks.size, cell => if @is_known_after(round, cell) {
    @marks[cell]
  } else {
    :unknown
  })
}

pub spec fn Trace.frame(self, round: Int) -> [Mark] {
  range_list(0, @marks.size).map(cell => {
    if @found_in[cell] is some(found) and found <= round { @marks[cell] } else { Mark.unknown }
  })
}

pub spec fn any_settles(moves: [Move], cell: Int) -> Bool {
  any move in moves { settles(move.findings, cell) }
}

// It has one more round, which finds the cells of these moves and changes no other.
pub spec fn Trace.is_next_after(self, before: Trace, moves: [Move]) -> Bool {
  @marks.size == before.marks.size
    and @round_count == before.round_count + 1
    and @moves == before.moves + moves
    and every cell in 0..@marks.size {
      if any_settles(moves, cell) {
        @found_in[cell] == some(@round_count)
      } else {
        @found_in[cell] == before.found_in[cell] and @marks[cell] == before.marks[cell]
      }
    }
}

pub fn Trace.add_round(edit self, take moves: List<Move>) {
  claim @is_next_after(old self, old moves)
  claim every picture: List<Bool> {
    if agree(old @marks, picture) and every move in moves { are_right(move.findings, picture) } {
      agree(@marks, picture)
    }
  }

  @round_count += 1
  for done, move in moves {
    for at, finding in move.findings {
      invariant every cell in 0..@marks.size {
        if any_settles(moves[..done], cell) or settles(move.findings[..at], cell) {
          @found_in[cell] == some(@round_count)
        } else {
          @found_in[cell] == old @found_in[cell] and @marks[cell] == old @marks[cell]
        }
      }

      @marks[finding.cell] = Mark.of(finding.is_shaded)
      @found_in[finding.cell] = @round_count
    }
  }

  @moves.append(moves)
}
