// The record of a solve: what was found in each round, and why.
import ./balance { Finding, are_right }
import ./mark { Mark, agree }

// One deduction. `clues` has the position of one clue, or of two counts that were compared.
pub data Move { round: Int, clues: List<Int>, findings: List<Finding> }

// Rounds are numbered from 1, and `found_in` has the round in which each cell got its mark.
pub type Trace {
  pub readonly marks: List<Mark>,
  pub readonly found_in: List<Int?>,
  pub readonly moves: List<Move> = [],
  pub readonly round_count: Int = 0,
}
  claim @found_in.size == @marks.size and @round_count >= 0
  claim every cell in 0..@marks.size {
    match @found_in[cell] {
      some(round) => 1 <= round <= @round_count and @marks[cell] != :unknown
      none => @marks[cell] == :unknown
    }
  }

pub fn Trace.new(size: Size) -> Trace {
  Trace { marks: List.filled(size, Mark.unknown), found_in: List.filled_by(size, _ => none) }
}

pub fn Trace.is_complete(self) -> Bool { not @marks.has(:unknown) }

pub fn Trace.is_known_after(self, round: Int, cell: Int) -> Bool {
  @found_in[cell] is some(found) and found <= round
}

// The marks as they stood at the end of a round. This is one frame of the time-lapse.
pub fn Trace.marks_after(self, round: Int) -> List<Mark> {
  List.filled_by(@marks.size, cell => if @is_known_after(round, cell) {
    @marks[cell]
  } else {
    :unknown
  })
}

pub fn Trace.add_round(edit self, take moves: List<Move>) {
  claim @marks.size == old @marks.size
  claim every picture: List<Bool> {
    if agree(old @marks, picture) and every move in moves { are_right(move.findings, picture) } {
      agree(@marks, picture)
    }
  }

  @round_count += 1
  for move in moves {
    for finding in move.findings {
      @marks[finding.cell] = Mark.of(finding.is_shaded)
      @found_in[finding.cell] = @round_count
    }
  }

  @moves.append(moves)
}
