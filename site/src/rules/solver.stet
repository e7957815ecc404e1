// The solver that stands in for a person. It never guesses, and it never sees the drawing.
//
// It works in rounds. In each, it makes every deduction that follows from one clue and what was
// known when the round began. Only when there's none does it spend a round comparing counts.
import ./balance { are_right }
import ./clue { Clue }
import ./fact { Fact }
import ./grid { Grid }
import ./mark { agree }
import ./trace { Move, Trace }

data Premise { clues: List<Int>, fact: Fact }

// The picture is an answer to the puzzle.
pub spec fn is_answer(grid: Grid, clues: [Clue], picture: [Bool]) -> Bool {
  picture.size == grid.side * grid.side and every clue in clues { clue.describes(grid, picture) }
}

spec fn all_hold(premises: [Premise], picture: [Bool]) -> Bool {
  every premise in premises { premise.fact.holds(picture) }
}

pub fn solve(grid: Grid, clues: [Clue], may_compare: Bool = true) -> Trace {
  claim result.marks.size == grid.side * grid.side

  // Every mark is forced: no answer has that cell in the other color.
  claim every picture: List<Bool> {
    if is_answer(grid, clues, picture) { agree(result.marks, picture) }
  }

  singles = single_premises(grid, clues)
  pairs = if may_compare { paired_premises(grid, clues) } else { List<Premise>() }
  var trace = Trace(grid.size()), singles_read = 0, pairs_read = 0
  loop {
    invariant every picture: List<Bool> {
      if is_answer(grid, clues, picture) { agree(trace.marks, picture) }
    }

    var moves = moves_from(singles, trace, singles_read)
    singles_read = trace.round_count + 1
    if moves.is_empty() {
      moves = moves_from(pairs, trace, pairs_read)
      pairs_read = trace.round_count + 1
    }

    if moves.is_empty() { return trace }
    prove every picture: List<Bool> {
      if is_answer(grid, clues, picture) {
        all_hold(singles, picture)
          and all_hold(pairs, picture)
          and every move in moves { are_right(move.findings, picture) }
      }
    }

    trace.add_round(moves)
  }
}

fn single_premises(grid: Grid, clues: [Clue]) -> List<Premise> {
  claim every picture: List<Bool> {
    if is_answer(grid, clues, picture) { all_hold(result, picture) }
  }

  var premises = List<Premise>()
  for i, clue in clues {
    premises.push(Premise { clues: [i], fact: Fact.of(grid, clue) })
  }

  premises
}

fn paired_premises(grid: Grid, clues: [Clue]) -> List<Premise> {
  claim every picture: List<Bool> {
    if is_answer(grid, clues, picture) { all_hold(result, picture) }
  }

  var premises = List<Premise>()
  for second in 0..clues.size {
    for first in 0..second {
      fact = Fact.comparing(grid, clues[first], clues[second]) else continue
      premises.push(Premise { clues: [first, second], fact })
    }
  }

  premises
}

// The premises were last read in the round `last_read`, or never if that's 0. One whose cells
// haven't changed since then has nothing new to say.
fn moves_from(premises: [Premise], trace: Trace, last_read: Int) -> List<Move> {
  claim every picture: List<Bool> {
    if agree(trace.marks, picture) and all_hold(premises, picture) {
      every move in result { are_right(move.findings, picture) }
    }
  }

  has_changed = trace.found_in.map(found => (found else 0) >= last_read)
  var moves = List<Move>()
  for premise in premises {
    if not premise.fact.mentions(has_changed) { continue }
    findings = premise.fact.findings(trace.marks)
    if findings.is_empty() { continue }
    moves.push(Move { round: trace.round_count + 1, clues: premise.clues, findings })
  }

  moves
}
