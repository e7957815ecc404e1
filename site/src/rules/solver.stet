// The solver that stands in for a person. It never guesses, and it never sees the drawing.
//
// It works in rounds. In each, it makes every deduction that follows from one clue and what was
// known when the round began. Only when there's none does it spend a round comparing counts.
import ./balance { are_right, settles }
import ./clue { Clue }
import ./deduction { follows_from_one_clue, follows_from_two_counts, forces, implies, is_due }
import ./fact { Fact, is_comparison, marks_along }
import ./grid { Grid }
import ./mark { Mark, agree, mark_at }
import ./trace { Move, Trace, any_settles }

part proofs/solver

data Premise { clues: List<Int>, fact: Fact }

// The picture is an answer to the puzzle.
pub spec fn is_answer(grid: Grid, clues: [Clue], picture: [Bool]) -> Bool {
  picture.size == grid.side * grid.side and every clue in clues { clue.describes(grid, picture) }
}

// The clues are on the grid, and don't contradict each other.
pub spec fn are_sound(grid: Grid, clues: [Clue]) -> Bool {
  (every clue in clues { clue.fits(grid) })
    and any answer: List<Bool> { is_answer(grid, clues, answer) }
}

// The next round finds just the cells that are due once this one is over.
pub spec fn is_on_time(
  trace: Trace,
  grid: Grid,
  clues: [Clue],
  may_compare: Bool,
  round: Int,
) -> Bool {
  every cell in 0..trace.marks.size {
    (trace.found_in[cell] == some(round + 1))
      == is_due(grid, clues, may_compare, trace.frame(round), cell)
  }
}

pub spec fn names_clues(positions: [Int], clues: [Clue]) -> Bool {
  1 <= positions.size <= 2 and every position in positions { 0 <= position < clues.size }
}

// The move finds something new, and all that it finds follows from the marks and its own clues.
pub spec fn is_justified(move: Move, grid: Grid, clues: [Clue], marks: [Mark]) -> Bool {
  if not names_clues(move.clues, clues) { return false }
  (first, last) = (clues[move.clues[0]], clues[move.clues[move.clues.size - 1]])
  move.findings.size > 0 and every finding in move.findings {
    mark_at(marks, finding.cell) == :unknown
      and implies(grid, first, last, marks, finding.cell, finding.is_shaded)
  }
}

pub spec fn is_on_record(move: Move, trace: Trace, grid: Grid, clues: [Clue]) -> Bool {
  1 <= move.round <= trace.round_count
    and is_justified(move, grid, clues, trace.frame(move.round - 1))
    and every finding in move.findings {
      trace.found_in.get(finding.cell) == some(some(move.round))
    }
}

// The moves are justified and in order, and between them they account for every mark.
pub spec fn is_explained(trace: Trace, grid: Grid, clues: [Clue]) -> Bool {
  (every move in trace.moves { is_on_record(move, trace, grid, clues) })
    and (every i, move in trace.moves {
      every j in 0..i { trace.moves[j].round <= move.round }
    })
    and every cell, mark in trace.marks { mark == :unknown or any_settles(trace.moves, cell) }
}

pub fn solve(grid: Grid, clues: [Clue], may_compare: Bool = true) -> Trace {
  claim result.marks.size == grid.side * grid.side

  // Every mark is forced: no answer has that cell in the other color.
  claim every picture: List<Bool> {
    if is_answer(grid, clues, picture) { agree(result.marks, picture) }
  }

  // No deduction is missed, made late or made early. That includes the round after the last, so the
  // solver only stops when there's nothing left to deduce.
  claim if are_sound(grid, clues) {
    every round in 0..=result.round_count { is_on_time(result, grid, clues, may_compare, round) }
  }

  claim is_explained(result, grid, clues)

  singles = single_premises(grid, clues)
  pairs = if may_compare { paired_premises(grid, clues) } else { List<Premise>() }
  var trace = Trace(grid.size()), singles_read = 0, pairs_read = 0
  loop {
    // These are the claims above for the rounds so far, and what makes it safe to skip a premise.
    invariant is_explained(trace, grid, clues)
    invariant every picture: List<Bool> {
      if is_answer(grid, clues, picture) { agree(trace.marks, picture) }
    }

    invariant singles_read <= trace.round_count and can_skip(singles, trace, singles_read)
    invariant pairs_read <= trace.round_count and can_skip(pairs, trace, pairs_read)

    invariant if are_sound(grid, clues) {
      every round in 0..trace.round_count { is_on_time(trace, grid, clues, may_compare, round) }
    }

    var moves = moves_from(singles, trace, singles_read)
    singles_read = trace.round_count + 1
    if moves.is_empty() {
      moves = moves_from(pairs, trace, pairs_read)
      pairs_read = trace.round_count + 1
    }

    proof round_is_right(grid, clues, may_compare, singles, pairs, trace, moves)
    if moves.is_empty() { return trace }
    spec (before, made) = (trace, moves)
    trace.add_round(moves)
    proof skipping_stays_safe(singles, before, trace, made, singles_read)
    proof skipping_stays_safe(pairs, before, trace, made, pairs_read)  // They may have gone unread.
    proof record_grows(grid, clues, before, trace, made)
    proof if are_sound(grid, clues) { stays_on_time(grid, clues, may_compare, before, trace, made) }
  }
}

fn single_premises(grid: Grid, clues: [Clue]) -> List<Premise> {
  claim result.size == clues.size and are_singles(result, grid, clues)

  var premises = List<Premise>()
  for i, clue in clues {
    premises.push(Premise { clues: [i], fact: Fact.of(grid, clue) })
  }

  premises
}

fn paired_premises(grid: Grid, clues: [Clue]) -> List<Premise> {
  claim are_pairs(result, grid, clues)

  var premises = List<Premise>()
  for second in 0..clues.size {
    for first in 0..second {
      invariant every premise in premises { premise.is_pair(grid, clues) }
      invariant every j in 0..second {
        every i in 0..j { has_pair(premises, grid, clues, i, j) }
      }

      fact = Fact.comparing(grid, clues[first], clues[second]) else continue
      premises.push(Premise { clues: [first, second], fact })
    }
  }

  premises
}

// The premises were last read in the round `last_read`, or never if that's 0. One whose cells
// haven't changed since then has nothing new to say.
fn moves_from(premises: [Premise], trace: Trace, last_read: Int) -> List<Move> {
  proved require can_skip(premises, trace, last_read)
  claim are_moves_from(result, premises, trace) and miss_nothing(result, premises, trace.marks)

  has_changed = trace.found_in.map(found => (found else 0) >= last_read)
  var moves = List<Move>()
  for premise in premises {
    if not premise.fact.mentions(has_changed) { continue }
    findings = premise.fact.findings(trace.marks)
    if findings.is_empty() { continue }
    move = Move { round: trace.round_count + 1, clues: premise.clues, findings }
    moves.push(move)
  }

  moves
}
