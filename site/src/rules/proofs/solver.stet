// Each round makes the deductions that are due, no more and no fewer.
part of solver

// The premise follows from the clues that it names.
spec fn Premise.is_backed(self, grid: Grid, clues: [Clue]) -> Bool {
  names_clues(@clues, clues) and every picture: List<Bool> {
    if clues[@clues[0]].describes(grid, picture)
        and clues[@clues[@clues.size - 1]].describes(grid, picture) {
      @fact.holds(picture)
    }
  }
}

spec fn Premise.is_single(self, grid: Grid, clues: [Clue], index: Int) -> Bool {
  0 <= index < clues.size
    and @clues == [index]
    and (not clues[index].fits(grid) or @fact.is_tidy(grid.side * grid.side))
    and every picture: List<Bool> {
      @fact.holds(picture) == clues[index].describes(grid, picture)
    }
}

spec fn are_singles(premises: [Premise], grid: Grid, clues: [Clue]) -> Bool {
  every i, premise in premises { premise.is_single(grid, clues, i) }
}

spec fn Premise.is_pair(self, grid: Grid, clues: [Clue]) -> Bool {
  @is_backed(grid, clues)
    and @clues.size == 2
    and @clues[0] < @clues[1]
    and clues[@clues[0]] is :count(_, _)
    and clues[@clues[1]] is :count(_, _)
    and is_comparison(some(@fact), grid, clues[@clues[0]], clues[@clues[1]])
}

spec fn has_pair(premises: [Premise], grid: Grid, clues: [Clue], first: Int, second: Int) -> Bool {
  0 <= first < second < clues.size
    and (is_comparison(none, grid, clues[first], clues[second])
      or any premise in premises { premise.clues == [first, second] })
}

spec fn are_pairs(premises: [Premise], grid: Grid, clues: [Clue]) -> Bool {
  (every premise in premises { premise.is_pair(grid, clues) }) and every second in 0..clues.size {
    every first in 0..second { has_pair(premises, grid, clues, first, second) }
  }
}

spec fn any_decides(premises: [Premise], marks: [Mark], cell: Int) -> Bool {
  any premise in premises { premise.fact.decides(marks, cell) }
}

// The move has what one premise decides, and is right wherever that premise holds.
spec fn Premise.leads_to(self, move: Move, marks: [Mark]) -> Bool {
  move.clues == @clues
    and move.findings.size > 0
    and (every finding in move.findings { @fact.decides(marks, finding.cell) })
    and every picture: List<Bool> {
      if agree(marks, picture) and @fact.holds(picture) { are_right(move.findings, picture) }
    }
}

spec fn are_moves_from(moves: [Move], premises: [Premise], trace: Trace) -> Bool {
  every move in moves {
    move.round == trace.round_count + 1
      and any premise in premises { premise.leads_to(move, trace.marks) }
  }
}

spec fn miss_nothing(moves: [Move], premises: [Premise], marks: [Mark]) -> Bool {
  every cell in 0..marks.size {
    if any_decides(premises, marks, cell) { any_settles(moves, cell) }
  }
}

spec fn has_news(fact: Fact, trace: Trace, last_read: Int) -> Bool {
  any cell in 0..trace.marks.size {
    fact.has(cell) and (trace.found_in[cell] else 0) >= last_read
  }
}

// It's safe to skip a premise whose cells haven't changed since it was last read.
spec fn can_skip(premises: [Premise], trace: Trace, last_read: Int) -> Bool {
  every premise in premises {
    has_news(premise.fact, trace, last_read)
      or every cell in 0..trace.marks.size { not premise.fact.decides(trace.marks, cell) }
  }
}

proof fn only_its_own_cells_matter(fact: Fact, before: [Mark], after: [Mark], cell: Int) {
  require before.size == after.size
  require every it in 0..before.size {
    if fact.has(it) { before[it] == after[it] }
  }

  claim fact.decides(before, cell) == fact.decides(after, cell)

  match fact {
    :balance(sum) => {
      count_same(sum.plus, it => mark_at(before, it) != :blank, it => mark_at(after, it) != :blank)
      count_same(
        sum.minus,
        it => mark_at(before, it) == :shaded,
        it => mark_at(after, it) == :shaded,
      )
      count_same(sum.minus, it => mark_at(before, it) != :blank, it => mark_at(after, it) != :blank)
    }
    :runs(cells, _) => {
      // A run clue only sees its own line.
      prove marks_along(cells, before) == marks_along(cells, after)
    }
  }
}

proof fn skipping_stays_safe(
  premises: [Premise],
  before: Trace,
  after: Trace,
  moves: [Move],
  last_read: Int,
) {
  require after.is_next_after(before, moves) and last_read <= after.round_count
  require can_skip(premises, before, last_read) or miss_nothing(moves, premises, before.marks)
  claim can_skip(premises, after, last_read)

  prove every premise in premises {
    every cell in 0..after.marks.size {
      if not has_news(premise.fact, after, last_read) {
        not premise.fact.decides(after.marks, cell)
      }
    }
  } by {
    only_its_own_cells_matter(premise.fact, before.marks, after.marks, cell)
  }
}

spec fn is_setting(grid: Grid, clues: [Clue], marks: [Mark], answer: [Bool]) -> Bool {
  is_answer(grid, clues, answer)
    and agree(marks, answer)
    and every clue in clues { clue.fits(grid) }
}

proof fn singles_miss_nothing(
  grid: Grid,
  clues: [Clue],
  marks: [Mark],
  answer: [Bool],
  singles: [Premise],
  cell: Int,
) {
  require is_setting(grid, clues, marks, answer)
  require singles.size == clues.size and are_singles(singles, grid, clues)
  require follows_from_one_clue(grid, clues, marks, cell)
  claim any_decides(singles, marks, cell)

  prove every i, clue in clues {
    if forces(grid, clue, clue, marks, cell) { singles[i].fact.decides(marks, cell) }
  } by {
    if not singles[i].fact.decides(marks, cell) {
      singles[i].fact.leaves_the_rest_open(marks, answer, cell)
    }
  }
}

proof fn pairs_miss_nothing(
  grid: Grid,
  clues: [Clue],
  marks: [Mark],
  answer: [Bool],
  pairs: [Premise],
  cell: Int,
) {
  require is_setting(grid, clues, marks, answer) and are_pairs(pairs, grid, clues)
  require follows_from_two_counts(grid, clues, marks, cell)
  require not follows_from_one_clue(grid, clues, marks, cell)
  claim any_decides(pairs, marks, cell)

  prove every j in 0..clues.size {
    every i in 0..j {
      if clues[i] is :count(_, _)
          and clues[j] is :count(_, _)
          and forces(grid, clues[i], clues[j], marks, cell) {
        any_decides(pairs, marks, cell)
      }
    }
  } by {
    spec difference =
      pairs.first_where(premise => premise.clues == [i, j]).map(premise => premise.fact)
    fact.comparing_misses_nothing(grid, clues[i], clues[j], difference, marks, answer, cell)
  }
}

// The moves are those of the single clues, or else, if those have none, those of the pairs.
spec fn is_round(moves: [Move], singles: [Premise], pairs: [Premise], trace: Trace) -> Bool {
  if moves.size > 0 and are_moves_from(moves, singles, trace) {
    miss_nothing(moves, singles, trace.marks)
  } else {
    miss_nothing([], singles, trace.marks)
      and are_moves_from(moves, pairs, trace)
      and miss_nothing(moves, pairs, trace.marks)
  }
}

spec fn are_premises(
  singles: [Premise],
  pairs: [Premise],
  grid: Grid,
  clues: [Clue],
  may_compare: Bool,
) -> Bool {
  singles.size == clues.size
    and are_singles(singles, grid, clues)
    and if may_compare { are_pairs(pairs, grid, clues) } else { pairs.is_empty() }
}

proof fn round_is_justified(
  grid: Grid,
  clues: [Clue],
  may_compare: Bool,
  singles: [Premise],
  pairs: [Premise],
  trace: Trace,
  moves: [Move],
) {
  require are_premises(singles, pairs, grid, clues, may_compare)
    and is_round(moves, singles, pairs, trace)
  claim every move in moves {
    move.round == trace.round_count + 1 and is_justified(move, grid, clues, trace.marks)
  }
}

proof fn round_is_on_time(
  grid: Grid,
  clues: [Clue],
  may_compare: Bool,
  singles: [Premise],
  pairs: [Premise],
  trace: Trace,
  moves: [Move],
  answer: [Bool],
) {
  require are_premises(singles, pairs, grid, clues, may_compare)
    and is_round(moves, singles, pairs, trace)
  require is_setting(grid, clues, trace.marks, answer)
  claim every cell in 0..trace.marks.size {
    any_settles(moves, cell) == is_due(grid, clues, may_compare, trace.marks, cell)
  }

  spec marks = trace.marks
  round_is_justified(grid, clues, may_compare, singles, pairs, trace, moves)
  prove every cell in 0..marks.size {
    if follows_from_one_clue(grid, clues, marks, cell) { any_decides(singles, marks, cell) }
  } by {
    singles_miss_nothing(grid, clues, marks, answer, singles, cell)
  }

  if moves.size > 0 and are_moves_from(moves, singles, trace) {
    prove every move in moves {
      every finding in move.findings { follows_from_one_clue(grid, clues, marks, finding.cell) }
    }

    prove follows_from_one_clue(grid, clues, marks, moves[0].findings[0].cell)
  } else {
    prove every cell in 0..marks.size { not follows_from_one_clue(grid, clues, marks, cell) }
    prove every cell in 0..marks.size {
      if may_compare and follows_from_two_counts(grid, clues, marks, cell) {
        any_decides(pairs, marks, cell)
      }
    } by {
      pairs_miss_nothing(grid, clues, marks, answer, pairs, cell)
    }

    prove every move in moves {
      every finding in move.findings { follows_from_two_counts(grid, clues, marks, finding.cell) }
    }
  }
}

proof fn round_is_right(
  grid: Grid,
  clues: [Clue],
  may_compare: Bool,
  singles: [Premise],
  pairs: [Premise],
  trace: Trace,
  moves: [Move],
) {
  require are_premises(singles, pairs, grid, clues, may_compare)
    and is_round(moves, singles, pairs, trace)
  require every picture: List<Bool> {
    if is_answer(grid, clues, picture) { agree(trace.marks, picture) }
  }

  claim every move in moves {
    move.round == trace.round_count + 1 and is_justified(move, grid, clues, trace.marks)
  }

  claim every picture: List<Bool> {
    if is_answer(grid, clues, picture) {
      every move in moves { are_right(move.findings, picture) }
    }
  }

  claim if are_sound(grid, clues) {
    every cell in 0..trace.marks.size {
      any_settles(moves, cell) == is_due(grid, clues, may_compare, trace.marks, cell)
    }
  }

  claim trace.frame(trace.round_count) == trace.marks

  prove every answer: List<Bool> {
    if is_setting(grid, clues, trace.marks, answer) {
      every cell in 0..trace.marks.size {
        any_settles(moves, cell) == is_due(grid, clues, may_compare, trace.marks, cell)
      }
    }
  } by {
    round_is_on_time(grid, clues, may_compare, singles, pairs, trace, moves, answer)
  }
}

proof fn frames_are_kept(before: Trace, after: Trace, moves: [Move], round: Int) {
  require after.is_next_after(before, moves) and round <= before.round_count
  require every move in moves {
    every finding in move.findings { mark_at(before.marks, finding.cell) == :unknown }
  }

  claim after.frame(round) == before.frame(round)
    and before.frame(before.round_count) == before.marks
}

proof fn record_grows(grid: Grid, clues: [Clue], before: Trace, after: Trace, moves: [Move]) {
  require after.is_next_after(before, moves) and is_explained(before, grid, clues)
  require every move in moves {
    move.round == before.round_count + 1 and is_justified(move, grid, clues, before.marks)
  }

  claim is_explained(after, grid, clues)
  claim every round in 0..=before.round_count { after.frame(round) == before.frame(round) }

  frames_are_kept(before, after, moves, before.round_count)
}

proof fn stays_on_time(
  grid: Grid,
  clues: [Clue],
  may_compare: Bool,
  before: Trace,
  after: Trace,
  moves: [Move],
) {
  require after.is_next_after(before, moves)
  require every move in moves { is_justified(move, grid, clues, before.marks) }
  require every round in 0..before.round_count {
    is_on_time(before, grid, clues, may_compare, round)
  }

  require every cell in 0..before.marks.size {
    any_settles(moves, cell) == is_due(grid, clues, may_compare, before.marks, cell)
  }

  claim every round in 0..after.round_count {
    is_on_time(after, grid, clues, may_compare, round)
  } by {
    frames_are_kept(before, after, moves, round)
  }
}
