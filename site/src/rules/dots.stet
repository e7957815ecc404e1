// A dot simply gives a cell away, so it's the last resort. The composer adds one when it's stuck,
// but the clues that it adds later may make that dot needless, or let another clue do its work.
import ./candidate
import ./clue { Clue }
import ./draft { Draft }
import ./drawing { Drawing }
import ./exposure { exposed_cells }
import ./fact { Fact }
import ./recipe { Level }
import ./solver
import ./trace { Trace }

// The draft's clues, with each dot taken out or replaced if that loses nothing.
pub fn kept_to_a_minimum(draft: Draft) -> List<Clue> {
  claim every dot in result {
    if dot.kind() == :dot {
      not is_needless(draft.drawing, draft.recipe.level, result, dot)
    }
  }

  var clues = copy draft.clues
  loop {
    // One change can make room for another, so this goes on until a pass makes none.
    before = copy clues
    var has_changed = false
    for at, dot in before {
      invariant has_changed
        or clues == before and every kept in before[..at] {
          if kept.kind() == :dot {
            not is_needless(draft.drawing, draft.recipe.level, before, kept)
          }
        }

      if dot.kind() == :dot and doing_without(draft, clues, dot) is some(better) {
        clues = better
        has_changed = true
      }
    }

    if not has_changed { return clues }
  }
}

fn without(clues: [Clue], dot: Clue) -> List<Clue> {
  // The claims about needless dots share this with the code, so it has to be right by itself.
  claim every clue: Clue { result.has(clue) == (clues.has(clue) and clue != dot) }

  clues.filter(clue => clue != dot)
}

fn is_as_good(draft: Draft, trial: Trace, current: Trace) -> Bool {
  trial.is_complete() and draft.exposure_in(trial) <= draft.exposure_in(current)
}

// Without the dot, the level's solver still finishes, and exposes no more cells.
pub spec fn is_needless(drawing: Drawing, level: Level, clues: [Clue], dot: Clue) -> Bool {
  current = solver.solve(drawing.grid, clues, may_compare: level.may_compare)
  bare = solver.solve(drawing.grid, without(clues, dot), may_compare: level.may_compare)
  not bare.marks.has(:unknown)
    and exposed_cells(drawing.stages, bare).size <= exposed_cells(drawing.stages, current).size
}

fn doing_without(draft: Draft, clues: [Clue], dot: Clue) -> List<Clue>? {
  claim if result is none {
    not is_needless(draft.drawing, draft.recipe.level, clues, dot)
  }

  others = without(clues, dot)
  (current, bare) = (draft.solved_with(clues), draft.solved_with(others))
  if is_as_good(draft, bare, current) { return others }

  // A clue that's about the dot's own cell is the likeliest to do its work.
  grid = draft.drawing.grid
  cell = dot.cells(grid)[0]
  var tried = Set<Handover>(), dead_ends = Set<Int>()
  for clue in stand_ins(draft, others, bare).sorted_by(it => not it.cells(grid).has(cell)) {
    handover = handover_by(clue, bare)
    if handover is some(it) and (tried.has(it) or dead_ends.has(it.cell)) { continue }
    trial = copy others + [clue]
    trace = draft.solved_with(trial)
    if is_as_good(draft, trace, current) { return trial }
    if handover is some(it) {
      tried.add(it)

      // Where the solver gets stuck doesn't depend on when it's handed the cell.
      if not trace.is_complete() { dead_ends.add(it.cell) }
    }
  }

  none
}

// All that one more link does is to hand the solver its later cell, once the earlier one is found.
// There are thousands of links, but those with the same handover all lead to the same solve.
data Handover { cell: Int, after_round: Int }

fn handover_by(clue: Clue, bare: Trace) -> Handover? {
  :link(first, second) = clue else return none
  is_first_earlier = bare.is_known_after(bare.found_in[second] else bare.round_count, first)
  (earlier, later) = if is_first_earlier { (first, second) } else { (second, first) }
  Handover { cell: later, after_round: try bare.found_in[earlier] }
}

// The allowed clues that could join the others. Where those leave the solver stuck, only a clue
// that gets it going again is worth a whole solve.
fn stand_ins(draft: Draft, others: [Clue], bare: Trace) -> List<Clue> {
  drawing = draft.drawing
  (candidate.nearby_clues(drawing) + candidate.distant_links(drawing, others)).filter(clue => {
    draft.recipe.allows(clue.kind())
      and not others.has(clue)
      and (bare.is_complete() or unsticks(draft, clue, others, bare))
  })
}

fn unsticks(draft: Draft, clue: Clue, others: [Clue], stuck: Trace) -> Bool {
  grid = draft.drawing.grid
  var facts: List<Fact> = [Fact.of(grid, clue)]
  if draft.recipe.level.may_compare and clue.kind() == :count {
    facts.append(others.filter_map(other => Fact.comparing(grid, clue, other)))
  }

  facts.any(fact => not fact.findings(stuck.marks).is_empty())
}
