// A puzzle that's being composed: the clues so far, and how far the solver gets with them.
import random
import ./candidate { Candidate }
import ./clue { Clue }
import ./drawing { Drawing, uncircled }
import ./exposure
import ./recipe { Recipe }
import ./solver
import ./taste { Taste }
import ./trace { Trace }

pub type Draft {
  pub readonly drawing: Drawing,
  pub readonly recipe: Recipe,
  pub readonly clues: List<Clue> = [],
  pub readonly trace: Trace,
  unused: List<Candidate>,
  attempt: Int,
}

pub fn Draft.new(drawing: Drawing, recipe: Recipe, attempt: Int) -> Draft {
  allowed = candidate.nearby_clues(drawing).filter(clue => recipe.allows(clue.kind()))
  Draft {
    drawing,
    recipe,
    trace: Trace(drawing.grid.size()),
    unused: allowed.map(clue => Candidate(drawing, clue)),
    attempt,
  }
}

// Each choice gets its own dice, so the same recipe always gives the same puzzle.
fn Draft.dice(self) -> random.Rng { random.stream(@recipe.seed, @attempt * 1000 + @clues.size) }

pub fn Draft.solved_with(self, clues: [Clue]) -> Trace {
  solver.solve(@drawing.grid, clues, may_compare: @recipe.level.may_compare)
}

pub fn Draft.exposure_in(self, trace: Trace) -> Int {
  exposure.exposed_cells(@drawing.stages, trace).size
}

pub fn Draft.add(edit self, clue: Clue) {
  @clues.push(clue)
  @trace = @solved_with(@clues)
  @unused.retain(candidate => candidate.clue != clue)
  for edit candidate in @unused { candidate.meet(@drawing, clue) }
}

// The clues that would help the solver on, and that pass the test, with the best first.
pub fn Draft.ranked(self, is_wanted: fn(Candidate) -> Bool) -> List<Clue> {
  taste = Taste(@drawing, @recipe.level, @clues, @trace)
  var rng = @dice()
  leaps = @leaps(edit rng)
  is_unknown = @trace.marks.map(mark => mark == :unknown)
  var scored = List<(F64, Clue)>()
  for candidates in [@unused[..], leaps[..]] {
    for candidate in candidates {
      if not candidate.fact.mentions(is_unknown) or not is_wanted(candidate) { continue }
      score = taste.score(candidate) else continue
      scored.push((score + 2.0 * rng.float(), candidate.clue))
    }
  }

  scored.sort_with((a, b) => a.0 > b.0)
  scored.map(entry => entry.1)
}

// A few links from the cells that were found last to unknown cells further off.
fn Draft.leaps(self, edit rng: random.Rng) -> List<Candidate> {
  grid = @drawing.grid
  if not @recipe.has_links { return [] }
  free = candidate.room_for_letters(grid, @clues)
  latest = free.filter(cell => @trace.found_in[cell] == @trace.round_count)
  unknown = free.filter(cell => @trace.marks[cell] == :unknown)
  var leaps = List<Candidate>()
  for from in rng.sample(latest, 4) {
    alike = unknown.filter(to => {
      @drawing.shaded[to] == @drawing.shaded[from] and grid.distance(from, to) > 1
    })

    for to in rng.sample(alike, 3) { leaps.push(Candidate(@drawing, :link(from, to))) }
  }

  leaps
}

// Adds a quarter of the discreet counts that can't be used on an empty grid.
pub fn Draft.scatter_counts(edit self) {
  empty = @trace.marks_after(0)
  counts = @unused
    .filter(
      it => it.is_discreet_in(uncircled)
        and it.clue.kind() == :count
        and it.gains(empty, false).is_empty()
    )
    .map(it => it.clue)
  var rng = @dice()
  for count in rng.sample(counts, counts.size / 4) { @add(count) }
}

// Takes out each clue whose loss costs no cell, and exposes no more cells.
pub fn Draft.prune(edit self) {
  var rng = @dice()
  for clue in rng.sample(@clues, @clues.size) {
    others = @clues.filter(other => other != clue)
    trace = @solved_with(others)
    if trace.marks == @trace.marks and @exposure_in(trace) <= @exposure_in(@trace) {
      @clues = others
      @trace = trace
    }
  }
}
