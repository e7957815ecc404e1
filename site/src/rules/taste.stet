// What makes one clue a better choice than another. Nothing here affects whether a puzzle is right.
//
// But a change to any weight or consideration here changes makers' links. A link that has been sent
// still opens, since it holds its own clues. Saved work doesn't hold them, and is composed again at
// each visit. So its maker would come back to other clues and another link, which matches neither a
// sheet that they've printed nor the marks that a player has saved. composer.tests has checksums
// that notice this, and each consideration below says whose links it would change.
import ./candidate { Candidate }
import ./clue { Clue, Kind }
import ./drawing { Drawing, Stage, uncircled }
import ./recipe { Level }
import ./trace { Trace }
import ./mark { Mark }

// These are all in points of a clue's score. Draft.ranked adds up to 2 more by chance.
const points_per_cell_found = 0.6
const points_per_step_from_goal = 0.8
const points_for_following_on = 5.0
const points_for_comparing = 4.0
const cost_per_extra_share = 10.0
const most_points_for_rarity = 1.0
const cost_of_letters = 2.5

// This is meant to outweigh the rest.
const cost_of_stranding = 20.0

// What's worked out once for each choice, and used to judge every candidate. The goal is the next
// surprise, or in the last one, itself.
pub type Taste {
  drawing: Drawing,
  level: Level,
  now: List<Mark>,
  a_round_ago: List<Mark>,
  distances: List<Int>,  // How far each cell is from the goal.
  shares: List<F64>,     // Each kind's share of the clues so far.

  // The unfound cells from which a link could lead on to the goal, of which one should be saved for
  // last. It's empty if none has to be.
  ways_on: List<Int>,
}

pub fn Taste.new(drawing: Drawing, level: Level, clues: [Clue], trace: Trace) -> Taste {
  unknown = drawing.grid.cells().filter(cell => trace.marks[cell] == :unknown)
  current = unknown.map(cell => drawing.stages[cell]).min() else uncircled
  goal = goal_during(drawing, current)
  Taste {
    drawing,
    level,
    now: trace.marks,
    a_round_ago: trace.marks_after(trace.round_count - 1),
    distances: distances_to(drawing, goal),
    shares: shares_of(clues),
    ways_on: ways_on_to(drawing, goal, unknown.filter(cell => drawing.stages[cell] == current)),
  }
}

fn goal_during(drawing: Drawing, current: Stage) -> List<Int> {
  next = drawing.surprises().first_where(surprise => surprise > current)
  drawing.grid.cells().filter(cell => drawing.stages[cell] == (next else current))
}

// Higher is better. It's none for a clue that wouldn't help yet.
pub fn Taste.score(self, candidate: Candidate) -> F64? {
  gains = candidate.gains(@now, @level.may_compare)
  if gains.is_empty() { return none }

  // Even adding these in another order could round them differently, and so change a link.
  progress(gains)
    + @remoteness(gains)
    + (@following_on(candidate) + @comparing(candidate))
    - @crowding(candidate.clue.kind())
    - @effort(candidate.clue)
    - @stranding(gains)
}

const most_cells_that_count = 5

// A clue that finds more cells is better, up to a point. A change could touch any link.
fn progress(gains: [Int]) -> F64 {
  points_per_cell_found * F64(min(gains.size, most_cells_that_count))
}

// Working inward from far away leaves the solver beside the next surprise in the end. A change
// could touch the link of any drawing that has a surprise.
fn Taste.remoteness(self, gains: [Int]) -> F64 {
  points_per_step_from_goal * F64(gains.sum(cell => @distances[cell])) / F64(gains.size)
}

fn distances_to(drawing: Drawing, goal: [Int]) -> List<Int> {
  drawing.grid.cells().map(cell => goal.map(it => drawing.grid.distance(cell, it)).min() else 0)
}

// A clue that needs the latest finds extends one thread of reasoning, which a person who takes the
// clues in another order still has to follow. A change could touch any link.
fn Taste.following_on(self, candidate: Candidate) -> F64 {
  needs_latest_finds = candidate.gains(@a_round_ago, @level.may_compare).is_empty()
  if needs_latest_finds { points_for_following_on } else { 0.0 }
}

// A count that only helps when it's compared with another is what makes a puzzle Tricky. No other
// level is offered one, so a change would only touch Tricky links.
fn Taste.comparing(self, candidate: Candidate) -> F64 {
  if candidate.fact.findings(@now).is_empty() { points_for_comparing } else { 0.0 }
}

// A kind of clue loses favor as it gets more than its share, and gains a little while it has less.
// A change could touch the link of any recipe that allows several kinds.
fn Taste.crowding(self, kind: Kind) -> F64 {
  extra_shares = @shares[Int(kind)] / fair_share(kind) - 1.0
  max(cost_per_extra_share * extra_shares, -most_points_for_rarity)
}

table fair_share(kind: Kind) -> F64 {
  :runs => 0.18
  :link => 0.2
  else  => 1.0
}

// Counting a few clues that aren't there keeps the very first from having the whole share.
const imagined_clues = 4

fn shares_of(clues: [Clue]) -> List<F64> {
  Kind.all.map(kind => {
    F64(clues.count(clue => clue.kind() == kind)) / F64(clues.size + imagined_clues)
  })
}

// A long run clue is hard to read off, and a lettered link sends the eye across the grid. A change
// could touch the link of any recipe that allows that kind. Each level's run_cost is in
// recipe.stet.
fn Taste.effort(self, clue: Clue) -> F64 {
  if clue is :runs(_, lengths) { return @level.run_cost * F64(lengths.size) }
  if clue.is_lettered(@drawing.grid) { cost_of_letters } else { 0.0 }
}

// A link can only lead on to the next surprise from a cell of a color that it has. So a clue that
// finds the last such cell, while cells of the other color are left, strands the solver. A change
// would only touch the links of drawings that have several surprises, one of them all one color.
fn Taste.stranding(self, gains: [Int]) -> F64 {
  strands = not @ways_on.is_empty() and @ways_on.all(cell => gains.has(cell))
  if strands { cost_of_stranding } else { 0.0 }
}

// The cells that are left in this stage and have a color of the goal's. It's empty if they all do,
// since then none has to be saved.
fn ways_on_to(drawing: Drawing, goal: [Int], left: [Int]) -> List<Int> {
  // A lone surprise has just one way in to find, and nearly always comes last without this. Using
  // it there would only give other links to the makers whose surprise is all one color.
  if drawing.surprises().size <= 1 { return [] }
  linkable = left.filter(cell => goal.any(other => drawing.shaded[other] == drawing.shaded[cell]))
  if linkable.size < left.size { linkable } else { [] }
}
