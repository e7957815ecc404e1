// What makes one clue a better choice than another. Nothing here affects whether a puzzle is right.
import ./candidate { Candidate }
import ./clue { Clue, Kind }
import ./drawing { Drawing, uncircled }
import ./recipe { Level }
import ./trace { Trace }
import ./mark { Mark }

// What's worked out once for each choice, and used to judge every candidate. `distances` are to the
// next surprise, or in the last one, to itself.
pub type Taste {
  drawing: Drawing,
  level: Level,
  distances: List<Int>,
  ways_on: List<Int>,
  now: List<Mark>,
  a_round_ago: List<Mark>,
  shares: List<F64>,
}

pub fn Taste.new(drawing: Drawing, level: Level, clues: [Clue], trace: Trace) -> Taste {
  unknown = drawing.grid.cells().filter(cell => trace.marks[cell] == :unknown)
  current = unknown.map(cell => drawing.stages[cell]).min() else uncircled
  surprises = drawing.surprises()
  next = surprises.first_where(surprise => surprise > current)
  goal = drawing.grid.cells().filter(cell => drawing.stages[cell] == (next else current))
  left = unknown.filter(cell => drawing.stages[cell] == current)
  linkable = left.filter(cell => goal.any(other => drawing.shaded[other] == drawing.shaded[cell]))

  // The clues for a lone surprise are kept as they were before there could be several.
  could_strand = surprises.size > 1 and linkable.size < left.size
  Taste {
    drawing,
    level,
    distances: drawing.grid.cells().map(cell => {
      goal.map(other => drawing.grid.distance(cell, other)).min() else 0
    }),
    ways_on: if could_strand { linkable } else { [] },
    now: trace.marks,
    a_round_ago: trace.marks_after(trace.round_count - 1),
    shares: Kind.all.map(
      kind => F64(clues.count(clue => clue.kind() == kind)) / F64(clues.size + 4)
    ),
  }
}

// Higher is better. It's none for a clue that wouldn't help yet.
pub fn Taste.score(self, candidate: Candidate) -> F64? {
  gains = candidate.gains(@now, @level.may_compare)
  if gains.is_empty() { return none }
  progress = 0.6 * F64(min(gains.size, 5))

  // Working inward from far away leaves the solver beside the next surprise in the end.
  remoteness = 0.8 * F64(gains.sum(cell => @distances[cell])) / F64(gains.size)

  // A clue that needs the latest finds extends one thread of reasoning, which a person who takes
  // the clues in another order still has to follow.
  follows_on = candidate.gains(@a_round_ago, @level.may_compare).is_empty()
  needs_comparing = candidate.fact.findings(@now).is_empty()
  bonus = 5.0 * F64(Int(follows_on)) + 4.0 * F64(Int(needs_comparing))

  // A link can only lead on to the next surprise from a cell of a color that it has, so one of
  // those should be left until last.
  strands = not @ways_on.is_empty() and @ways_on.all(cell => gains.has(cell))
  penalty = 20.0 * F64(Int(strands))
  progress
    + remoteness
    + bonus
    - @crowding(candidate.clue.kind())
    - @effort(candidate.clue)
    - penalty
}

// A kind of clue loses favor as it gets more than its share.
fn Taste.crowding(self, kind: Kind) -> F64 {
  max(10.0 * (@shares[Int(kind)] / fair_share(kind) - 1.0), -1.0)
}

table fair_share(kind: Kind) -> F64 {
  :runs => 0.18
  :link => 0.2
  else  => 1.0
}

// Lettered links are kept rare, since they send the eye across the grid.
fn Taste.effort(self, clue: Clue) -> F64 {
  if clue is :runs(_, lengths) { return @level.run_cost * F64(lengths.size) }
  if clue.is_lettered(@drawing.grid) { 2.5 } else { 0.0 }
}
