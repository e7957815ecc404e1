// The maker's choices about a puzzle's clues.
import json { Json }
import ./clue { Kind }

// `run_cost` counts against a run clue for each number in it, since long ones are hard to read off.
pub table Level | label: Str | run_cost: F64 | has_spare_clues: Bool | may_compare: Bool {
  gentle        | "Gentle"   | 1.2           | true                  | false
  steady        | "Steady"   | 0.2           | false                 | false
  tricky        | "Tricky"   | 0.0           | false                 | true
}

pub data Recipe {
  level: Level = :steady,
  has_counts: Bool = true,
  has_runs: Bool = true,
  has_links: Bool = true,
  seed: Int = 0,
}

Recipe is Json

pub fn Recipe.allows(self, kind: Kind) -> Bool {
  match kind {
    :count => @has_counts
    :runs => @has_runs
    :link => @has_links
    :dot => true
  }
}

// This is none if it would leave no kind of clue to use.
pub fn Recipe.toggled(self, kind: Kind) -> Recipe? {
  toggled = Recipe {
    ..self,
    has_counts: @has_counts != (kind == :count),
    has_runs: @has_runs != (kind == :runs),
    has_links: @has_links != (kind == :link),
  }

  if toggled.has_counts or toggled.has_runs or toggled.has_links { toggled } else { none }
}
