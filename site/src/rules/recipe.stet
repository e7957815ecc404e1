// The maker's choices about a puzzle's clues.
import ./clue { Kind }

// `run_cost` counts against a run clue for each number in it, since long ones are hard to read off.
pub table Level | label: Str | run_cost: F64 | has_spare_clues: Bool | may_compare: Bool {
  gentle        | "Gentle"   | 1.2           | true                  | false
  steady        | "Steady"   | 0.2           | false                 | false
  tricky        | "Tricky"   | 0.0           | false                 | true
}

pub data Recipe {
  level: Level = :steady,
  has_counts: Bool = true,
  has_runs: Bool = true,
  has_links: Bool = true,
  seed: Int = 0,
}

pub fn Recipe.allows(self, kind: Kind) -> Bool {
  match kind {
    :count => @has_counts
    :runs => @has_runs
    :link => @has_links
    :given => true
  }
}
