// A fact is what a solver reasons from: one clue, or two counts that overlap.
import ./balance { Balance, Finding, are_right }
import ./clue { Clue }
import ./grid { Grid }
import ./mark { Mark, agree, shades }
import ./runs

pub type Fact = balance(Balance) | runs(cells: List<Int>, lengths: List<Int>)

pub spec fn Fact.holds(self, picture: [Bool]) -> Bool {
  match self {
    :balance(balance) => balance.holds(picture)
    :runs(cells, lengths) => runs.runs_in(cells.map(cell => shades(picture, cell))) == lengths
  }
}

pub fn Fact.of(grid: Grid, clue: Clue) -> Fact {
  claim every picture: List<Bool> {
    if clue.describes(grid, picture) { result.holds(picture) }
  }

  match clue {
    :count(center, total) => :balance(Balance { plus: grid.neighborhood(center), total })
    :runs(line, lengths) => :runs(grid.cells_of(line), lengths)
    :link(first, second) => :balance(Balance { plus: [first], minus: [second], total: 0 })
    :given(cell, is_shaded) => :balance(Balance { plus: [cell], total: Int(is_shaded) })
  }
}

// The cells that two counts share add as much to one as to the other. So the counts differ by just
// what the cells that they don't share do.
pub fn Fact.comparing(grid: Grid, first: Clue, second: Clue) -> Fact? {
  claim every picture: List<Bool> {
    if result is some(fact) and first.describes(grid, picture) and second.describes(grid, picture) {
      fact.holds(picture)
    }
  }

  :count(a, a_total) = first else return none
  :count(b, b_total) = second else return none
  if a == b or grid.distance(a, b) > 2 { return none }
  plus = grid.neighborhood(a).filter(cell => grid.distance(b, cell) > 1)
  minus = grid.neighborhood(b).filter(cell => grid.distance(a, cell) > 1)
  Fact.balance(Balance { plus, minus, total: a_total - b_total })
}

pub fn Fact.mentions(self, is_chosen: [Bool]) -> Bool {
  match self {
    :balance(balance) =>
      balance.plus.any(cell => is_chosen[cell]) or balance.minus.any(cell => is_chosen[cell])
    :runs(cells, _) => cells.any(cell => is_chosen[cell])
  }
}

// The unknown cells whose colors follow from this fact and the marks.
pub fn Fact.findings(self, marks: [Mark]) -> List<Finding> {
  claim every picture: List<Bool> {
    if agree(marks, picture) and @holds(picture) { are_right(result, picture) }
  }

  match self {
    :balance(balance) => balance.findings(marks)
    :runs(cells, lengths) => line_findings(cells, lengths, marks)
  }
}

fn line_findings(cells: [Int], lengths: [Int], marks: [Mark]) -> List<Finding> {
  claim every picture: List<Bool> {
    if agree(marks, picture) and runs.runs_in(cells.map(cell => shades(picture, cell))) == lengths {
      are_right(result, picture)
    }
  }

  line = cells.map(cell => marks[cell])
  var findings = List<Finding>()
  for at, cell in cells {
    if line[at] == :unknown and runs.forced_color(lengths, line, at) is some(is_shaded) {
      findings.push(Finding { cell, is_shaded })
    }
  }

  findings
}

pub fn Fact.is_contradicted_by(self, marks: [Mark]) -> Bool {
  claim every picture: List<Bool> {
    if agree(marks, picture) and @holds(picture) { not result }
  }

  match self {
    :balance(balance) => not balance.is_within_reach(marks)
    :runs(cells, lengths) => not runs.can_fit(lengths, cells.map(cell => marks[cell]))
  }
}
