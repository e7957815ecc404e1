// A fact is what a solver reasons from: one clue, or two counts that overlap.
import ./balance { Balance, Finding, are_right, flipped, has_unknown, settles }
import ./clue { Clue }
import ./deduction { forces, implies }
import ./grid { Grid, are_distinct }
import ./mark { Mark, agree, mark_at, shades, shading_of }
import ./runs

part proofs/fact
part proofs/comparing

pub type Fact = balance(Balance) | runs(cells: List<Int>, lengths: List<Int>)

pub spec fn Fact.holds(self, picture: [Bool]) -> Bool {
  match self {
    :balance(balance) => balance.holds(picture)
    :runs(cells, lengths) => runs.runs_in(cells.map(cell => shades(picture, cell))) == lengths
  }
}

pub spec fn Fact.has(self, cell: Int) -> Bool {
  match self {
    :balance(balance) => balance.has(cell)
    :runs(cells, _) => cells.has(cell)
  }
}

pub spec fn Fact.is_tidy(self, size: Int) -> Bool {
  match self {
    :balance(balance) => balance.is_tidy(size)
    :runs(cells, _) => are_distinct(cells, size)
  }
}

pub spec fn marks_along(cells: [Int], marks: [Mark]) -> [Mark] {
  cells.map(cell => mark_at(marks, cell))
}

pub spec fn Fact.decides(self, marks: [Mark], cell: Int) -> Bool {
  match self {
    :balance(balance) => balance.decides(marks, cell)
    :runs(cells, lengths) => line_decides(cells, lengths, marks, cell)
  }
}

pub spec fn line_decides(cells: [Int], lengths: [Int], marks: [Mark], cell: Int) -> Bool {
  mark_at(marks, cell) == :unknown and any at in 0..cells.size {
    cells[at] == cell and not runs.is_open(lengths, marks_along(cells, marks), at)
  }
}

pub fn Fact.of(grid: Grid, clue: Clue) -> Fact {
  claim every picture: List<Bool> { result.holds(picture) == clue.describes(grid, picture) }
  claim if clue.fits(grid) { result.is_tidy(grid.side * grid.side) }

  match clue {
    :count(center, total) => :balance(Balance { plus: grid.neighborhood(center), total })
    :runs(line, lengths) => :runs(grid.cells_of(line), lengths)
    :link(first, second) => :balance(Balance { plus: [first], minus: [second], total: 0 })
    :dot(cell, is_shaded) => :balance(Balance { plus: [cell], total: Int(is_shaded) })
  }
}

// The cells that two counts share add as much to one as to the other. So the counts differ by just
// what the cells that they don't share do.
pub fn Fact.comparing(grid: Grid, first: Clue, second: Clue) -> Fact? {
  claim is_comparison(result, grid, first, second)
  claim every picture: List<Bool> {
    if result is some(fact) and first.describes(grid, picture) and second.describes(grid, picture) {
      fact.holds(picture)
    }
  }

  :count(a, a_total) = first else return none
  :count(b, b_total) = second else return none
  if a == b or grid.distance(a, b) > 2 { return none }
  plus = grid.neighborhood(a).filter(cell => grid.distance(b, cell) > 1)
  minus = grid.neighborhood(b).filter(cell => grid.distance(a, cell) > 1)
  prove plus == grid.block(a).filter(cell => not grid.are_near(b, cell))
  prove minus == grid.block(b).filter(cell => not grid.are_near(a, cell))
  prove every picture: List<Bool> {
    shaded_among(plus, picture) - shaded_among(minus, picture)
      == shaded_among(grid.block(a), picture) - shaded_among(grid.block(b), picture)
  } by {
    shared_cells_cancel(grid, a, b, picture)
  }

  Fact.balance(Balance { plus, minus, total: a_total - b_total })
}

pub fn Fact.mentions(self, is_chosen: [Bool]) -> Bool {
  claim result or every cell in 0..is_chosen.size { not (is_chosen[cell] and @has(cell)) }

  match self {
    :balance(balance) =>
      balance.plus.any(cell => is_chosen[cell]) or balance.minus.any(cell => is_chosen[cell])
    :runs(cells, _) => cells.any(cell => is_chosen[cell])
  }
}

// The unknown cells whose colors follow from this fact and the marks.
pub fn Fact.findings(self, marks: [Mark]) -> List<Finding> {
  claim every cell: Int { settles(result, cell) == @decides(marks, cell) }
  claim every picture: List<Bool> {
    if agree(marks, picture) and @holds(picture) { are_right(result, picture) }
  }

  match self {
    :balance(balance) => balance.findings(marks)
    :runs(cells, lengths) => line_findings(cells, lengths, marks)
  }
}

fn line_findings(cells: [Int], lengths: [Int], marks: [Mark]) -> List<Finding> {
  claim every cell: Int {
    settles(result, cell) == line_decides(cells, lengths, marks, cell)
  }

  claim every picture: List<Bool> {
    if agree(marks, picture) and runs.runs_in(cells.map(cell => shades(picture, cell))) == lengths {
      are_right(result, picture)
    }
  }

  line = cells.map(cell => marks[cell])
  prove line == marks_along(cells, marks)
  var findings = List<Finding>()
  for at, cell in cells {
    invariant every found: Int {
      settles(findings, found)
        == (mark_at(marks, found) == :unknown and any done in 0..at {
          cells[done] == found and not runs.is_open(lengths, line, done)
        })
    }

    if line[at] == :unknown and runs.forced_color(lengths, line, at) is some(is_shaded) {
      findings.push(Finding { cell, is_shaded })
    }
  }

  findings
}

pub fn Fact.is_contradicted_by(self, marks: [Mark]) -> Bool {
  claim every picture: List<Bool> {
    if agree(marks, picture) and @holds(picture) { not result }
  }

  claim if not result and @is_tidy(marks.size) {
    any picture: List<Bool> { agree(marks, picture) and @holds(picture) }
  } by {
    if self is :runs(cells, lengths) { finished_line_is_a_picture(cells, lengths, marks) }
  }

  match self {
    :balance(balance) => not balance.is_within_reach(marks)
    :runs(cells, lengths) => not runs.can_fit(lengths, cells.map(cell => marks[cell]))
  }
}
