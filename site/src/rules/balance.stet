// Counts, links, dots and comparisons of two counts are all one kind of sum, which is solved
// here.
import ./grid { are_distinct }
import ./mark { Mark, agree, mark_at, shades, shading_of }

part proofs/balance

pub data Finding { cell: Int, is_shaded: Bool }

// There are `total` more shaded cells in `plus` than in `minus`.
pub data Balance { plus: List<Int>, minus: List<Int> = [], total: Int }

pub spec fn Balance.holds(self, picture: [Bool]) -> Bool {
  @plus.count(cell => shades(picture, cell)) - @minus.count(cell => shades(picture, cell)) == @total
}

pub spec fn are_right(findings: [Finding], picture: [Bool]) -> Bool {
  every finding in findings { shades(picture, finding.cell) == finding.is_shaded }
}

pub spec fn settles(findings: [Finding], cell: Int) -> Bool {
  any finding in findings { finding.cell == cell }
}

pub spec fn Balance.has(self, cell: Int) -> Bool { @plus.has(cell) or @minus.has(cell) }

// Its cells are on a grid of this size, and it names none twice.
pub spec fn Balance.is_tidy(self, size: Int) -> Bool {
  are_distinct(@plus, size)
    and are_distinct(@minus, size)
    and every cell in @plus { not @minus.has(cell) }
}

pub spec fn fewest_shaded(cells: [Int], marks: [Mark]) -> Int {
  cells.count(cell => mark_at(marks, cell) == :shaded)
}

pub spec fn most_shaded(cells: [Int], marks: [Mark]) -> Int {
  cells.count(cell => mark_at(marks, cell) != :blank)
}

// A sum only forces anything when its total is the least or the most that the marks leave possible.
pub spec fn Balance.is_tight(self, marks: [Mark]) -> Bool {
  @total == fewest_shaded(@plus, marks) - most_shaded(@minus, marks)
    or @total == most_shaded(@plus, marks) - fewest_shaded(@minus, marks)
}

pub spec fn Balance.decides(self, marks: [Mark], cell: Int) -> Bool {
  @has(cell) and mark_at(marks, cell) == :unknown and @is_tight(marks)
}

pub fn Balance.findings(self, marks: [Mark]) -> List<Finding> {
  claim every cell: Int { settles(result, cell) == @decides(marks, cell) }
  claim every picture: List<Bool> {
    if agree(marks, picture) and @holds(picture) { are_right(result, picture) }
  } by {
    // Without this lemma, the search only sometimes finds a proof.
    @at_its_limits(marks, picture)
  }

  if @total == least(@plus, marks) - most(@minus, marks) {
    fill(@plus, marks, false) + fill(@minus, marks, true)
  } else if @total == most(@plus, marks) - least(@minus, marks) {
    fill(@plus, marks, true) + fill(@minus, marks, false)
  } else {
    []
  }
}

pub spec fn Balance.can_be_met(self, marks: [Mark]) -> Bool {
  any picture: List<Bool> { agree(marks, picture) and @holds(picture) }
}

pub fn Balance.is_within_reach(self, marks: [Mark]) -> Bool {
  claim every picture: List<Bool> {
    if agree(marks, picture) and @holds(picture) { result }
  }

  claim if result and @is_tidy(marks.size) { @can_be_met(marks) } by {
    @flip_until_met(marks, shading_of(marks))
  }

  least(@plus, marks) - most(@minus, marks) <= @total <= most(@plus, marks) - least(@minus, marks)
}

fn least(cells: [Int], marks: [Mark]) -> Int {
  claim result == fewest_shaded(cells, marks)

  cells.count(cell => marks[cell] == :shaded)
}

fn most(cells: [Int], marks: [Mark]) -> Int {
  claim result == most_shaded(cells, marks)

  cells.count(cell => marks[cell] != :blank)
}

fn fill(cells: [Int], marks: [Mark], is_shaded: Bool) -> List<Finding> {
  claim every finding in result { finding.is_shaded == is_shaded }
  claim every cell: Int {
    settles(result, cell) == (cells.has(cell) and mark_at(marks, cell) == :unknown)
  }

  cells.filter(cell => marks[cell] == :unknown).map(cell => Finding { cell, is_shaded })
}
