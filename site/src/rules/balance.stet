// Counts, links, givens and comparisons of two counts are all one kind of sum, which is solved
// here.
import ./mark { Mark, agree, shades }

pub data Finding { cell: Int, is_shaded: Bool }

// There are `total` more shaded cells in `plus` than in `minus`.
pub data Balance { plus: List<Int>, minus: List<Int> = [], total: Int }

pub spec fn Balance.holds(self, picture: [Bool]) -> Bool {
  @plus.count(cell => shades(picture, cell)) - @minus.count(cell => shades(picture, cell)) == @total
}

pub spec fn are_right(findings: [Finding], picture: [Bool]) -> Bool {
  every finding in findings { shades(picture, finding.cell) == finding.is_shaded }
}

// A sum only forces anything when its total is the least or the most that the marks leave possible.
pub fn Balance.findings(self, marks: [Mark]) -> List<Finding> {
  claim every picture: List<Bool> {
    if agree(marks, picture) and @holds(picture) { are_right(result, picture) }
  }

  if @total == least(@plus, marks) - most(@minus, marks) {
    fill(@plus, marks, false) + fill(@minus, marks, true)
  } else if @total == most(@plus, marks) - least(@minus, marks) {
    fill(@plus, marks, true) + fill(@minus, marks, false)
  } else {
    []
  }
}

pub fn Balance.is_within_reach(self, marks: [Mark]) -> Bool {
  claim every picture: List<Bool> {
    if agree(marks, picture) and @holds(picture) { result }
  }

  least(@plus, marks) - most(@minus, marks) <= @total <= most(@plus, marks) - least(@minus, marks)
}

fn least(cells: [Int], marks: [Mark]) -> Int { cells.count(cell => marks[cell] == :shaded) }
fn most(cells: [Int], marks: [Mark]) -> Int { cells.count(cell => marks[cell] != :blank) }

fn fill(cells: [Int], marks: [Mark], is_shaded: Bool) -> List<Finding> {
  cells.filter(cell => marks[cell] == :unknown).map(cell => Finding { cell, is_shaded })
}
