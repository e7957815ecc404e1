// Help for a player who's stuck.
import ./balance { Finding }
import ./clue { Clue }
import ./mark { Mark }
import ./puzzle { Puzzle }

pub type Hint = mistake(cell: Int) | deduction(clues: List<Clue>, findings: List<Finding>)

// A mistake comes first, since nothing can be built on it. Otherwise this is the solver's earliest
// move that the player hasn't finished. They have all that it needs, and it keeps to the order that
// the maker saw.
pub fn next_hint(puzzle: Puzzle, marks: [Mark]) -> Hint? {
  claim if result is some(:mistake(cell)) { not marks[cell].allows(puzzle.drawing.shaded[cell]) }

  for cell, mark in marks {
    if not mark.allows(puzzle.drawing.shaded[cell]) { return Hint.mistake(cell) }
  }

  for move in puzzle.trace.moves {
    findings = move.findings.filter(finding => marks[finding.cell] == :unknown)
    if findings.is_empty() { continue }
    return Hint.deduction(move.clues.map(index => puzzle.clues[index]), findings)
  }

  none
}

pub fn Hint.cells(self) -> List<Int> {
  match self {
    :mistake(cell) => [cell]
    :deduction(_, findings) => findings.map(finding => finding.cell)
  }
}

// Whether this is what's left of an earlier hint.
pub fn Hint.is_part_of(self, earlier: Hint) -> Bool {
  match (self, earlier) {
    (:deduction(clues, findings), :deduction(earlier_clues, earlier_findings)) =>
      clues == earlier_clues and findings.all(finding => earlier_findings.has(finding))
    else => self == earlier
  }
}

pub fn Hint.followed(self, marks: [Mark]) -> List<Mark> {
  var changed = marks.list()
  match self {
    :mistake(cell) => changed[cell] = :unknown
    :deduction(_, findings) => {
      for finding in findings { changed[finding.cell] = Mark.of(finding.is_shaded) }
    }
  }

  changed
}

pub fn Hint.explanation(self) -> Text {
  :deduction(clues, findings) = self else return "The framed cell is wrong."
  color = if findings[0].is_shaded { "shaded" } else { "blank" }
  framed = if findings.size == 1 { "the framed cell" } else { "the framed cells" }
  match clues {
    [:count(_, first), :count(_, second)] => "Compare the {first} and the {second}. Any difference between them comes from the cells that they don't share, and that settles {framed}."
    [:count(_, total)] if findings[0].is_shaded =>
      "This block can only reach {total} with {framed} shaded."
    [:count(_, 0)] => "Nothing in this block is shaded."
    [:count(_, total)] => "This block already has its {total} shaded, so the rest of it is blank."
    [:runs(_, [])] => "Nothing in this line is shaded."
    [:runs(_, _)] => "Every way of fitting this line's runs agrees about {framed}."
    [:link(_, _)] => "These two cells are linked, so the framed one is {color} too."
    else => "The dot shows that this cell is {color}."
  }
}
