// Help for a player who's stuck.
import ./balance { Finding, are_right }
import ./clue { Clue }
import ./mark { Mark, agree }
import ./puzzle { Puzzle }
import ./solver { is_answer, is_on_record }
import ./trace { Move }

part proofs/hint

pub type Hint = mistake(cell: Int) | deduction(clues: List<Clue>, findings: List<Finding>)

// A mistake comes first, since nothing can be built on it. Otherwise this is the solver's earliest
// move that the player hasn't finished. They have all that it needs, and it keeps to the order that
// the maker saw.
pub fn next_hint(puzzle: Puzzle, marks: [Mark]) -> Hint? {
  require marks.size == puzzle.drawing.shaded.size
  claim if result is some(:mistake(cell)) { not marks[cell].allows(puzzle.drawing.shaded[cell]) }
  claim (result is some(:mistake(_))) == not agree(marks, puzzle.drawing.shaded)
  claim (result is none) == (marks == puzzle.trace.marks)
  claim if result is some(:deduction(clues, findings)) {
    is_fair(puzzle, marks, clues, findings) and is_next(puzzle, marks, findings)
  }

  // The harm: a hint tells the player something that isn't so in the drawing.
  claim if result is some(:deduction(_, findings)) { are_right(findings, puzzle.drawing.shaded) }

  for cell, mark in marks {
    if not mark.allows(puzzle.drawing.shaded[cell]) { return Hint.mistake(cell) }
  }

  for at, move in puzzle.trace.moves {
    findings = move.findings.filter(finding => marks[finding.cell] == :unknown)
    if findings.is_empty() { continue }
    clues = move.clues.map(index => puzzle.clues[index])
    proof earliest_move_is_a_hint(puzzle, marks, at, clues, findings)
    return Hint.deduction(clues, findings)
  }

  none
}

// It names one or two of the puzzle's clues, and some unmarked cells. Their colors follow from just
// those clues and the player's marks.
spec fn is_fair(puzzle: Puzzle, marks: [Mark], clues: [Clue], findings: [Finding]) -> Bool {
  1 <= clues.size <= 2
    and (every clue in clues { puzzle.clues.has(clue) })
    and findings.size > 0
    and (every finding in findings { marks.get(finding.cell) == some(:unknown) })
    and every picture: List<Bool> {
      if agree(marks, picture) and is_answer(puzzle.drawing.grid, clues, picture) {
        are_right(findings, picture)
      }
    }
}

// The player has marked every cell that the solver finds in an earlier round than these.
spec fn is_next(puzzle: Puzzle, marks: [Mark], findings: [Finding]) -> Bool {
  every finding in findings {
    puzzle.trace.found_in.get(finding.cell) is some(some(round))
      and every cell, mark in puzzle.trace.frame(round - 1) {
        mark == :unknown or marks.get(cell) == some(mark)
      }
  }
}

pub fn Hint.cells(self) -> List<Int> {
  match self {
    :mistake(cell) => [cell]
    :deduction(_, findings) => findings.map(finding => finding.cell)
  }
}

// Whether this is what's left of an earlier hint.
pub fn Hint.is_part_of(self, earlier: Hint) -> Bool {
  match (self, earlier) {
    (:deduction(clues, findings), :deduction(earlier_clues, earlier_findings)) =>
      clues == earlier_clues and findings.all(finding => earlier_findings.has(finding))
    else => self == earlier
  }
}

pub fn Hint.followed(self, marks: [Mark]) -> List<Mark> {
  claim result.size == marks.size
  claim every cell in 0..marks.size { @cells().has(cell) or result[cell] == marks[cell] }
  claim if self is :mistake(cell) { result[cell] == :unknown }
  claim every picture: List<Bool> {
    if self is :deduction(_, findings) and agree(marks, picture) and are_right(findings, picture) {
      agree(result, picture) and every finding in findings { result[finding.cell] != :unknown }
    }
  }

  var changed = marks.list()
  match self {
    :mistake(cell) => changed[cell] = :unknown
    :deduction(_, findings) => {
      for finding in findings { changed[finding.cell] = Mark.of(finding.is_shaded) }
    }
  }

  changed
}

pub fn Hint.explanation(self) -> Text {
  :deduction(clues, findings) = self else return "The framed cell is wrong."
  color = if findings[0].is_shaded { "shaded" } else { "blank" }
  framed = if findings.size == 1 { "the framed cell" } else { "the framed cells" }
  match clues {
    [:count(_, first), :count(_, second)] => "Compare the {first} and the {second}. Any difference between them comes from the cells that they don't share, and that settles {framed}."
    [:count(_, total)] if findings[0].is_shaded =>
      "This block can only reach {total} with {framed} shaded."
    [:count(_, 0)] => "Nothing in this block is shaded."
    [:count(_, total)] => "This block already has its {total} shaded, so the rest of it is blank."
    [:runs(_, [])] => "Nothing in this line is shaded."
    [:runs(_, _)] => "Every way of fitting this line's runs agrees about {framed}."
    [:link(_, _)] => "These two cells are linked, so the framed one is {color} too."
    else => "The dot shows that this cell is {color}."
  }
}
