import ./composer
import ./fact { Fact }
import ./helpers { drawn }
import ./mark { marks_from, text_of }
import ./recipe { Level, Recipe }
import ./samples { Sample }

fn diagonal() -> Puzzle {
  clues: List<Clue> = [:dot(0, true), :link(0, 3), :count(1, 2)]
  Puzzle.checked(drawn("#. .@"), clues) else panic("it can be solved")
}

fn hint_at(text: Str) -> (Text, Text) {
  hint = next_hint(diagonal(), marks_from(text)) else panic("there's more to do")
  (hint.explanation(), text_of(hint.followed(marks_from(text))))
}

test "a hint explains the earliest step that's left" {
  expect hint_at("????") == ("The dot shows that this cell is shaded.", "#???")
  expect hint_at("#.??") == ("These two cells are linked, so the framed one is shaded too.", "#.?#")
  expect hint_at("#.?#")
    == ("This block already has its 2 shaded, so the rest of it is blank.", "#..#")
  expect next_hint(diagonal(), marks_from("#..#")) is none
}

test "a mistake is pointed out before anything else" {
  expect hint_at("???.") == ("The framed cell is wrong.", "????")
}

test "each hint follows from its clues and the marks so far, and the surprises come in order" {
  set_time_limit(120s)
  drawing = each(Sample.all).drawing()
  puzzle = composer.compose(drawing, Recipe { level: each(Level.all) })
  var marks = puzzle.trace.marks_after(0)
  while next_hint(puzzle, marks) is some(hint) {
    :deduction(clues, findings) = hint else panic("a hint led to a mistake")
    fact = Fact.comparing(drawing.grid, clues[0], clues[clues.size - 1])
      else Fact.of(drawing.grid, clues[0])
    expect findings.all(finding => fact.findings(marks).has(finding))
    unmarked = drawing.grid.cells().filter(cell => marks[cell] == :unknown)
    earliest = unmarked.map(cell => drawing.stages[cell]).min()
    expect hint.cells().all(cell => drawing.stages[cell] == earliest)
    marks = hint.followed(marks)
  }

  expect marks == puzzle.trace.marks
}

// What the first hint says, with a dot for each cell that has a mark.
fn words_for(picture: Str, text: Str, clues: [Clue]) -> Text {
  (drawing, marks) = (drawn(picture), marks_from(text))
  marked = drawing.grid.cells().filter(cell => marks[cell] != :unknown)
  dots = marked.map(cell => clue.dot_in(drawing, cell))
  puzzle = Puzzle.checked(drawing, dots + clues) else panic("it can be solved")
  next_hint(puzzle, marks)?.explanation() else ""
}

test "each kind of deduction is put in its own words" {
  expect words_for("## #.", "?#?.", [:count(0, 3)])
    == "This block can only reach 3 with the framed cells shaded."
  expect words_for(".. ..", "????", [:count(0, 0)]) == "Nothing in this block is shaded."
  expect words_for(".. ##", "??##", [:runs(:row(0), [])]) == "Nothing in this line is shaded."
  expect words_for(".# ##", ".?##", [:runs(:row(0), [1])])
    == "Every way of fitting this line's runs agrees about the framed cell."
  expect words_for(".. ##", ".?##", [:link(0, 1)])
    == "These two cells are linked, so the framed one is blank too."
  expect words_for(".. ##", ".?##", [:dot(1, false)]) == "The dot shows that this cell is blank."
  expect words_for("#.# ... ...", "?.??.....", [:count(0, 1), :count(1, 2), :link(2, 0)])
    == "Compare the 1 and the 2. Any difference between them comes from the cells that they don't share, and that settles the framed cell."
}
