// A fact decides all that it could: each other unknown cell has a picture in either color.
part of fact

// The picture with a line's cells replaced.
spec fn with_line(picture: [Bool], cells: [Int], line: [Bool]) -> [Bool] {
  range_list(0, picture.size).map(cell => {
    if cells.find(cell) is some(at) { shades(line, at) } else { picture[cell] }
  })
}

// A way to finish a line can be set into a whole picture.
proof fn finished_line_is_a_picture(cells: [Int], lengths: [Int], marks: [Mark]) {
  require are_distinct(cells, marks.size)

  spec has_picture = any picture: List<Bool> {
    agree(marks, picture) and runs.runs_in(cells.map(it => shades(picture, it))) == lengths
  }

  claim if runs.can_be_finished(lengths, marks_along(cells, marks)) { has_picture }

  prove every line: List<Bool> {
    if runs.is_finish(line, lengths, marks_along(cells, marks)) { has_picture }
  } by {
    spec whole = with_line(shading_of(marks), cells, line)
    prove cells.map(it => shades(whole, it)) == line
    prove agree(marks, whole)
  }
}

proof fn line_can_differ(
  cells: [Int],
  lengths: [Int],
  marks: [Mark],
  picture: [Bool],
  at: Int,
  line: [Bool],
) {
  require are_distinct(cells, marks.size) and agree(marks, picture) and 0 <= at < cells.size
  require marks[cells[at]] == :unknown
  require runs.is_finish(
    line,
    lengths,
    marks_along(cells, marks).with_item_at(at, Mark.of(not picture[cells[at]])),
  )
  claim any other: List<Bool> {
    agree(marks, other)
      and runs.runs_in(cells.map(it => shades(other, it))) == lengths
      and shades(other, cells[at]) != shades(picture, cells[at])
  }

  spec other = with_line(picture, cells, line)
  prove cells.map(it => shades(other, it)) == line
}

pub proof fn Fact.leaves_the_rest_open(self, marks: [Mark], picture: [Bool], cell: Int) {
  require @is_tidy(marks.size) and agree(marks, picture) and @holds(picture)
  require 0 <= cell < marks.size and marks[cell] == :unknown and not @decides(marks, cell)
  claim any other: List<Bool> {
    agree(marks, other) and @holds(other) and shades(other, cell) != shades(picture, cell)
  }

  match self {
    :balance(balance) => balance.leaves_the_rest_open(marks, picture, cell)
    :runs(cells, lengths) => if cells.find(cell) is some(at) {
      spec trial = marks_along(cells, marks).with_item_at(at, Mark.of(not picture[cell]))
      prove runs.can_be_finished(lengths, trial)
      prove every line: List<Bool> {
        if runs.is_finish(line, lengths, trial) {
          any other: List<Bool> {
            agree(marks, other) and @holds(other) and shades(other, cell) != shades(picture, cell)
          }
        }
      } by {
        line_can_differ(cells, lengths, marks, picture, at, line)
      }
    } else {
      spec other = flipped(picture, cell)
      prove cells.map(it => shades(other, it)) == cells.map(it => shades(picture, it))
      prove agree(marks, other) and @holds(other) and shades(other, cell) != shades(picture, cell)
    }
  }
}
