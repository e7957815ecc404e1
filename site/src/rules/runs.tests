import ./mark { marks_from }

fn line_of(text: Str) -> List<Bool> { text.bytes.map(symbol => symbol == '#') }

expect lengths_of(line_of("##..#.###")) == [2, 1, 3]
expect lengths_of(line_of("..#.")) == [1]
expect lengths_of(line_of("....")) == []

test "a long run covers the middle of its line, wherever it starts" {
  forced = List.filled_by(5, at => forced_color([4], marks_from("?????"), at))
  expect forced == [none, true, true, true, none]
}

test "runs need a gap between them" {
  expect can_fit([2, 2], marks_from("?????"))
  expect not can_fit([2, 2], marks_from("????"))
  expect not can_fit([2, 2], marks_from("??#??"))
}

fn every_line(size: Int) -> List<List<Bool>> {
  List.filled_by(1 << size, bits => List.filled_by(size, i => (bits >> i) & 1 == 1))
}

test "a cell is forced exactly when every way of finishing the line agrees on it" (
  cells: [(Bool, Bool); 8],
) {
  lengths = lengths_of(cells.map(cell => cell.0))
  marks = cells.map(((color, is_known)) => if is_known { Mark.of(color) } else { Mark.unknown })
  finishes = every_line(8).filter(line => {
    lengths_of(line) == lengths and List.filled_by(8, i => marks[i].allows(line[i])).all(ok => ok)
  })

  for at, mark in marks {
    if mark != :unknown { continue }
    first = finishes[0][at]
    expected = if finishes.all(line => line[at] == first) { some(first) } else { none }
    expect forced_color(lengths, marks, at) == expected
  }
}
