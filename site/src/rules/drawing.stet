// What the maker draws: a black-and-white picture, and the part of it that's the surprise.
import ./grid { Grid, Side }

pub data Drawing { grid: Grid, shaded: List<Bool>, circled: List<Bool> }
  where shaded.size == grid.side * grid.side and circled.size == shaded.size

pub fn Drawing.blank(side: Side) -> Drawing {
  empty = List.filled(side * side, false)
  Drawing { grid: Grid { side }, shaded: empty, circled: empty }
}

pub fn Drawing.shaded_count(self) -> Int { @shaded.count(is_shaded => is_shaded) }
pub fn Drawing.circled_count(self) -> Int { @circled.count(is_circled => is_circled) }

// The same picture in the middle of another grid. What doesn't fit is cut off.
pub fn Drawing.resized(self, side: Side) -> Drawing {
  var resized = Drawing.blank(side)
  margin = (side - @grid.side) / 2
  for cell in @grid.cells() {
    moved =
      resized.grid.cell_at(@grid.row(cell) + margin, @grid.column(cell) + margin) else continue
    resized.shaded[moved] = @shaded[cell]
    resized.circled[moved] = @circled[cell]
  }

  resized
}

// In a drawing's text, "." is blank and "#" is shaded. Inside the circle they're "o" and "@".
pub fn Drawing.parse(text: Str) -> Drawing? {
  rows = text.words().list()
  side = try Side.of(rows.size)
  var drawing = Drawing.blank(side)
  for row, symbols in rows {
    if symbols.size != side { return none }
    for column, symbol in symbols.bytes {
      if symbol is not '.' | '#' | 'o' | '@' { return none }
      drawing.shaded[row * side + column] = symbol is '#' | '@'
      drawing.circled[row * side + column] = symbol is 'o' | '@'
    }
  }

  drawing
}

pub fn Drawing.to_text(self) -> Text {
  var text = ""
  for cell in @grid.cells() {
    if cell > 0 and @grid.column(cell) == 0 { text.add(" ") }
    text.add(symbol_for(@shaded[cell], @circled[cell]))
  }

  text
}

table symbol_for(is_shaded: Bool, is_circled: Bool) -> Str {
  false | false => "."
  true  | false => "#"
  false | true  => "o"
  true  | true  => "@"
}
