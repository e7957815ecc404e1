// What the maker draws: a black-and-white picture, and the parts of it that are its surprises.
import ./grid { Grid, Side }

// A cell's stage is the number of its surprise, or 0 if it isn't circled. The cells are meant to
// emerge in the order of their stages.
pub type Stage = Int where 0 <= it <= 3
pub type Surprise = Int where 1 <= it <= 3

pub const uncircled: Stage = 0
pub const all_surprises: List<Surprise> = [1, 2, 3]

pub data Drawing { grid: Grid, shaded: List<Bool>, stages: List<Stage> }
  where shaded.size == grid.side * grid.side and stages.size == shaded.size

pub fn Drawing.blank(side: Side) -> Drawing {
  Drawing {
    grid: Grid { side },
    shaded: List.filled(side * side, false),
    stages: List.filled(side * side, uncircled),
  }
}

pub fn Drawing.shaded_count(self) -> Int { @shaded.count(is_shaded => is_shaded) }
pub fn Drawing.circled_count(self) -> Int { @stages.count(stage => stage != uncircled) }

// The surprises that aren't empty, in order.
pub fn Drawing.surprises(self) -> List<Surprise> {
  claim every surprise: Surprise { result.has(surprise) == @stages.has(surprise) }
  claim every at in 1..result.size { result[at - 1] < result[at] }

  all_surprises.filter(surprise => @stages.has(surprise))
}

// The first cell of each piece of each surprise. A piece's cells are joined by their edges.
pub fn piece_starts(grid: Grid, stages: [Stage]) -> List<Int> {
  var starts = List<Int>(), seen = Set<Int>()
  for start, stage in stages {
    if stage == uncircled or seen.has(start) { continue }
    starts.push(start)
    var waiting: List<Int> = [start]
    while waiting.pop() is some(cell) {
      if stages[cell] != stage or seen.has(cell) { continue }
      seen.add(cell)
      for (down, across) in [(-1, 0), (1, 0), (0, -1), (0, 1)] {
        waiting.push(grid.step(cell, down, across))
      }
    }
  }

  starts
}

// The same picture in the middle of another grid. What doesn't fit is cut off.
pub fn Drawing.resized(self, side: Side) -> Drawing {
  var resized = Drawing.blank(side)
  margin = (side - @grid.side) / 2
  for cell in @grid.cells() {
    moved =
      resized.grid.cell_at(@grid.row(cell) + margin, @grid.column(cell) + margin) else continue
    resized.shaded[moved] = @shaded[cell]
    resized.stages[moved] = @stages[cell]
  }

  resized
}

// In a drawing's text, each stage has a symbol for blank and then one for shaded. Saved work from
// before surprises had numbers uses the first four.
const symbols = ".#o@bBcC"

pub fn Drawing.parse(text: Str) -> Drawing? {
  rows = text.words().list()
  side = try Side.of(rows.size)
  var drawing = Drawing.blank(side)
  for row, written in rows {
    if written.size != side { return none }
    for column, symbol in written.bytes {
      position = try symbols.bytes.find(symbol)
      drawing.shaded[row * side + column] = position % 2 == 1
      drawing.stages[row * side + column] = position / 2
    }
  }

  drawing
}

pub fn Drawing.to_text(self) -> Text {
  var text = ""
  for cell in @grid.cells() {
    if cell > 0 and @grid.column(cell) == 0 { text.add(" ") }
    text.push(symbols[2 * @stages[cell] + Int(@shaded[cell])])
  }

  text
}
