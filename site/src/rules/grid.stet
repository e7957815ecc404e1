// The geometry of a square grid. Its cells are numbered from 0, in reading order.

pub const max_side = 15

pub type Side = Int where 1 <= it <= max_side
pub type Line = row(Int) | column(Int)
pub data Grid { side: Side }

pub fn Grid.size(self) -> Int { @side * @side }
pub fn Grid.has(self, cell: Int) -> Bool { 0 <= cell < @size() }
pub fn Grid.cells(self) -> List<Int> { List.filled_by(@size(), cell => cell) }
pub fn Grid.row(self, cell: Int) -> Int { cell / @side }
pub fn Grid.column(self, cell: Int) -> Int { cell % @side }

pub fn Grid.cell_at(self, row: Int, column: Int) -> Int? {
  if 0 <= row < @side and 0 <= column < @side { row * @side + column } else { none }
}

// The cell that's so far down and across from another, stopping at the grid's edges.
pub fn Grid.step(self, cell: Int, down: Int, across: Int) -> Int {
  row = (@row(cell) + down).clamp(0, @side - 1)
  column = (@column(cell) + across).clamp(0, @side - 1)
  row * @side + column
}

// How many moves a chess king needs to get from one cell to the other.
pub fn Grid.distance(self, a: Int, b: Int) -> Int {
  max((@row(a) - @row(b)).abs(), (@column(a) - @column(b)).abs())
}

pub fn Grid.share_an_edge(self, a: Int, b: Int) -> Bool {
  (@row(a) - @row(b)).abs() + (@column(a) - @column(b)).abs() == 1
}

// A cell and those around it, which makes nine cells away from the edges.
pub fn Grid.neighborhood(self, center: Int) -> List<Int> {
  @cells().filter(cell => @distance(center, cell) <= 1)
}

pub fn Grid.lines(self) -> List<Line> {
  List.filled_by(@side, row => Line.row(row)) + List.filled_by(@side, column => Line.column(column))
}

// A row's cells from the left, or a column's from the top.
pub fn Grid.cells_of(self, line: Line) -> List<Int> {
  match line {
    :row(row) => List.filled_by(@side, column => row * @side + column)
    :column(column) => List.filled_by(@side, row => row * @side + column)
  }
}

// The cells on a straight stroke between two cells, including both.
pub fn Grid.stroke(self, from: Int, to: Int) -> List<Int> {
  steps = @distance(from, to)
  if steps == 0 { return [from] }
  (down, across) = (@row(to) - @row(from), @column(to) - @column(from))
  List.filled_by(steps + 1, i => @step(from, rounded(down * i, steps), rounded(across * i, steps)))
}

fn rounded(dividend: Int, divisor: Int) -> Int { (2 * dividend + divisor).floor_div(2 * divisor) }
