// The geometry of a square grid. Its cells are numbered from 0, in reading order.

pub const max_side = 15

pub type Side = Int where 1 <= it <= max_side
pub type Line = row(Int) | column(Int)
pub data Grid { side: Side }

pub fn Grid.size(self) -> Int { @side * @side }
pub fn Grid.has(self, cell: Int) -> Bool { 0 <= cell < @size() }
pub fn Grid.row(self, cell: Int) -> Int { cell / @side }
pub fn Grid.column(self, cell: Int) -> Int { cell % @side }

pub fn Grid.cells(self) -> List<Int> {
  claim result == range_list(0, @side * @side)

  List.filled_by(@size(), cell => cell)
}

pub fn Grid.cell_at(self, row: Int, column: Int) -> Int? {
  claim (result is none) == not (0 <= row < @side and 0 <= column < @side)
  claim if result is some(cell) { @has(cell) and @row(cell) == row and @column(cell) == column }

  if 0 <= row < @side and 0 <= column < @side { row * @side + column } else { none }
}

// The cell that's so far down and across from another, stopping at the grid's edges.
pub fn Grid.step(self, cell: Int, down: Int, across: Int) -> Int {
  row = (@row(cell) + down).clamp(0, @side - 1)
  column = (@column(cell) + across).clamp(0, @side - 1)
  row * @side + column
}

// How many moves a chess king needs to get from one cell to the other.
pub fn Grid.distance(self, a: Int, b: Int) -> Int {
  max((@row(a) - @row(b)).abs(), (@column(a) - @column(b)).abs())
}

pub fn Grid.share_an_edge(self, a: Int, b: Int) -> Bool {
  (@row(a) - @row(b)).abs() + (@column(a) - @column(b)).abs() == 1
}

// A cell and those around it, which makes nine cells away from the edges.
pub fn Grid.neighborhood(self, center: Int) -> List<Int> {
  claim result == @block(center)

  @cells().filter(cell => @distance(center, cell) <= 1)
}

pub fn Grid.lines(self) -> List<Line> {
  claim every line: Line { result.has(line) == @has_line(line) }

  List.filled_by(@side, row => Line.row(row)) + List.filled_by(@side, column => Line.column(column))
}

// A row's cells from the left, or a column's from the top.
pub fn Grid.cells_of(self, line: Line) -> List<Int> {
  claim result == @along(line)

  match line {
    :row(row) => List.filled_by(@side, column => row * @side + column)
    :column(column) => List.filled_by(@side, row => row * @side + column)
  }
}

// What the claims mean by a block and by a line. None of this calls the code above.

pub spec fn Grid.are_near(self, a: Int, b: Int) -> Bool {
  -1 <= a / @side - b / @side <= 1 and -1 <= a % @side - b % @side <= 1
}

pub spec fn Grid.block(self, center: Int) -> [Int] {
  claim are_distinct(result, @side * @side)
  claim every cell: Int {
    result.has(cell) == (0 <= cell < @side * @side and @are_near(center, cell))
  }

  range_list(0, @side * @side).filter(cell => @are_near(center, cell))
}

pub spec fn Grid.has_line(self, line: Line) -> Bool {
  match line {
    :row(index) | :column(index) => 0 <= index < @side
  }
}

pub spec fn Grid.along(self, line: Line) -> [Int] {
  match line {
    :row(row) => range_list(0, @side).map(column => row * @side + column)
    :column(column) => range_list(0, @side).map(row => row * @side + column)
  }
}

// Each of the cells is on a grid of this size, and none is there twice.
pub spec fn are_distinct(cells: [Int], size: Int) -> Bool {
  every i in 0..cells.size {
    0 <= cells[i] < size and every j in 0..i { cells[j] != cells[i] }
  }
}

// A block has the cells within one row and one column of its center, once each. So it never wraps
// round an edge.
pub proof fn block_is_three_by_three(grid: Grid, row: Int, column: Int) {
  require 0 <= row < grid.side and 0 <= column < grid.side

  spec block = grid.block(row * grid.side + column)
  claim are_distinct(block, grid.side * grid.side)
  claim every y in 0..grid.side {
    every x in 0..grid.side {
      block.has(y * grid.side + x) == (row - 1 <= y <= row + 1 and column - 1 <= x <= column + 1)
    }
  }
}

// A line crosses the whole grid, from the left or from the top, and never strays.
pub proof fn line_is_straight(grid: Grid, line: Line) {
  require grid.has_line(line)
  claim grid.along(line).size == grid.side and are_distinct(grid.along(line), grid.side * grid.side)
  claim every at, cell in grid.along(line) {
    match line {
      :row(row) => grid.row(cell) == row and grid.column(cell) == at
      :column(column) => grid.row(cell) == at and grid.column(cell) == column
    }
  }
}
