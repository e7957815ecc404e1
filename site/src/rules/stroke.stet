// The cells that a straight stroke passes through.
import ./grid { Grid }

// No screen lets a pointer get this many cells away from the grid.
const max_reach = 10_000

pub type Offset = Int where -max_reach <= it <= max_reach

// A cell of the grid, or where one would be if the grid went on.
pub data Square { row: Offset, column: Offset }

// The square is between the two ends, and its middle is within half a cell of the straight line
// through theirs.
pub spec fn is_on_the_way(from: Square, to: Square, row: Int, column: Int) -> Bool {
  (down, across) = (Int(to.row) - from.row, Int(to.column) - from.column)
  miss = (row - from.row) * across - (column - from.column) * down
  min(from.row, to.row) <= row <= max(from.row, to.row)
    and min(from.column, to.column) <= column <= max(from.column, to.column)
    and 2 * miss.abs() <= max(down.abs(), across.abs())
}

// Either end may be off the grid, and then the stroke is cut off at the edge.
pub fn cells_between(grid: Grid, from: Square, to: Square) -> List<Int> {
  claim every cell in result {
    grid.has(cell) and is_on_the_way(from, to, grid.row(cell), grid.column(cell))
  }

  claim if grid.cell_at(to.row, to.column) is some(last) { result.has(last) }

  (down, across) = (to.row - from.row, to.column - from.column)
  steps = max(down.abs(), across.abs())
  var cells = List<Int>()
  for done in 0..steps {
    row = from.row + share_of(down, done, steps)
    column = from.column + share_of(across, done, steps)
    prove is_on_the_way(from, to, row, column)
    if grid.cell_at(row, column) is some(cell) { cells.push(cell) }
  }

  if grid.cell_at(to.row, to.column) is some(last) { cells.push(last) }
  cells
}

// How much of a distance is covered after some of the steps, to the nearest cell.
fn share_of(distance: Int, done: Int, steps: Int) -> Int {
  require 0 <= done < steps and distance.abs() <= steps
  claim -steps < 2 * (result * steps - distance * done) <= steps
  claim min(distance, 0) <= result <= max(distance, 0)
  claim if distance == steps { result == done }
  claim if distance == -steps { result == -done }

  (2 * distance * done + steps).floor_div(2 * steps)
}
