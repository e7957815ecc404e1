// What a drag or a tap does to a drawing.
import ./drawing { Drawing }
import ./grid { Grid }

// Measured in cells from the grid's top left corner. It may be off the grid.
pub data Point { x: F64, y: F64 }

pub type Tool = pen | eraser | circle

pub fn Point.cell(self, grid: Grid) -> Int? {
  grid.cell_at(try @y.floor().to_int(), try @x.floor().to_int())
}

fn Point.nearest_cell(self, grid: Grid) -> Int {
  @y.to_int_clamped(0, grid.side - 1) * grid.side + @x.to_int_clamped(0, grid.side - 1)
}

pub fn middle_of(grid: Grid, cell: Int) -> Point {
  Point { x: F64(grid.column(cell)) + 0.5, y: F64(grid.row(cell)) + 0.5 }
}

// A quick drag reports few points, so this includes the cells between them.
pub fn cells_along(grid: Grid, path: [Point]) -> List<Int> {
  var cells = List<Int>()
  for i, to in path {
    from = path[max(i - 1, 0)]
    if from.cell(grid) is none and to.cell(grid) is none { continue }
    for cell in grid.stroke(from.nearest_cell(grid), to.nearest_cell(grid)) {
      cells.push_unique(cell)
    }
  }

  cells
}

pub fn apply(drawing: Drawing, tool: Tool, path: [Point]) -> Drawing {
  // Circling never changes the picture, and drawing never moves the circle.
  claim if tool == :circle {
    result.shaded == drawing.shaded
  } else {
    result.circled == drawing.circled
  }

  if tool == :circle {
    return Drawing { ..drawing, circled: circled_by(drawing, path) }
  }

  var changed = drawing
  for cell in cells_along(drawing.grid, path) { changed.shaded[cell] = tool == :pen }
  changed
}

// A tap moves one cell in or out of the circle, and a loop replaces the circle. A scribble that
// encloses nothing leaves it alone.
fn circled_by(drawing: Drawing, path: [Point]) -> List<Bool> {
  grid = drawing.grid
  if cells_along(grid, path) is [tapped] and path.all(point => point.cell(grid) == tapped) {
    return grid.cells().map(cell => drawing.circled[cell] != (cell == tapped))
  }

  enclosed = grid.cells().map(cell => winding(path, middle_of(grid, cell)) != 0)
  if enclosed.has(true) { enclosed } else { drawing.circled }
}

// How often the path, with its ends joined, goes round a point. Counting turns and not crossings
// lets a loop overshoot, or go round twice, as a hand-drawn one does.
fn winding(path: [Point], point: Point) -> Int {
  var turns = 0
  for i, from in path {
    to = path[(i + 1) % path.size]
    if (from.y <= point.y) == (to.y <= point.y) { continue }
    crossing = from.x + (point.y - from.y) / (to.y - from.y) * (to.x - from.x)
    if crossing > point.x {
      turns += if to.y > from.y { 1 } else { -1 }
    }
  }

  turns
}
