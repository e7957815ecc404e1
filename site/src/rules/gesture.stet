// What a drag or a tap does to a drawing.
import ./drawing { Drawing, Stage, Surprise, uncircled }
import ./grid { Grid }
import ./stroke { Offset, Square, is_on_the_way }

// Measured in cells from the grid's top left corner. It may be off the grid.
pub data Point { x: F64, y: F64 }

pub type Tool = pen | eraser | circle(Surprise)

fn Point.square(self) -> Square? {
  Square {
    row: try Offset.of(try @y.floor().to_int()),
    column: try Offset.of(try @x.floor().to_int()),
  }
}

pub fn Point.cell(self, grid: Grid) -> Int? {
  square = try @square()
  grid.cell_at(square.row, square.column)
}

pub fn middle_of(grid: Grid, cell: Int) -> Point {
  Point { x: F64(grid.column(cell)) + 0.5, y: F64(grid.row(cell)) + 0.5 }
}

// The cell is on the way from one of the path's points to the next, or under its first.
pub spec fn is_on_path(grid: Grid, path: [Point], cell: Int) -> Bool {
  any i in 0..path.size {
    path[i].square() is some(to)
      and is_on_the_way(
        path[max(i - 1, 0)].square() else to,
        to,
        cell / grid.side,
        cell % grid.side,
      )
  }
}

// A quick drag reports few points, so this includes the cells between them.
pub fn cells_along(grid: Grid, path: [Point]) -> List<Int> {
  claim every cell in result { grid.has(cell) and is_on_path(grid, path, cell) }
  claim every point in path {
    if point.cell(grid) is some(cell) { result.has(cell) }
  }

  var cells = List<Int>()
  for i, point in path {
    to = point.square() else continue
    from = path[max(i - 1, 0)].square() else to
    between = stroke.cells_between(grid, from, to)
    spec before = cells
    for at, cell in between {
      invariant every kept in before + between[..at] { cells.has(kept) }

      cells.push_unique(cell)
    }
  }

  cells
}

pub fn apply(drawing: Drawing, tool: Tool, path: [Point]) -> Drawing {
  // Circling never changes the picture, and drawing never moves a surprise.
  claim if tool is :circle(_) {
    result.shaded == drawing.shaded
  } else {
    result.stages == drawing.stages
  }

  // The pen only adds ink and the eraser only takes it away, and neither does so off the path.
  claim result.grid == drawing.grid
  claim every cell in 0..drawing.shaded.size {
    if result.shaded[cell] != drawing.shaded[cell] {
      is_on_path(drawing.grid, path, cell) and result.shaded[cell] == (tool == :pen)
    }
  }

  // Neither misses a cell that the pointer was seen in.
  claim every point in path {
    if tool is not :circle(_) and point.cell(drawing.grid) is some(cell) {
      result.shaded[cell] == (tool == :pen)
    }
  }

  // The harm: circling one surprise puts a cell in another, or uncircles another's cell.
  claim every cell in 0..drawing.stages.size {
    if tool is :circle(surprise) and result.stages[cell] != drawing.stages[cell] {
      result.stages[cell] == if drawing.stages[cell] == surprise { 0 } else { surprise }
    }
  }

  if tool is :circle(surprise) {
    return Drawing { ..drawing, stages: circled_by(drawing, surprise, path) }
  }

  var changed = drawing
  for cell in cells_along(drawing.grid, path) { changed.shaded[cell] = tool == :pen }
  changed
}

// A tap moves one cell in or out of the surprise, and a loop replaces the surprise. A scribble that
// encloses nothing leaves it alone.
fn circled_by(drawing: Drawing, surprise: Surprise, path: [Point]) -> List<Stage> {
  claim if path is [point] and point.cell(drawing.grid) is some(tapped) {
    result == drawing.stages.with_item_at(
      tapped,
      if drawing.stages[tapped] == surprise { 0 } else { surprise },
    )
  }

  grid = drawing.grid
  var stages = drawing.stages
  if path.first()?.cell(grid) is some(tapped) and path.all(point => point.cell(grid) == tapped) {
    stages[tapped] = if stages[tapped] == surprise { uncircled } else { surprise }
    return stages
  }

  enclosed = grid.cells().map(cell => winding(path, middle_of(grid, cell)) != 0)
  if not enclosed.has(true) { return stages }
  for cell, is_enclosed in enclosed {
    if is_enclosed {
      stages[cell] = surprise
    } else if stages[cell] == surprise {
      stages[cell] = uncircled
    }
  }

  stages
}

// How often the path, with its ends joined, goes round a point. Counting turns and not crossings
// lets a loop overshoot, or go round twice, as a hand-drawn one does.
fn winding(path: [Point], point: Point) -> Int {
  var turns = 0
  for i, from in path {
    to = path[(i + 1) % path.size]
    if (from.y <= point.y) == (to.y <= point.y) { continue }
    crossing = from.x + (point.y - from.y) / (to.y - from.y) * (to.x - from.x)
    if crossing > point.x {
      turns += if to.y > from.y { 1 } else { -1 }
    }
  }

  turns
}
