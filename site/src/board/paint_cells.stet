// Paints a board's cells, and what's drawn round them. The pen is scaled so that a cell is 1 wide.
import browser
import ../rules/gesture { Point }
import ./colors
import ./scene { Scene }

pub fn cells(pen: CanvasRenderingContext2D, scene: Scene) {
  pen.fill_style = if scene.is_framed { colors.paper } else { colors.undecided }
  pen.fill_rect(0, 0, F64(scene.grid.side), F64(scene.grid.side))
  for cell, mark in scene.marks {
    if mark == :unknown { continue }
    pen.fill_style = color_of(mark == :shaded, scene.is_circled(cell), scene.is_framed)

    // A full cell overlaps the next a little, so that no seam shows between two of one color.
    width = 1.03 * if scene.arriving.has(cell) { scene.growth } else { 1.0 }
    middle = gesture.middle_of(scene.grid, cell)
    pen.fill_rect(middle.x - width / 2.0, middle.y - width / 2.0, width, width)
  }
}

table color_of(is_shaded: Bool, is_circled: Bool, is_framed: Bool) -> Str {
  true  | true | true  => colors.surprise
  true  | _    | _     => colors.ink
  false | true | false => colors.surprise_paper
  false | _    | _     => colors.paper
}

pub fn grid_lines(pen: CanvasRenderingContext2D, scene: Scene) {
  side = F64(scene.grid.side)
  pen.begin_path()
  for i in 1..scene.grid.side {
    segment(pen, F64(i), 0.0, F64(i), side)
    segment(pen, 0.0, F64(i), side, F64(i))
  }

  stroke(pen, colors.rule, 0.035)
  pen.begin_path()
  pen.rect(0, 0, side, side)
  stroke(pen, colors.ink, 0.06)
}

// Traces each edge that has a circled cell on just one side.
pub fn circle(pen: CanvasRenderingContext2D, scene: Scene) {
  pen.begin_path()
  for row in 0..=scene.grid.side {
    for column in 0..=scene.grid.side {
      (x, y) = (F64(column), F64(row))
      here = is_circled_at(scene, row, column)
      if here != is_circled_at(scene, row - 1, column) { segment(pen, x, y, x + 1.0, y) }
      if here != is_circled_at(scene, row, column - 1) { segment(pen, x, y, x, y + 1.0) }
    }
  }

  stroke(pen, colors.surprise, 0.13)
}

fn is_circled_at(scene: Scene, row: Int, column: Int) -> Bool {
  scene.grid.cell_at(row, column) is some(cell) and scene.is_circled(cell)
}

pub fn lasso(pen: CanvasRenderingContext2D, path: [Point]) {
  pen.begin_path()
  for point in path { pen.line_to(point.x, point.y) }
  stroke(pen, colors.paper, 0.26)
  stroke(pen, colors.surprise, 0.14)
}

pub fn frame(pen: CanvasRenderingContext2D, scene: Scene, cell: Int, color: Str) {
  pen.begin_path()
  pen.rect(F64(scene.grid.column(cell)) + 0.07, F64(scene.grid.row(cell)) + 0.07, 0.86, 0.86)
  stroke(pen, color, 0.12)
}

pub fn segment(pen: CanvasRenderingContext2D, x: F64, y: F64, to_x: F64, to_y: F64) {
  pen.move_to(x, y)
  pen.line_to(to_x, to_y)
}

pub fn stroke(pen: CanvasRenderingContext2D, color: Str, width: F64) {
  pen.stroke_style = color
  pen.line_width = width
  pen.stroke()
}
