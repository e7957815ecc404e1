// Paints a board's cells, and what's drawn round them. The pen is scaled so that a cell is 1 wide.
import browser
import ../rules/drawing { Stage, Surprise, uncircled }
import ../rules/gesture
import ./colors
import ./scene { Scene }

pub fn cells(pen: CanvasRenderingContext2D, scene: Scene) {
  pen.fill_style = if scene.is_finished_picture { colors.paper } else { colors.undecided }
  pen.fill_rect(0, 0, F64(scene.grid.side), F64(scene.grid.side))
  for cell, mark in scene.marks {
    if mark == :unknown { continue }
    pen.fill_style = color_of(mark == :shaded, scene.stage_of(cell), scene.is_finished_picture)

    // A full cell overlaps the next a little, so that no seam shows between two of one color.
    width = 1.03 * if scene.arriving.has(cell) { scene.growth } else { 1.0 }
    middle = gesture.middle_of(scene.grid, cell)
    pen.fill_rect(middle.x - width / 2.0, middle.y - width / 2.0, width, width)
  }
}

table color_of(is_shaded: Bool, stage: Stage, is_finished_picture: Bool) -> Str {
  true  | 1..=3 | true  => colors.surprise(stage)
  true  | _     | _     => colors.ink
  false | 1..=3 | false => colors.surprise_paper(stage)
  false | _     | _     => colors.paper
}

pub fn grid_lines(pen: CanvasRenderingContext2D, scene: Scene) {
  side = F64(scene.grid.side)
  pen.begin_path()
  for i in 1..scene.grid.side {
    segment(pen, F64(i), 0.0, F64(i), side)
    segment(pen, 0.0, F64(i), side, F64(i))
  }

  stroke(pen, colors.rule, 0.035)
  pen.begin_path()
  pen.rect(0, 0, side, side)
  stroke(pen, colors.ink, 0.06)
}

// Traces each edge that has the surprise on just one side.
pub fn outline(pen: CanvasRenderingContext2D, scene: Scene, surprise: Surprise) {
  pen.begin_path()
  for cell, stage in scene.stages {
    if stage != surprise { continue }
    middle = gesture.middle_of(scene.grid, cell)
    for (down, across) in [(-1, 0), (1, 0), (0, -1), (0, 1)] {
      beyond = stage_at(scene, scene.grid.row(cell) + down, scene.grid.column(cell) + across)
      if beyond == surprise { continue }

      // Where two surprises meet, each keeps to its own side, so that both lines show.
      reach = if beyond == uncircled { 0.5 } else { 0.45 }
      (x, y) = (middle.x + reach * F64(across), middle.y + reach * F64(down))
      (half_width, half_height) = (0.5 * F64(down), 0.5 * F64(across))
      segment(pen, x - half_width, y - half_height, x + half_width, y + half_height)
    }
  }

  stroke(pen, colors.surprise(surprise), 0.13)
}

fn stage_at(scene: Scene, row: Int, column: Int) -> Stage {
  scene.stage_of(scene.grid.cell_at(row, column) else return uncircled)
}

pub fn lasso(pen: CanvasRenderingContext2D, scene: Scene) {
  pen.begin_path()
  for point in scene.lasso { pen.line_to(point.x, point.y) }
  stroke(pen, colors.paper, 0.26)
  stroke(pen, colors.surprise(scene.lasso_for), 0.14)
}

pub fn frame(pen: CanvasRenderingContext2D, scene: Scene, cell: Int, color: Str) {
  pen.begin_path()
  pen.rect(F64(scene.grid.column(cell)) + 0.07, F64(scene.grid.row(cell)) + 0.07, 0.86, 0.86)
  stroke(pen, color, 0.12)
}

pub fn segment(pen: CanvasRenderingContext2D, x: F64, y: F64, to_x: F64, to_y: F64) {
  pen.move_to(x, y)
  pen.line_to(to_x, to_y)
}

pub fn stroke(pen: CanvasRenderingContext2D, color: Str, width: F64) {
  pen.stroke_style = color
  pen.line_width = width
  pen.stroke()
}
