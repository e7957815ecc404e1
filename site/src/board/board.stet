// A canvas that shows a scene, and repaints whenever the scene changes.
import browser
import ./colors
import ./paint_cells
import ./paint_clues
import ./scene { Scene }

// CSS scales the canvas down from this, which is sharp enough for dense screens and for paper.
const pixels = 1400

pub view Board(scene: Scene, ...canvas) {
  var pen: CanvasRenderingContext2D? = none

  task repaint {
    restart on scene, @pen is none

    if @pen is some(pen) { paint(pen, scene) }
  }

  <canvas width={pixels} height={pixels} on.mount={@pen = element.get_context("2d")} ...></canvas>
}

fn paint(pen: CanvasRenderingContext2D, scene: Scene) {
  pen.reset_transform()
  pen.fill_style = colors.paper
  pen.fill_rect(0, 0, F64(pixels), F64(pixels))
  scale = F64(pixels) / scene.span()
  pen.scale(scale, scale)
  pen.translate(scene.inset(), scene.inset())
  pen.line_cap = :round
  pen.line_join = :round

  paint_cells.cells(pen, scene)
  if scene.is_framed { return }
  paint_clues.spotlights(pen, scene)
  paint_cells.grid_lines(pen, scene)
  paint_cells.circle(pen, scene)
  for cell in scene.flagged { paint_cells.frame(pen, scene, cell, colors.warning) }
  paint_clues.clues(pen, scene)
  paint_cells.lasso(pen, scene.lasso)
  if scene.cursor is some(cell) { paint_cells.frame(pen, scene, cell, colors.cursor) }
}
