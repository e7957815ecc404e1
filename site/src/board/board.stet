// A canvas that shows a scene, and repaints whenever the scene changes or the browser has wiped it.
import browser
import ../rules/drawing { all_surprises }
import ./colors
import ./paint_cells
import ./paint_clues
import ./scene { Scene }

// A printer has far finer dots than the screen that the canvas is measured on.
const pixels_on_paper = 1900

pub view Board(scene: Scene, is_for_paper: Bool = false, ...canvas) {
  var pen: CanvasRenderingContext2D? = none
  var pixels = 0

  // A browser that restarts its graphics gives each canvas back blank.
  var restarts = 0

  fn fit(element: HTMLCanvasElement) {
    on_screen = (F64(element.client_width) * window.device_pixel_ratio).to_int_clamped(1, 4096)
    @pixels = if is_for_paper { pixels_on_paper } else { on_screen }
  }

  fn attach(element: HTMLCanvasElement) {
    @pen = element.get_context("2d")
    fit(element)
    ResizeObserver(_ => fit(element)).observe(element)
    element.on_contextrestored(_ => @restarts += 1)
  }

  task repaint {
    restart on scene, @pixels, @restarts

    if @pen is some(pen) { paint(pen, scene, @pixels) }
  }

  <canvas on.mount={attach(element)} ...></canvas>
}

fn paint(pen: CanvasRenderingContext2D, scene: Scene, pixels: Int) {
  // Setting the size also wipes the canvas, and resets its pen.
  pen.canvas.width = pixels
  pen.canvas.height = pixels
  pen.fill_style = colors.paper
  pen.fill_rect(0, 0, F64(pixels), F64(pixels))
  scale = F64(pixels) / scene.span()
  pen.scale(scale, scale)
  pen.translate(scene.inset(), scene.inset())
  pen.line_cap = :round
  pen.line_join = :round

  paint_cells.cells(pen, scene)
  if scene.is_finished_picture { return }
  paint_clues.spotlights(pen, scene)
  paint_cells.grid_lines(pen, scene)
  for surprise in all_surprises { paint_cells.outline(pen, scene, surprise) }
  for cell in scene.framed { paint_cells.frame(pen, scene, cell, colors.warning) }
  if scene.cursor is some(cell) { paint_cells.frame(pen, scene, cell, colors.cursor) }
  paint_clues.clues(pen, scene)
  paint_cells.lasso(pen, scene)
}
