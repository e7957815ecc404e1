// A frame that can enlarge the board, which then scrolls inside it.
import ../board/scene { Scene }

// A fingertip needs at least 36.
const zoomed_cell_pixels = 40.0

// Scrolls no further than it takes to show the frame's `sought` cell.
pub fn bring_into_view() {
  await next_draw()
  Window.scroll_into_view("sought")
}

pub view ZoomFrame(scene: Scene, is_zoomed: Bool, sought: Int, children: view()) {
  (left, width) = stretch_for(scene, scene.grid.column(sought))
  (top, height) = stretch_for(scene, scene.grid.row(sought))

  <div class="zoom-frame" class.zoomed={is_zoomed}>
    <div style.min-width="{if is_zoomed { zoomed_cell_pixels * scene.span() } else { 0.0 }}px">
      children()
      <div
        id="sought"
        style.left="{left}%"
        style.top="{top}%"
        style.width="{width}%"
        style.height="{height}%"
      ></div>
    </div>
  </div>
}

// Where a row or a column starts, and its size, as percentages of the board. The first takes in the
// margin, since the keyboard has no other way to scroll to the run lengths.
fn stretch_for(scene: Scene, index: Int) -> (F64, F64) {
  start = if index == 0 { 0.0 } else { scene.inset() + F64(index) }
  end = scene.inset() + F64(index + 1)
  (100.0 * start / scene.span(), 100.0 * (end - start) / scene.span())
}
