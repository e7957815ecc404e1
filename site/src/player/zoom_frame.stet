// A frame that can enlarge the board, which then scrolls inside it.
import browser
import ../board/scene { Scene }

// A fingertip needs at least 36.
const zoomed_cell_pixels = 40.0

// The room that's left between the board and whatever would have covered it.
const clearance_pixels = 8.0

// Scrolls no further than it takes to show the frame's `sought` cell. `with_board` also shows as
// much of the rest as there's room for.
pub fn bring_into_view(with_board: Bool) {
  await next_draw()
  if with_board { uncover(".zoom-frame") }
  uncover("#sought")
}

// The captions or a hint may be stuck to the bottom of the window, and their height goes by their
// words.
fn uncover(selector: Str) {
  element = document.query_selector(selector) else return

  // Unlike Window's, this has scrolled by the time that it returns.
  element.scroll_into_view(block: :nearest)
  wanted = element.get_bounding_client_rect()
  for note in document.query_selector_all(".earned-captions:has(p), .hint") {
    cover = note.get_bounding_client_rect()
    overlap = wanted.bottom + clearance_pixels - cover.top
    if cover.left < wanted.right and overlap > 0.0 { window.scroll_by(top: overlap) }
  }
}

pub view ZoomFrame(scene: Scene, is_zoomed: Bool, sought: Int, children: view()) {
  (left, width) = stretch_for(scene, scene.grid.column(sought))
  (top, height) = stretch_for(scene, scene.grid.row(sought))

  <div class="zoom-frame" class.zoomed={is_zoomed}>
    <div style.min-width="{if is_zoomed { zoomed_cell_pixels * scene.span() } else { 0.0 }}px">
      children()
      <div
        id="sought"
        style.left="{left}%"
        style.top="{top}%"
        style.width="{width}%"
        style.height="{height}%"
      ></div>
    </div>
  </div>
}

// Where a row or a column starts, and its size, as percentages of the board. The first takes in the
// margin, since the keyboard has no other way to scroll to the run lengths.
fn stretch_for(scene: Scene, index: Int) -> (F64, F64) {
  start = if index == 0 { 0.0 } else { scene.inset() + F64(index) }
  end = scene.inset() + F64(index + 1)
  (100.0 * start / scene.span(), 100.0 * (end - start) / scene.span())
}
