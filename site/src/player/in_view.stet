// Scrolls the page and Zoom's frame, so that the player can see the cursor and a hint's cells. No
// other code scrolls either of them.
//
// Anything that may lie over the board from below has the class `cover`, and is kept clear of.
// styles/in_view.css has the part of the job that happens while no code runs: it sticks the covers
// to the window's edge, and keeps the browser's own scrolling clear of them.
import browser
import ../board/scene { Scene }
import ../board/touch_board { Drag, TouchBoard }
import ./zoom_frame { ZoomFrame, ZoomSwitch }

// The room that's left between the board and whatever would have covered it.
const clearance_pixels = 8.0

// The player's board, with its Zoom. A hint's cells are those that the scene frames, and they're
// brought into view each time that `hints_asked` goes up.
pub view BoardInView(scene: Scene, hints_asked: Int, edit drag: Drag?, on.finish: Drag) {
  var is_zoomed = false

  // The cell that the player was last at, or was last shown.
  var sought = 0

  fn finish(held: Drag) {
    @sought = held.path.last()?.cell(scene.grid) else @sought
    on.finish(held)
  }

  action follow_cursor(cell: Int) {
    restart if running

    @sought = cell
    if not @is_zoomed { return }
    await next_draw()
    uncover("sought-cell")
  }

  // With no hint up, switching Zoom on shows the cell that the player was last at.
  task show_hint {
    restart on hints_asked, @is_zoomed

    @sought = scene.framed.min() else @sought

    // On a touch screen a hint sticks to the window's edge, where it could cover its own clues.
    is_hint_stuck = not scene.framed.is_empty() and Window.matches_media("(pointer: coarse)")
    if not is_hint_stuck and not @is_zoomed { return }
    await next_draw()
    if is_hint_stuck { uncover("whole-board") }
    uncover("sought-cell")
  }

  <ZoomFrame id="whole-board" scene={scene} is_zoomed={@is_zoomed}>
    <TouchBoard
      scene={scene}
      label="The puzzle"
      drag={edit @drag}
      scrolls={@is_zoomed}
      on.finish={finish(value)}
      on.key_at={follow_cursor(value)}
    />
    <SoughtCell scene={scene} cell={@sought}/>
  </ZoomFrame>
  <ZoomSwitch is_zoomed={edit @is_zoomed}/>
}

// Scrolls no further than it takes to show the element, or as much of it as there's room for. A
// cover's height goes by its words, so it has to be measured.
fn uncover(id: Str) {
  element = document.get_element_by_id(id) else return

  // Unlike Window's, this has scrolled by the time that it returns.
  element.scroll_into_view(block: :nearest)
  wanted = element.get_bounding_client_rect()
  for note in document.query_selector_all(".cover") {
    cover = note.get_bounding_client_rect()
    overlap = wanted.bottom + clearance_pixels - cover.top
    if cover.left < wanted.right and overlap > 0.0 { window.scroll_by(top: overlap) }
  }
}

// A canvas has no element for a cell, so this unseen box lies over the one to scroll to.
view SoughtCell(scene: Scene, cell: Int) {
  (left, width) = stretch_for(scene, scene.grid.column(cell))
  (top, height) = stretch_for(scene, scene.grid.row(cell))

  <div
    id="sought-cell"
    style.left="{left}%"
    style.top="{top}%"
    style.width="{width}%"
    style.height="{height}%"
  ></div>
}

// Where a row or a column starts, and its size, as percentages of the board. The first takes in the
// margin, since the keyboard has no other way to scroll to the run lengths.
fn stretch_for(scene: Scene, index: Int) -> (F64, F64) {
  start = if index == 0 { 0.0 } else { scene.inset() + F64(index) }
  end = scene.inset() + F64(index + 1)
  (100.0 * start / scene.span(), 100.0 * (end - start) / scene.span())
}
