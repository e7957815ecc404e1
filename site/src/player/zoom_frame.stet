// A frame that can enlarge the board, which then scrolls inside it, and the switch for that.
import ../board/scene { Scene }

// A fingertip needs at least 36.
const zoomed_cell_pixels = 40.0

pub view ZoomFrame(scene: Scene, is_zoomed: Bool, children: view(), ...div) {
  <div class="zoom-frame" class.zoomed={is_zoomed} ...>
    <div style.min-width="{if is_zoomed { zoomed_cell_pixels * scene.span() } else { 0.0 }}px">
      children()
    </div>
  </div>
}

pub view ZoomSwitch(edit is_zoomed: Bool) {
  <div class="toolbar zoom-switch">
    <label><input type="checkbox" role="switch" checked={edit @is_zoomed}/>"Zoom"</label>
    if @is_zoomed {
      <span class="small-print end">"Swipe to move about, and tap to mark."</span>
    }
  </div>
}
