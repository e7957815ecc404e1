// A board that can be drawn on, with a pointer or with the keyboard.
import ../rules/drawing { uncircled }
import ../rules/gesture { Point }
import ../rules/speech
import ./board { Board }
import ./scene { Scene }

// `is_reversed` is for the right button, or for Shift.
pub data Drag { path: List<Point>, is_reversed: Bool }

// A finger or a pen's tip counts as the main button.
const main_button = 0
const right_button = 2

fn can_draw(button: Int) -> Bool { button == main_button or button == right_button }

// `drag` holds the drag that's under way, for the caller to preview. It only counts once it's sent
// to `on.finish`, so one that's interrupted changes nothing. On a board that `scrolls`, a finger
// only marks by tapping. `on.key_at` is told the cursor's cell after each key.
pub view TouchBoard(
  scene: Scene,
  label: Str,
  edit drag: Drag?,
  on.finish: Drag,
  scrolls: Bool = false,
  on.key_at: Int,
) {
  var touched: Point? = none
  var pointer_id = 0
  var cursor = 0
  var shows_cursor = false
  var has_focus = false

  // The grid may have shrunk since the cursor was moved.
  live cursor_cell = min(@cursor, scene.grid.size() - 1)

  fn begin(event: PointerEvent) {
    is_second_finger = @drag is not none and event.id != @pointer_id
    if is_second_finger or not can_draw(event.button) { return }
    point = scene.point_under(event)
    @shows_cursor = false
    @touched = if scrolls and (event.touch or event.pen) { point } else { none }
    if @touched is not none { return }
    @drag = Drag { path: [point], is_reversed: event.button == right_button or event.shift }
    @pointer_id = event.id
    @cursor = point.cell(scene.grid) else @cursor
  }

  // Only the browser can tell a tap from a touch that scrolls, or that stops a scroll.
  fn tap(event: PointerEvent) {
    point = @touched.take() else return
    @cursor = point.cell(scene.grid) else @cursor
    on.finish(Drag { path: [point], is_reversed: event.shift })
  }

  fn extend(event: PointerEvent) {
    if event.id == @pointer_id and edit @drag is some(held) {
      held.path.push(scene.point_under(event))
    }
  }

  fn finish(event: PointerEvent) {
    if event.id == @pointer_id and @drag.take() is some(held) { on.finish(held) }
  }

  fn press(event: KeyEvent) {
    match event.key {
      "ArrowUp" => @cursor = scene.grid.step(@cursor_cell, -1, 0)
      "ArrowDown" => @cursor = scene.grid.step(@cursor_cell, 1, 0)
      "ArrowLeft" => @cursor = scene.grid.step(@cursor_cell, 0, -1)
      "ArrowRight" => @cursor = scene.grid.step(@cursor_cell, 0, 1)
      " " | "Enter" => {
        on.finish(Drag {
          path: [gesture.middle_of(scene.grid, @cursor_cell)],
          is_reversed: event.shift,
        })
      }
      "Escape" => @drag = none
      else => return
    }

    @shows_cursor = event.key != "Escape"
    if @shows_cursor { on.key_at(@cursor_cell) }
    event.prevent_default()
  }

  // The keyboard has its own way to mark a cell, so this only has to hear a finger.
  <div role="presentation" on.click={tap(event)}>
    <Board
      scene={Scene { ..scene, cursor: if @shows_cursor { @cursor_cell } else { none } }}
      class="touchable"
      class.scrolls={scrolls}
      role="application"
      tabindex="0"
      aria-label={label}
      on.pointerdown={begin(event)}
      on.pointermove={extend(event)}
      on.pointerup={finish(event)}
      on.pointercancel={
        @touched = none
        if event.id == @pointer_id { @drag = none }
      }
      on.contextmenu={event.prevent_default()}
      on.keydown={press(event)}
      on.focus={@has_focus = true}
      on.blur={
        @has_focus = false
        @shows_cursor = false
      }
    />
  </div>

  // This is always there, since a screen reader may miss a status that arrives with its text.
  <p class="sr-only cell-speech" role="status">
    if @has_focus {
      {speech.of_cell(scene.grid, scene.marks, scene.clues, scene.broken, @cursor_cell)}
      if scene.stage_of(@cursor_cell) != uncircled {
        ", in surprise {scene.stage_of(@cursor_cell)}"
      }
    }
  </p>
}
