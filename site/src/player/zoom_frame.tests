import test_tabs { css, wait }
import ../page_helpers { BoardOnPage }
import ../phone_helpers { Phone, open_on_phone }
import ../rules/helpers { hat }
import ../rules/hint

with test_tabs

const frame = css(".zoom-frame")

// All of the frame is in this window, so only the frame can hide a cell.
fn open_hat() -> (Phone, BoardOnPage) {
  phone = open_on_phone(hat(), size: (390, 800))
  phone.tab.set_reduced_motion(false)
  expect phone.shows(frame)
  (phone, phone.player().0)
}

fn swipe(board: BoardOnPage, from: F64, to: F64) {
  board.tab.finger_down(frame, from, from)
  board.tab.finger_move(frame, to, to)
  board.tab.finger_up()
  wait(1s)
}

fn touch(board: BoardOnPage, x: F64, y: F64) {
  board.tab.finger_down(board.target, board.pixel(x), board.pixel(y))
  board.tab.finger_up()
  wait(1s)
}

test "zoomed in, a swipe moves about and marks nothing, and a tap marks one cell" {
  set_time_limit(120s)
  (phone, board) = open_hat()
  tab = board.tab
  whole = tab.bounding_box(board.target)
  tab.tap("Zoom")
  expect board.cell_width() >= 36.0 and tab.bounding_box(frame) == whole
  expect phone.shows_any(board, [0]) and not phone.shows_any(board, [224])
  expect not tab.overflows_horizontally(css("html"))
  for _ in 0..2 { swipe(board, 300.0, 60.0) }
  expect phone.shows_any(board, [224]) and tab.is_visible("0 of 225 cells marked")
  touch(board, 14.5, 14.5)
  expect board.read().replace(" ", "") == "?".repeat(224) + "#"
  touch(board, 14.5, 14.5)
  expect tab.is_visible("0 of 225 cells marked")
  swipe(board, 60.0, 300.0)
  tab.tap("Zoom")
  expect phone.shows_any(board, [0]) and phone.shows_any(board, [224])
  expect tab.bounding_box(board.target).width == whole.width
}

test "with Zoom on, a hint brings a framed cell into view, each time that it's asked for" {
  set_time_limit(120s)
  (phone, board) = open_hat()
  board.tab.tap("Zoom")
  var was_ever_hidden = false
  for (from, to) in [(300.0, 60.0), (60.0, 300.0), (300.0, 60.0)] {
    for _ in 0..2 { swipe(board, from, to) }
    hinted = hint.next_hint(hat(), hat().trace.marks_after(0))?.cells() else []
    was_ever_hidden = was_ever_hidden or not phone.shows_any(board, hinted)
    board.tab.tap("Hint")
    expect phone.shows_any(board, board.framed())
  }

  expect was_ever_hidden
}

test "switching Zoom on while a hint is up brings a framed cell into view" {
  (phone, board) = open_hat()
  touch(board, 14.5, 14.5)
  touch(board, 5.5, 0.5)
  for control in ["Hint", "Zoom"] { board.tab.tap(control) }
  expect board.framed() == [224] and phone.shows_any(board, [224])
}

test "with Zoom on, the cursor stays in view, and brings the run lengths back with it" {
  set_time_limit(120s)
  (phone, board) = open_hat()
  board.tab.tap("Zoom")
  start = board.tab.bounding_box(board.target)
  board.tab.focus(board.target)
  var cell = 0
  for (key, step) in [("right", 1), ("down", 15), ("left", -1), ("up", -15)] {
    for _ in 0..14 {
      board.tab.press(key)
      cell += step
      expect phone.shows_any(board, [cell])
    }
  }

  expect board.tab.bounding_box(board.target) == start
}

test "with Zoom on, a finger that wobbles over an edge marks only the cell that it landed on" {
  board = open_hat().1
  board.tab.tap("Zoom")
  board.tab.finger_down(board.target, board.pixel(0.95), board.pixel(0.5))
  expect board.read().starts_with("??")
  board.tab.finger_move(board.target, board.pixel(1.05), board.pixel(0.5))
  board.tab.finger_up()
  expect board.read().starts_with("#?") and board.tab.is_visible("1 of 225 cells marked")
}

test "with Zoom off a finger still drags to mark, and so does a mouse with it on" {
  board = open_hat().1
  board.tab.finger_down(board.target, board.pixel(0.5), board.pixel(0.5))
  board.tab.finger_move(board.target, board.pixel(2.5), board.pixel(0.5))
  board.tab.finger_up()
  touch(board, 4.5, 0.5)
  board.tab.tap("Zoom")
  board.drag([(0.5, 1.5), (1.5, 1.5)])
  expect board.read().starts_with("###?#?????????? ##???")
}

test "a phone has the Zoom switch either way up, and a large window only while it's on" {
  tab = open_on_phone(hat(), size: (844, 390)).tab
  tab.tap("Zoom")
  tab.resize(1280, 800)
  tab.click("Zoom")
  expect not tab.is_visible("Zoom")
}
