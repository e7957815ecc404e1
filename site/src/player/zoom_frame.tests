import test_tabs { css }
import ../phone_helpers { open_hat_on_phone, open_on_phone, swipe, touch, zoom_frame }
import ../rules/helpers { hat }

with test_tabs

test "zoomed in, a swipe moves about and marks nothing, and a tap marks one cell" {
  set_time_limit(120s)
  (phone, board) = open_hat_on_phone()
  tab = board.tab
  whole = tab.bounding_box(board.target)
  tab.tap("Zoom")
  expect board.cell_width() >= 36.0 and tab.bounding_box(zoom_frame) == whole
  expect phone.shows_any(board, [0]) and not phone.shows_any(board, [224])
  expect not tab.overflows_horizontally(css("html"))
  for _ in 0..2 { swipe(board, 300.0, 60.0) }
  expect phone.shows_any(board, [224]) and tab.is_visible("0 of 225 cells marked")
  touch(board, 14.5, 14.5)
  expect board.read().replace(" ", "") == "?".repeat(224) + "#"
  touch(board, 14.5, 14.5)
  expect tab.is_visible("0 of 225 cells marked")
  swipe(board, 60.0, 300.0)
  tab.tap("Zoom")
  expect phone.shows_any(board, [0]) and phone.shows_any(board, [224])
  expect tab.bounding_box(board.target).width == whole.width
}

test "with Zoom on, a finger that wobbles over an edge marks only the cell that it landed on" {
  board = open_hat_on_phone().1
  board.tab.tap("Zoom")
  board.tab.finger_down(board.target, board.pixel(0.95), board.pixel(0.5))
  expect board.read().starts_with("??")
  board.tab.finger_move(board.target, board.pixel(1.05), board.pixel(0.5))
  board.tab.finger_up()
  expect board.read().starts_with("#?") and board.tab.is_visible("1 of 225 cells marked")
}

test "with Zoom off a finger still drags to mark, and so does a mouse with it on" {
  board = open_hat_on_phone().1
  board.tab.finger_down(board.target, board.pixel(0.5), board.pixel(0.5))
  board.tab.finger_move(board.target, board.pixel(2.5), board.pixel(0.5))
  board.tab.finger_up()
  touch(board, 4.5, 0.5)
  board.tab.tap("Zoom")
  board.drag([(0.5, 1.5), (1.5, 1.5)])
  expect board.read().starts_with("###?#?????????? ##???")
}

test "a phone has the Zoom switch either way up, and a large window only while it's on" {
  tab = open_on_phone(hat(), size: (844, 390)).tab
  tab.tap("Zoom")
  tab.resize(1280, 800)
  tab.click("Zoom")
  expect not tab.is_visible("Zoom")
}
