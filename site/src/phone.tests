// What can be seen and reached on a phone. player/in_view.tests has its hints and its cursor.
import test_tabs { css, wait }
import ./page_helpers { is_above, is_left_of, maker_layout, player_layout, store_marks }
import ./phone_helpers { Phone, holds_across, open_phone, open_wordy_cake }
import ./rules/helpers { right_marks_but }

with test_tabs

test "neither screen is wider than a narrow phone, and the last buttons are whole" {
  phone = open_phone(each((320, 568), (360, 640), (375, 553)))
  tab = phone.tab
  expect not tab.overflows_horizontally(css("html"))
  expect holds_across(phone.window(), tab.bounding_box("Redo"))
  tab.tap("Play it")
  expect not tab.overflows_horizontally(css("html"))
  for control in ["Undo", "Start over"] {
    expect holds_across(phone.window(), tab.bounding_box(control))
  }
}

test "the nest's first caption appears in view on a narrow phone, and doesn't move the board" {
  set_time_limit(120s)
  phone = open_phone((360, 560))
  tab = phone.tab
  tab.tap("Nest")
  wait(1s)
  tab.tap("Play it")
  (board, drawing) = phone.player()
  store_marks(board, right_marks_but(drawing, cell => cell == 106 or drawing.stages[cell] == 2))
  place = tab.bounding_box(board.target)
  tab.finger_down(board.target, board.pixel(1.5), board.pixel(7.5))
  tab.finger_up()
  expect tab.texts(css(".earned-captions p")) == ["Someone new is on the way."]
  expect phone.shows(css(".earned-captions")) and tab.bounding_box(board.target) == place

  // A real phone also lengthens a page that's too wide, which puts a caption below its screen.
  expect not tab.overflows_horizontally(css("html"))
}

// Each control is within the window's width, clear of the others, and large enough for its words.
fn Phone.expect_fit(self, within: Str = "main") {
  expect not @tab.overflows_horizontally(css("html, .panel, .toolbar, .segmented, button, dialog"))
  controls = @tab.bounding_boxes(css("{within} :is(a, button, input, select, textarea)"))
  for at, control in controls {
    expect holds_across(@window(), control)
    expect not controls[..at].any(other => other.overlaps(control))
  }
}

test "on every phone, all of the maker's controls are whole" {
  set_time_limit(4m)
  phone = open_wordy_cake()
  phone.tab.tap("Three quarters")
  phone.on_every_size(it => it.expect_fit())
  for control in ["Print a sheet", "Add a page with the answer"] { phone.tab.tap(control) }
  phone.on_every_size(it => it.expect_fit(within: "dialog"))
}

test "on every phone, all of the player's controls are whole, up to the finished picture" {
  set_time_limit(4m)
  phone = open_wordy_cake()
  tab = phone.tab
  tab.tap("Play it")
  (board, drawing) = phone.player()
  store_marks(board, right_marks_but(drawing, cell => drawing.stages[cell] == 3))
  phone.on_every_size(it => it.expect_fit())
  tab.press_in("Zoom", "space")
  phone.on_every_size(it => it.expect_fit())
  tab.tap("Start over")
  phone.on_every_size(it => it.expect_fit(within: "dialog"))
  tab.tap("Keep them")
  store_marks(board, right_marks_but(drawing, _ => false))
  expect tab.is_visible("Solve it again")
  phone.on_every_size(it => it.expect_fit())
}

test "on every phone, the longest captions appear wholly in view, and don't move the board" {
  set_time_limit(4m)
  phone = open_wordy_cake()
  tab = phone.tab
  tab.tap("Play it")
  (board, drawing) = phone.player()
  store_marks(board, right_marks_but(drawing, cell => cell == 0 or drawing.stages[cell] == 3))
  tab.focus(board.target)
  phone.on_every_size(it => {
    // The window ends under the grid's first row, under its last, or well past it.
    for row in [1.0, 13.0, 21.0] {
      bottom = tab.bounding_box(board.target).y + board.pixel(row)
      tab.scroll_by(css("main"), 0.0, bottom - F64(it.height))
      place = tab.bounding_box(board.target)
      tab.press("shift+space")
      expect tab.count(css(".earned-captions p")) == 2 and it.shows(css(".earned-captions"))
      expect tab.bounding_box(board.target) == place
      tab.press("shift+space")
    }
  })
}

// Each is no taller than the window, and at least three quarters as tall if the phone is sideways.
fn Phone.expect_boards_fit(self, boards: Str = "canvas") {
  for board in @tab.bounding_boxes(css(boards)) {
    expect board.height <= F64(@height) and holds_across(@window(), board)
    expect @width <= @height or board.height >= 0.75 * F64(@height)
  }
}

// The finger lands 14 pixels to the right, since the browser gives the board any touch within 10.
fn Phone.expect_swipe_beside_to_scroll(self, board: Str) {
  @tab.scroll_by(css("main"), 0.0, @tab.bounding_box(board).y - 150.0)
  (place, main) = (@tab.bounding_box(board), @tab.bounding_box(css("main")))
  (x, y) = (place.x + place.width + 14.0 - main.x, place.y + 100.0 - main.y)
  @tab.finger_down(css("main"), x, y)
  @tab.finger_move(css("main"), x, y - 100.0)
  @tab.finger_up()
  expect @tab.bounding_box(board).y <= place.y - 50.0
}

test "on a small phone held sideways the boards fit, and a swipe beside one marks nothing" {
  set_time_limit(120s)
  phone = open_phone(each((568, 320), (667, 375), (740, 360)))
  expect phone.tab.count(css("canvas")) == 2
  phone.expect_boards_fit()
  phone.tab.tap("Play it")
  phone.expect_boards_fit()
  phone.expect_swipe_beside_to_scroll(css("canvas"))
  expect phone.tab.is_visible("0 of 169 cells marked")
}

test "on a small phone held sideways, the maker's time-lapse is below the drawing" {
  layout = maker_layout(open_phone(each((667, 375), (600, 480))).tab)
  expect is_above(layout.drawing, layout.time_lapse)
}

test "a sideways phone with room for them has the title and the instructions beside the board" {
  tab = open_phone((667, 375)).tab
  tab.tap("Play it")
  layout = player_layout(tab)
  expect layout.board.height == 311.0
  expect is_left_of(layout.board, layout.title) and is_left_of(layout.board, layout.instructions)
}

test "a squarer phone has the title above the board, and the instructions below it" {
  tab = open_phone((600, 480)).tab
  tab.tap("Play it")
  layout = player_layout(tab)
  expect layout.board.height == 416.0
  expect is_above(layout.title, layout.board) and is_above(layout.board, layout.instructions)
}

test "on every phone, each of the maker's boards fits, and a swipe beside it scrolls the page" {
  set_time_limit(4m)
  phone = open_wordy_cake()
  tab = phone.tab
  link = tab.value("Link")
  phone.on_every_size(it => {
    it.expect_boards_fit()
    it.expect_swipe_beside_to_scroll(css(".touchable"))
  })

  expect tab.value("Link") == link
  for control in ["Print a sheet", "Add a page with the answer"] { tab.tap(control) }
  phone.on_every_size(it => it.expect_boards_fit(boards: "dialog canvas"))
}

test "on every phone, the player's board and picture fit, and a swipe beside the board scrolls" {
  set_time_limit(4m)
  phone = open_phone((412, 780))
  tab = phone.tab
  tab.tap("Play it")
  phone.on_every_size(it => {
    it.expect_boards_fit()
    it.expect_swipe_beside_to_scroll(css("canvas"))
  })

  expect tab.is_visible("0 of 169 cells marked")
  (board, drawing) = phone.player()
  store_marks(board, right_marks_but(drawing, _ => false))
  expect tab.is_visible("Solve it again")
  phone.on_every_size(it => it.expect_boards_fit())
}
