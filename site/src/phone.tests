// What can be seen and reached on a phone.
import test_tabs { css, wait }
import ./page_helpers {
  BoardOnPage, code_in, gift_in, is_above, is_left_of, loop_on_cake, maker_layout, open_still,
  player_layout, store_marks,
}
import ./phone_helpers { Phone, holds_across, open_on_phone, open_phone, open_wordy_cake }
import ./rules/composer
import ./rules/drawing
import ./rules/gift
import ./rules/helpers { fullest, hat, right_marks_but }
import ./rules/hint { next_hint }
import ./rules/mark { Mark }
import ./rules/puzzle
import ./rules/recipe { Recipe }
import ./rules/samples

with test_tabs

test "neither screen is wider than a narrow phone, and the last buttons are whole" {
  phone = open_phone(each((320, 568), (360, 640), (375, 553)))
  tab = phone.tab
  expect not tab.overflows_horizontally(css("html"))
  expect holds_across(phone.window(), tab.bounding_box("Redo"))
  tab.tap("Play it")
  expect not tab.overflows_horizontally(css("html"))
  for control in ["Undo", "Start over"] {
    expect holds_across(phone.window(), tab.bounding_box(control))
  }
}

test "the nest's first caption appears in view on a narrow phone, and doesn't move the board" {
  set_time_limit(120s)
  phone = open_phone((360, 560))
  tab = phone.tab
  tab.tap("Nest")
  wait(1s)
  tab.tap("Play it")
  (board, drawing) = phone.player()
  store_marks(board, right_marks_but(drawing, cell => cell == 106 or drawing.stages[cell] == 2))
  place = tab.bounding_box(board.target)
  tab.finger_down(board.target, board.pixel(1.5), board.pixel(7.5))
  tab.finger_up()
  expect tab.texts(css(".earned-captions p")) == ["Someone new is on the way."]
  expect phone.shows(css(".earned-captions")) and tab.bounding_box(board.target) == place

  // A real phone also lengthens a page that's too wide, which puts a caption below its screen.
  expect not tab.overflows_horizontally(css("html"))
}

// These are too large to count as phones, but a hint has to be seen on them too.
const tablets: List<(Int, Int)> = [(769, 513), (1024, 600), (820, 1100)]

// Each control is within the window's width, clear of the others, and large enough for its words.
fn Phone.expect_fit(self, within: Str = "main") {
  expect not @tab.overflows_horizontally(css("html, .panel, .toolbar, .segmented, button, dialog"))
  controls = @tab.bounding_boxes(css("{within} :is(a, button, input, select, textarea)"))
  for at, control in controls {
    expect holds_across(@window(), control)
    expect not controls[..at].any(other => other.overlaps(control))
  }
}

test "on every phone, all of the maker's controls are whole" {
  set_time_limit(4m)
  phone = open_wordy_cake()
  phone.tab.tap("Three quarters")
  phone.on_every_size(it => it.expect_fit())
  for control in ["Print a sheet", "Add a page with the answer"] { phone.tab.tap(control) }
  phone.on_every_size(it => it.expect_fit(within: "dialog"))
}

test "on every phone, all of the player's controls are whole, up to the finished picture" {
  set_time_limit(4m)
  phone = open_wordy_cake()
  tab = phone.tab
  tab.tap("Play it")
  (board, drawing) = phone.player()
  store_marks(board, right_marks_but(drawing, cell => drawing.stages[cell] == 3))
  phone.on_every_size(it => it.expect_fit())
  tab.press_in("Zoom", "space")
  phone.on_every_size(it => it.expect_fit())
  tab.tap("Start over")
  phone.on_every_size(it => it.expect_fit(within: "dialog"))
  tab.tap("Keep them")
  store_marks(board, right_marks_but(drawing, _ => false))
  expect tab.is_visible("Solve it again")
  phone.on_every_size(it => it.expect_fit())
}

test "on every phone, the longest captions appear wholly in view, and don't move the board" {
  set_time_limit(4m)
  phone = open_wordy_cake()
  tab = phone.tab
  tab.tap("Play it")
  (board, drawing) = phone.player()
  store_marks(board, right_marks_but(drawing, cell => cell == 0 or drawing.stages[cell] == 3))
  tab.focus(board.target)
  phone.on_every_size(it => {
    // The window ends under the grid's first row, under its last, or well past it.
    for row in [1.0, 13.0, 21.0] {
      bottom = tab.bounding_box(board.target).y + board.pixel(row)
      tab.scroll_by(css("main"), 0.0, bottom - F64(it.height))
      place = tab.bounding_box(board.target)
      tab.press("shift+space")
      expect tab.count(css(".earned-captions p")) == 2 and it.shows(css(".earned-captions"))
      expect tab.bounding_box(board.target) == place
      tab.press("shift+space")
    }
  })
}

// Each is no taller than the window, and at least three quarters as tall if the phone is sideways.
fn Phone.expect_boards_fit(self, boards: Str = "canvas") {
  for board in @tab.bounding_boxes(css(boards)) {
    expect board.height <= F64(@height) and holds_across(@window(), board)
    expect @width <= @height or board.height >= 0.75 * F64(@height)
  }
}

// The finger lands 14 pixels to the right, since the browser gives the board any touch within 10.
fn Phone.expect_swipe_beside_to_scroll(self, board: Str) {
  @tab.scroll_by(css("main"), 0.0, @tab.bounding_box(board).y - 150.0)
  (place, main) = (@tab.bounding_box(board), @tab.bounding_box(css("main")))
  (x, y) = (place.x + place.width + 14.0 - main.x, place.y + 100.0 - main.y)
  @tab.finger_down(css("main"), x, y)
  @tab.finger_move(css("main"), x, y - 100.0)
  @tab.finger_up()
  expect @tab.bounding_box(board).y <= place.y - 50.0
}

test "on a small phone held sideways the boards fit, and a swipe beside one marks nothing" {
  set_time_limit(120s)
  phone = open_phone(each((568, 320), (667, 375), (740, 360)))
  expect phone.tab.count(css("canvas")) == 2
  phone.expect_boards_fit()
  phone.tab.tap("Play it")
  phone.expect_boards_fit()
  phone.expect_swipe_beside_to_scroll(css("canvas"))
  expect phone.tab.is_visible("0 of 169 cells marked")
}

test "on a small phone held sideways, the maker's time-lapse is below the drawing" {
  layout = maker_layout(open_phone(each((667, 375), (600, 480))).tab)
  expect is_above(layout.drawing, layout.time_lapse)
}

test "a sideways phone with room for them has the title and the instructions beside the board" {
  tab = open_phone((667, 375)).tab
  tab.tap("Play it")
  layout = player_layout(tab)
  expect layout.board.height == 311.0
  expect is_left_of(layout.board, layout.title) and is_left_of(layout.board, layout.instructions)
}

test "a squarer phone has the title above the board, and the instructions below it" {
  tab = open_phone((600, 480)).tab
  tab.tap("Play it")
  layout = player_layout(tab)
  expect layout.board.height == 416.0
  expect is_above(layout.title, layout.board) and is_above(layout.board, layout.instructions)
}

test "on every phone, each of the maker's boards fits, and a swipe beside it scrolls the page" {
  set_time_limit(4m)
  phone = open_wordy_cake()
  tab = phone.tab
  link = tab.value("Link")
  phone.on_every_size(it => {
    it.expect_boards_fit()
    it.expect_swipe_beside_to_scroll(css(".touchable"))
  })

  expect tab.value("Link") == link
  for control in ["Print a sheet", "Add a page with the answer"] { tab.tap(control) }
  phone.on_every_size(it => it.expect_boards_fit(boards: "dialog canvas"))
}

test "on every phone, the player's board and picture fit, and a swipe beside the board scrolls" {
  set_time_limit(4m)
  phone = open_phone((412, 780))
  tab = phone.tab
  tab.tap("Play it")
  phone.on_every_size(it => {
    it.expect_boards_fit()
    it.expect_swipe_beside_to_scroll(css("canvas"))
  })

  expect tab.is_visible("0 of 169 cells marked")
  (board, drawing) = phone.player()
  store_marks(board, right_marks_but(drawing, _ => false))
  expect tab.is_visible("Solve it again")
  phone.on_every_size(it => it.expect_boards_fit())
}

fn Phone.expect_hint_in_view(self, board: BoardOnPage, framed: [Int]) {
  hint = @tab.bounding_box(css(".hint"))
  expect @shows(css(".hint")) and @shows_any(board, framed)
  expect @tab.count(css(".earned-captions p")) == 0
    or not @tab.bounding_box(css(".earned-captions")).overlaps(hint)
}

test "on a small phone held sideways, each of the cake's first four hints can be seen" {
  set_time_limit(120s)
  phone = open_phone(each((568, 320), (667, 375), (740, 360)))
  phone.tab.tap("Play it")
  board = phone.player().0
  for _ in 0..4 {
    phone.tab.tap("Hint")
    phone.expect_hint_in_view(board, board.framed())
    phone.tab.tap("Mark it for me")
  }
}

test "on a short phone, two long captions don't hide a hint, and come back after it" {
  set_time_limit(120s)
  maker = open_still("/")
  loop_on_cake(maker, 1, 1, 13, first_row: 1, last_row: 4)
  loop_on_cake(maker, 2, 4, 6)
  loop_on_cake(maker, 3, 8, 10)
  captions: List<Text> = [
    "ONLY THREE CANDLES? WE RAN OUT OF ROOM FOR ALL THE OTHERS.",
    "YOU DON'T LOOK A DAY OVER FOUR, WHATEVER YOUR KNEES MAY SAY",
  ]

  for at, caption in captions { maker.type("Caption for surprise {at + 1}", caption) }
  wait(1s)
  phone = open_phone(each((360, 560), (375, 553)), "/#play={code_in(maker.value("Link"))}")
  tab = phone.tab
  (board, drawing) = phone.player()
  store_marks(board, right_marks_but(drawing, cell => drawing.stages[cell] == 3))
  expect tab.is_visible("154 of 169 cells marked")
  for is_zoomed in [false, true] {
    if is_zoomed { tab.press_in("Zoom", "space") }
    tab.scroll_by(css("main"), 0.0, -2000.0)
    tab.tap("Hint")
    phone.expect_hint_in_view(board, board.framed())
    tab.tap("Mark it for me")
    expect tab.texts(css(".earned-captions p")) == captions and phone.shows(css(".earned-captions"))
  }
}

// Hint is pressed with the page at its top and at its end, with Zoom off and then on.
fn Phone.expect_hint_on_every_size(self, board: BoardOnPage, marks: [Mark]) {
  store_marks(board, marks)
  framed = next_hint(gift_in(@tab.address()).puzzle, marks)?.cells() else []
  for is_zoomed in [false, true] {
    if is_zoomed { @tab.press_in("Zoom", "space") }
    @on_every_size(it => {
      for scroll in [-3000.0, 3000.0] {
        @tab.scroll_by(css("main"), 0.0, scroll)
        @tab.fire_event("Hint", "click")
        it.expect_hint_in_view(board, framed)
      }
    }, also: tablets)
  }
}

test "on every phone a hint can be seen, under the longest title and captions" {
  set_time_limit(4m)
  phone = open_wordy_cake()
  phone.tab.tap("Play it")
  (board, drawing) = phone.player()
  marks = right_marks_but(drawing, cell => drawing.stages[cell] == 3)
  phone.expect_hint_on_every_size(board, marks)
  expect phone.tab.count(css(".earned-captions p")) == 2
}

test "on every phone, the hint with the longest words can be seen" {
  set_time_limit(4m)
  puzzle = hat(Recipe { level: :tricky })
  compared = puzzle.trace.moves.first_where(move => move.clues.size == 2) else panic("it's tricky")
  phone = open_on_phone(puzzle)
  phone.expect_hint_on_every_size(phone.player().0, puzzle.trace.marks_after(compared.round - 1))
  expect phone.tab.has_text(css(".hint"), "Compare the")
}

test "on every phone, a hint in a corner of the board with the most run lengths can be seen" {
  set_time_limit(4m)
  (puzzle, corner) = (fullest(), each(0, 224))
  var marks = List.filled(225, Mark.unknown)
  marks[corner] = Mark.of(not puzzle.drawing.shaded[corner])
  phone = open_on_phone(puzzle)
  phone.expect_hint_on_every_size(phone.player().0, marks)
}

test "with Zoom on, neither the captions nor a hint hide the keyboard's cursor" {
  set_time_limit(4m)
  phone = open_wordy_cake()
  tab = phone.tab
  tab.tap("Play it")
  (board, drawing) = phone.player()
  store_marks(board, right_marks_but(drawing, cell => drawing.stages[cell] == 3))
  tab.tap("Zoom")
  if each(false, true) { tab.tap("Hint") }
  expect tab.count(css(".earned-captions p")) == 2
  tab.resize(360, 480)
  tab.focus(board.target)
  tab.scroll_by(css("main"), 0.0, -3000.0)
  for row in 1..13 {
    tab.press("down")
    expect Phone { tab, width: 360, height: 480 }.shows_any(board, [13 * row])
  }
}
