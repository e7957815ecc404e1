import test_tabs { css, wait }
import ../page_helpers {
  BoardOnPage, board_for, code_in, gift_in, loop_on_cake, open_captioned_cake, open_still,
  store_marks,
}
import ../phone_helpers {
  Phone, open_hat_on_phone, open_on_phone, open_phone, open_wordy_cake, swipe, touch,
}
import ../rules/helpers { fullest, hat, right_marks_but }
import ../rules/hint { next_hint }
import ../rules/mark { Mark }
import ../rules/recipe { Recipe }

with test_tabs

test "with Zoom on, the cursor stays in view, and brings the run lengths back with it" {
  set_time_limit(120s)
  (phone, board) = open_hat_on_phone()
  board.tab.tap("Zoom")
  start = board.tab.bounding_box(board.target)
  board.tab.focus(board.target)
  var cell = 0
  for (key, step) in [("right", 1), ("down", 15), ("left", -1), ("up", -15)] {
    for _ in 0..14 {
      board.tab.press(key)
      cell += step
      expect phone.shows_any(board, [cell])
    }
  }

  expect board.tab.bounding_box(board.target) == start
}

test "with Zoom on, neither the captions nor a hint hide the keyboard's cursor" {
  set_time_limit(4m)
  phone = open_wordy_cake()
  tab = phone.tab
  tab.tap("Play it")
  (board, drawing) = phone.player()
  store_marks(board, right_marks_but(drawing, cell => drawing.stages[cell] == 3))
  tab.tap("Zoom")
  if each(false, true) { tab.tap("Hint") }
  expect tab.count(css(".earned-captions p")) == 2
  tab.resize(360, 480)
  tab.focus(board.target)
  tab.scroll_by(css("main"), 0.0, -3000.0)
  for row in 1..13 {
    tab.press("down")
    expect Phone { tab, width: 360, height: 480 }.shows_any(board, [13 * row])
  }
}

test "in a narrow window, Tab doesn't leave the focus behind a caption" {
  set_time_limit(120s)
  tab = open_captioned_cake()
  tab.click("Play it")
  puzzle = gift_in(tab.address()).puzzle
  board = board_for(tab, "The puzzle", puzzle)
  store_marks(board, right_marks_but(puzzle.drawing, cell => puzzle.drawing.stages[cell] == 2))
  tab.resize(390, 480)
  tab.focus(board.target)

  // The switch comes next. This puts it inside the window, but behind the caption.
  tab.scroll_by(css("main"), 0.0, tab.bounding_box("Zoom").y - 440.0)
  expect tab.bounding_box("Zoom").overlaps(tab.bounding_box(css(".earned-captions")))
  tab.press("tab")
  expect tab.is_focused("Zoom")
  expect not tab.bounding_box("Zoom").overlaps(tab.bounding_box(css(".earned-captions")))
}

test "switching Zoom on shows the cell that was marked last" {
  (phone, board) = open_hat_on_phone()
  touch(board, 14.5, 14.5)
  phone.tab.tap("Zoom")
  expect phone.shows_any(board, [224]) and not phone.shows_any(board, [0])
}

test "with Zoom on, a hint brings a framed cell into view, each time that it's asked for" {
  set_time_limit(120s)
  (phone, board) = open_hat_on_phone()
  board.tab.tap("Zoom")
  var was_ever_hidden = false
  for (from, to) in [(300.0, 60.0), (60.0, 300.0), (300.0, 60.0)] {
    for _ in 0..2 { swipe(board, from, to) }
    hinted = next_hint(hat(), hat().trace.marks_after(0))?.cells() else []
    was_ever_hidden = was_ever_hidden or not phone.shows_any(board, hinted)
    board.tab.tap("Hint")
    expect phone.shows_any(board, board.framed())
  }

  expect was_ever_hidden
}

test "switching Zoom on while a hint is up brings a framed cell into view" {
  (phone, board) = open_hat_on_phone()
  touch(board, 14.5, 14.5)
  touch(board, 5.5, 0.5)
  for control in ["Hint", "Zoom"] { board.tab.tap(control) }
  expect board.framed() == [224] and phone.shows_any(board, [224])
}

fn Phone.expect_hint_in_view(self, board: BoardOnPage, framed: [Int]) {
  hint = @tab.bounding_box(css(".hint"))
  expect @shows(css(".hint")) and @shows_any(board, framed)
  expect @tab.count(css(".earned-captions p")) == 0
    or not @tab.bounding_box(css(".earned-captions")).overlaps(hint)
}

test "on a small phone held sideways, each of the cake's first four hints can be seen" {
  set_time_limit(120s)
  phone = open_phone(each((568, 320), (667, 375), (740, 360)))
  phone.tab.tap("Play it")
  board = phone.player().0
  for _ in 0..4 {
    phone.tab.tap("Hint")
    phone.expect_hint_in_view(board, board.framed())
    phone.tab.tap("Mark it for me")
  }
}

test "on a short phone, two long captions don't hide a hint, and come back after it" {
  set_time_limit(120s)
  maker = open_still("/")
  loop_on_cake(maker, 1, 1, 13, first_row: 1, last_row: 4)
  loop_on_cake(maker, 2, 4, 6)
  loop_on_cake(maker, 3, 8, 10)
  captions: List<Text> = [
    "ONLY THREE CANDLES? WE RAN OUT OF ROOM FOR ALL THE OTHERS.",
    "YOU DON'T LOOK A DAY OVER FOUR, WHATEVER YOUR KNEES MAY SAY",
  ]

  for at, caption in captions { maker.type("Caption for surprise {at + 1}", caption) }
  wait(1s)
  phone = open_phone(each((360, 560), (375, 553)), "/#play={code_in(maker.value("Link"))}")
  tab = phone.tab
  (board, drawing) = phone.player()
  store_marks(board, right_marks_but(drawing, cell => drawing.stages[cell] == 3))
  expect tab.is_visible("154 of 169 cells marked")
  for is_zoomed in [false, true] {
    if is_zoomed { tab.press_in("Zoom", "space") }
    tab.scroll_by(css("main"), 0.0, -2000.0)
    tab.tap("Hint")
    phone.expect_hint_in_view(board, board.framed())
    tab.tap("Mark it for me")
    expect tab.texts(css(".earned-captions p")) == captions and phone.shows(css(".earned-captions"))
  }
}

// These are too large to count as phones, but a hint has to be seen on them too.
const tablets: List<(Int, Int)> = [(769, 513), (1024, 600), (820, 1100)]

// Hint is pressed with the page at its top and at its end, with Zoom off and then on.
fn Phone.expect_hint_on_every_size(self, board: BoardOnPage, marks: [Mark]) {
  store_marks(board, marks)
  framed = next_hint(gift_in(@tab.address()).puzzle, marks)?.cells() else []
  for is_zoomed in [false, true] {
    if is_zoomed { @tab.press_in("Zoom", "space") }
    @on_every_size(it => {
      for scroll in [-3000.0, 3000.0] {
        @tab.scroll_by(css("main"), 0.0, scroll)
        @tab.fire_event("Hint", "click")
        it.expect_hint_in_view(board, framed)
      }
    }, also: tablets)
  }
}

test "on every phone a hint can be seen, under the longest title and captions" {
  set_time_limit(4m)
  phone = open_wordy_cake()
  phone.tab.tap("Play it")
  (board, drawing) = phone.player()
  marks = right_marks_but(drawing, cell => drawing.stages[cell] == 3)
  phone.expect_hint_on_every_size(board, marks)
  expect phone.tab.count(css(".earned-captions p")) == 2
}

test "on every phone, the hint with the longest words can be seen" {
  set_time_limit(4m)
  puzzle = hat(Recipe { level: :tricky })
  compared = puzzle.trace.moves.first_where(move => move.clues.size == 2) else panic("it's tricky")
  phone = open_on_phone(puzzle)
  phone.expect_hint_on_every_size(phone.player().0, puzzle.trace.marks_after(compared.round - 1))
  expect phone.tab.has_text(css(".hint"), "Compare the")
}

test "on every phone, a hint in a corner of the board with the most run lengths can be seen" {
  set_time_limit(4m)
  (puzzle, corner) = (fullest(), each(0, 224))
  var marks = List.filled(225, Mark.unknown)
  marks[corner] = Mark.of(not puzzle.drawing.shaded[corner])
  phone = open_on_phone(puzzle)
  phone.expect_hint_on_every_size(phone.player().0, marks)
}
