// A head start, from the maker's choice to what its player sees. rules/head_start.tests has the
// rule for how many rounds it gives.
import test_tabs { BrowserTab, css, wait }
import ./page_helpers {
  BoardOnPage, board_for, code_in, editor_in, gift_in, head_start_chosen, head_start_told,
  is_asking, loop_on_cake, open_as_friend, open_player, open_still,
}
import ./rules/clue { Clue }
import ./rules/drawing { Drawing }
import ./rules/gift { Gift }
import ./rules/head_start { HeadStart }
import ./rules/helpers { cake, drawn, small_gift, wordless }
import ./rules/mark
import ./rules/puzzle { Puzzle }

with test_tabs

// The maker is told of so many cells, and the link opens with as many.
fn expect_head_start(tab: BrowserTab, choice: Str, marked: Int, cells: Int) {
  tab.click(choice)
  wait(1s)
  expect head_start_told(tab) == "The player starts with {marked} of {cells} cells marked."
  tab.visit("/#play={code_in(tab.value("Link"))}")
  expect tab.is_visible("{marked} of {cells} cells marked")
  tab.back()
  wait(1s)
}

// The rows of the board that the link opens with, which has no caption.
fn rows_sent(tab: BrowserTab) -> List<Text> {
  link = tab.value("Link")
  friend = open_as_friend(link)
  expect friend.count(css(".earned-captions p")) == 0
  board_for(friend, "The puzzle", gift_in(link).puzzle).read().words().list().map(row => Text(row))
}

fn open_begun(puzzle: Puzzle, head_start: HeadStart) -> BoardOnPage {
  open_player(Gift { ..wordless(puzzle), head_start })
}

// What the maker chooses, and is told

test "Half opens the cake's link with the time-lapse's first round, and keeps its clues" {
  set_time_limit(120s)
  (tab, puzzle) = (open_still("/"), cake())
  expect head_start_chosen(tab) == ["None"] and head_start_told(tab) == ""
  tab.type("Round", "1")
  tab.click("Half")
  expect head_start_told(tab) == "The player starts with 52 of 169 cells marked."
  expect gift_in(tab.value("Link")).puzzle == puzzle and tab.value("Round") == "1"
  first_round = board_for(tab, "The time-lapse", puzzle).read()
  friend = open_as_friend(tab.value("Link"))
  shown = board_for(friend, "The puzzle", puzzle).read()
  rows = shown.words().list()
  expect shown == first_round and friend.is_visible("52 of 169 cells marked")
  expect rows[12] == "#############" and rows[1] == "............." and rows[0][3] == '?'
  expect friend.is_disabled("Undo")
}

test "at each level, the link opens with as many marks as the maker is told" {
  set_time_limit(120s)
  (level, half, most) = each(("Gentle", 55, 125), ("Steady", 52, 125), ("Tricky", 61, 126))
  tab = open_still("/")
  tab.click(level)
  expect_head_start(tab, "Half", half, 169)
  expect_head_start(tab, "Three quarters", most, 169)
}

test "the head start outlasts a reload and a new drawing, and no old count is told meanwhile" {
  set_time_limit(120s)
  tab = open_still("/")
  tab.click("Half")
  tab.reload()
  wait(1s)
  place = tab.bounding_box("Try other clues")
  tab.click("Top hat")
  expect head_start_told(tab) == "" and tab.bounding_box("Try other clues") == place
  wait(1s)
  expect head_start_chosen(tab) == ["Half"]
  expect head_start_told(tab) == "The player starts with 101 of 225 cells marked."
  expect_head_start(tab, "Three quarters", 166, 225)
  tab.click("Blank page")
  wait(1s)
  expect head_start_chosen(tab) == ["Three quarters"] and head_start_told(tab) == ""
}

// Where it stops

test "a head start keeps to its share on the largest grid, with a round for every cell" {
  set_time_limit(120s)
  drawing = Drawing { ..Drawing.blank(15), shaded: List.filled(225, true) }
  path = List.filled_by(225, at => if at / 15 % 2 == 0 { at } else { at + 14 - 2 * (at % 15) })
  stitches = List.filled_by(224, at => Clue.link(path[at], path[at + 1]))
  puzzle = Puzzle.checked(drawing, stitches + [Clue.dot(0, true)]) else panic("it can be solved")
  (head_start, marked) = each((HeadStart.half, 112), (HeadStart.three_quarters, 168))
  expect puzzle.trace.round_count == 225
  expect open_begun(puzzle, head_start).tab.is_visible("{marked} of 225 cells marked")
}

test "a head start marks nothing if the first round is too much, whatever None's link has saved" {
  set_time_limit(120s)
  tab = open_still("/")
  tab.type("Grid size", "9")
  for control in ["Blank page", "Neighborhood counts", "Same-color links"] { tab.click(control) }
  for row in 0..9 {
    editor_in(tab, 9).drag([(0.5, F64(row) + 0.5), (8.5, F64(row) + 0.5)])
  }

  wait(1s)
  expect tab.is_visible("Round 1 of 1") and tab.is_visible("Outside 81/81")
  tab.click("Play it")
  tab.press_in(css(".touchable"), "space")
  tab.back()
  for choice in ["Half", "Three quarters"] { expect_head_start(tab, choice, 0, 81) }
}

test "a head start doesn't open a sparse drawing's link on the finished picture" {
  set_time_limit(120s)
  tab = open_still("/")
  tab.click("Blank page")
  editor_in(tab, 13).drag([(0.5, 0.5), (12.5, 0.5)])
  for control in ["Neighborhood counts", "Run lengths"] { tab.click(control) }
  wait(1s)
  puzzle = gift_in(tab.value("Link")).puzzle
  frames = List.filled_by(puzzle.trace.round_count + 1, round => puzzle.trace.marks_after(round))
  solved = frames.find_where(marks => marks[..13].all(mark => mark == :shaded))
    else panic("the last frame has it all")
  counts = frames.map(marks => marks.count(mark => mark != :unknown))
  expect counts[solved] <= 126
  expect_head_start(tab, "Three quarters", counts[solved - 1], 169)
}

test "Three quarters stops short of the letter's heart, at each level" {
  set_time_limit(120s)
  tab = open_still("/")
  for control in ["Letter", each("Gentle", "Steady", "Tricky")] { tab.click(control) }
  expect_head_start(tab, "Three quarters", 85, 121)
  rows = rows_sent(tab)
  for (row, column) in [(3, 6), (3, 7), (4, 6), (4, 7), (5, 6)] {
    expect rows[row - 1][column - 1] == '?'
  }
}

test "Half of the letter stops at its share, before any round reaches the heart" {
  set_time_limit(120s)
  tab = open_still("/")
  tab.click("Letter")
  expect_head_start(tab, "Half", 59, 121)
}

test "Three quarters stops short of the nest's birds" {
  set_time_limit(120s)
  tab = open_still("/")
  tab.click("Nest")
  expect_head_start(tab, "Three quarters", 165, 225)
}

test "a head start leaves a large surprise unmarked, and earns no caption" {
  set_time_limit(120s)
  tab = open_still("/")
  loop_on_cake(tab, 1, 1, 13, first_row: 5, last_row: 13)
  for choice in ["Half", "Three quarters"] { expect_head_start(tab, choice, 52, 169) }
  expect tab.has_text(css("#report"), "comes last. 0 of 117 circled cells exposed early.")
  expect rows_sent(tab)[4..] == List.filled(9, "?".repeat(13))
  loop_on_cake(tab, 1, 1, 13, first_row: 1, last_row: 4)
  loop_on_cake(tab, 2, 3, 11, first_row: 6, last_row: 12)
  tab.type("Caption for surprise 1", "Make a wish.")
  for choice in ["Half", "Three quarters"] {
    expect_head_start(tab, choice, 54, 169)
    expect rows_sent(tab)[..4] == List.filled(4, "?".repeat(13))
  }
}

test "a head start stops before an exposed cell, even if that leaves nothing marked" {
  set_time_limit(120s)
  tab = open_still("/")
  tab.click("Same-color links")
  expect_head_start(tab, "Three quarters", 96, 169)
  expect tab.texts(css("#report strong")) == ["10 of 35 circled cells exposed early."]
  tab.click("Neighborhood counts")
  for choice in ["Half", "Three quarters"] { expect_head_start(tab, choice, 0, 169) }
}

test "a head start marks nothing if every cell is circled, and has its share if none is" {
  set_time_limit(120s)
  tab = open_still("/")
  loop_on_cake(tab, 1, 1, 13, first_row: 1, last_row: 13)
  for choice in ["Half", "Three quarters"] { expect_head_start(tab, choice, 0, 169) }
  loop_on_cake(tab, 1, 1, 1, first_row: 1, last_row: 1)
  editor_in(tab, 13).tap(0)
  expect tab.is_visible("0 circled")
  expect_head_start(tab, "Half", 81, 169)
  expect_head_start(tab, "Three quarters", 126, 169)
}

// What its player can do

test "Start over and Solve it again go back to the head start" {
  set_time_limit(120s)
  puzzle = cake()
  board = open_begun(puzzle, :half)
  (tab, begun) = (board.tab, board.read())
  expect begun.replace(" ", "") == mark.text_of(puzzle.trace.marks_after(1))
  tab.click("Start over")
  expect not is_asking(board) and tab.is_disabled("Undo")
  for cell in [3, 6, 12 * 13] { board.tap(cell) }
  changed = board.read()
  expect tab.is_visible("53 of 169 cells marked")
  tab.reload()
  expect tab.is_visible("53 of 169 cells marked")
  tab.click("Start over")
  expect is_asking(board)
  tab.click("Clear them")
  expect board.read() == begun and tab.is_visible("52 of 169 cells marked")
  tab.click("Undo")
  expect board.read() == changed and tab.is_visible("53 of 169 cells marked")
  for cell, shown in mark.marks_from(changed.replace(" ", "")) {
    if puzzle.drawing.shaded[cell] and shown != :shaded { board.tap(cell) }
  }

  tab.click("Solve it again")
  expect board.read() == begun and tab.is_visible("52 of 169 cells marked")
}

test "a head start can't be undone, but once it's cleared it stays cleared until Start over" {
  board = open_begun(small_gift().puzzle, :half)
  board.tab.press_in(board.target, "ctrl+z")
  expect board.read() == "??? ... ???"
  board.tab.click("Blank")
  board.drag([(0.5, 1.5), (2.5, 1.5)])
  board.tab.reload()
  expect board.read() == "??? ??? ???"
  board.tab.click("Start over")
  board.tab.click("Clear them")
  expect board.read() == "??? ... ???"
}

test "Start over asks nothing once the marks are the head start's again" {
  board = open_begun(small_gift().puzzle, :half)
  for _ in 0..2 { board.tap(0) }
  board.tab.click("Start over")
  expect not is_asking(board) and board.read() == "??? ... ???"
}

test "the first hint goes on from the head start" {
  set_time_limit(120s)
  puzzle = cake()
  board = open_begun(puzzle, :three_quarters)
  expect board.read().replace(" ", "") == mark.text_of(puzzle.trace.marks_after(6))
  board.tab.click("Hint")
  framed = board.framed()
  expect framed.size > 0 and framed.all(cell => puzzle.trace.found_in[cell] == 7)
}

test "a head start earns no caption, but its marks count toward one" {
  drawing = drawn("#@ BB")
  puzzle = Puzzle.checked(drawing, [:dot(0, true), :link(0, 1), :link(1, 3), :link(2, 3)])
    else panic("it can be solved")
  gift = Gift { ..small_gift(), puzzle, captions: ["One", "Two", ""], head_start: :half }
  board = open_player(gift)
  expect board.read() == "#? ??" and board.tab.texts(css(".earned-captions p")) == []
  board.tap(1)
  expect board.tab.texts(css(".earned-captions p")) == ["One"]
}
