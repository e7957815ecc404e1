import test_tabs { css, wait }
import ../page_helpers {
  BoardOnPage, address_of, board_for, open_every_kind, open_player, open_small, open_still,
}
import ../rules/clue { Clue }
import ../rules/drawing { Drawing }
import ../rules/head_start { HeadStart }
import ../rules/helpers { cake, drawn, small_gift, wordless }
import ../rules/puzzle { Puzzle }

with test_tabs

test "a link opens an empty grid, which shows neither the circle nor the message" {
  board = open_small()
  expect board.read() == "??? ??? ???"
  expect board.tab.texts(css("h1")) == ["For <Maya>"] and board.tab.title() == "For <Maya>"
  expect not board.tab.screen().contains("Surprise!")
  expect board.color_at(2.0, 2.2) == board.color_at(2.0, 1.2)
  expect board.tab.count(css(".legend li")) == 3
}

test "cells are shaded, blanked and cleared, and each stroke can be undone" {
  board = open_small()
  board.tap(0)
  board.tab.click("Blank")
  board.drag([(0.5, 1.5), (2.5, 1.5)])
  board.tap(4)
  expect board.read() == "#?? .?. ???" and board.tab.is_visible("3 of 9 cells marked")
  board.tab.click("Start over")
  board.tab.click("Clear them")
  expect board.read() == "??? ??? ???"
  board.tab.click("Undo")
  board.tab.click("Undo")
  expect board.read() == "#?? ... ???"
}

test "a right click uses the other brush" {
  board = open_small()
  board.point_at(2.5, 0.5)
  board.tab.right_click(board.target)
  expect board.read() == "??. ??? ???"
}

fn is_red(board: BoardOnPage, x: F64, y: F64) -> Bool {
  color = board.color_at(x, y)
  (color.r, color.g, color.b) == (0xe0, 0x1e, 0x1e)
}

test "a clue turns red while the marks break it" {
  board = open_small()
  board.tap(1)
  expect not is_red(board, 2.7, 0.5)
  board.tap(2)
  expect is_red(board, 2.7, 0.5) and not is_red(board, 0.7, 0.5)
  board.tap(2)
  expect not is_red(board, 2.7, 0.5)
}

test "the right shading, and nothing less, reveals the picture and the message" {
  board = open_small()
  for cell in [0, 1, 6, 7, 8] { board.tap(cell) }
  expect not board.tab.is_visible("Surprise!")
  board.tap(6)
  expect board.tab.is_visible("Surprise!")
  picture = BoardOnPage { tab: board.tab, target: css(".photo canvas"), side: 3 }
  expect picture.read() == "##. ... .#@"
  board.tab.click("Solve it again")
  expect board.read() == "??? ??? ???" and not is_asking(board)
}

test "a link that was cut short says so, and leads to the maker's screen" {
  tab = open_still("/#play={small_gift().code()[..30]}")
  expect tab.texts(css("h1")) == ["This link is damaged"]
  tab.click("Make a puzzle of your own")
  expect tab.is_visible("Pen")
}

test "a hint frames its cells, stays until they're all marked, and doesn't come back by itself" {
  board = open_small()
  board.tab.click("Hint")
  expect board.tab.is_visible("Nothing in this line is shaded.") and board.framed() == [3, 4, 5]
  board.tab.click("Blank")
  board.tap(4)
  expect board.framed() == [3, 5]
  board.tab.click("Mark it for me")
  expect board.read() == "??? ... ???" and board.tab.count(css(".hint")) == 0
  board.tab.click("Undo")
  expect board.tab.count(css(".hint")) == 0
}

test "hints undo a mistake, and then lead all the way to the end" {
  board = open_small()
  board.tap(6)
  board.tab.click("Hint")
  expect board.tab.is_visible("The framed cell is wrong.") and board.framed() == [6]
  board.tab.click("Clear it")
  for _ in 0..6 {
    board.tab.click("Hint")
    board.tab.click("Mark it for me")
  }

  expect board.tab.is_visible("Surprise!")
}

test "marks outlast a reload, and belong to their own link" {
  board = open_small()
  board.tap(0)
  board.tab.reload()
  expect board.read() == "#?? ??? ???"
  board.tab.visit(address_of(Gift { ..small_gift(), title: "Another" }))
  expect board.read() == "??? ??? ???"
}

test "marks that an earlier version of the page saved are carried on, until they're cleared" {
  board = open_small()
  board.tab.store(:local, storage_key(small_gift()), `"#??...???"`)
  board.tab.reload()
  board.tap(1)
  expect board.read() == "##? ... ???"
  board.tab.click("Start over")
  board.tab.click("Clear them")
  board.tab.reload()
  expect board.read() == "??? ??? ???"
}

fn is_asking(board: BoardOnPage) -> Bool {
  board.tab.count(css("dialog"), showing: "Clear all your marks?") == 1
}

test "Start over asks nothing with no marks, and asks with one of either kind" {
  board = open_every_kind()
  board.tab.click("Start over")
  expect not is_asking(board) and board.tab.is_disabled("Undo")
  board.tab.click(each("Shade", "Blank"))
  board.tap(0)
  board.tab.click("Start over")
  expect is_asking(board)
}

test "Start over keeps the marks unless the player agrees" {
  board = open_every_kind()
  board.tap(0)
  board.tab.click("Start over")
  expect is_asking(board) and board.read() == "#?? ??? ???"
  match each("Keep them", "escape", "enter", "reload") {
    "Keep them" => board.tab.click("Keep them")
    "reload" => board.tab.reload()
    key => board.tab.press(key)
  }

  expect not is_asking(board) and board.read() == "#?? ??? ???"
}

test "once they agree nothing is marked, and Undo takes that back" {
  board = open_every_kind()
  board.tap(0)
  board.tab.click("Start over")
  board.tab.click("Clear them")
  expect not is_asking(board) and board.read() == "??? ??? ???"
  expect board.tab.is_focused("Start over")
  board.tab.click("Undo")
  expect board.read() == "#?? ??? ???"
}

test "Undo also brings back what another tab marked while the question was open" {
  (board, other) = (open_every_kind(), open_every_kind())
  board.tap(0)
  board.tab.click("Start over")
  wait(1s)
  other.tap(1)
  wait(1s)
  board.tab.click("Clear them")
  expect board.read() == "??? ??? ???"
  board.tab.click("Undo")
  expect board.read() == "##? ??? ???"
}

test "the question goes when another link is opened, and clears neither puzzle" {
  board = open_every_kind()
  board.tap(0)
  board.tab.visit(address_of(small_gift()))
  board_for(board.tab, "The puzzle", small_gift().puzzle).tap(1)
  board.tab.click("Start over")
  board.tab.back()
  wait(1s)
  expect not is_asking(board) and board.read() == "#?? ??? ???"
  board.tab.forward()
  expect board.tab.is_visible("1 of 9 cells marked")
}

fn open_begun(puzzle: Puzzle, head_start: HeadStart) -> BoardOnPage {
  open_player(Gift { ..wordless(puzzle), head_start })
}

test "Start over and Solve it again go back to the head start" {
  set_time_limit(120s)
  puzzle = cake()
  board = open_begun(puzzle, :half)
  (tab, begun) = (board.tab, board.read())
  expect begun.replace(" ", "") == mark.text_of(puzzle.trace.marks_after(1))
  tab.click("Start over")
  expect not is_asking(board) and tab.is_disabled("Undo")
  for cell in [3, 6, 12 * 13] { board.tap(cell) }
  changed = board.read()
  expect tab.is_visible("53 of 169 cells marked")
  tab.reload()
  expect tab.is_visible("53 of 169 cells marked")
  tab.click("Start over")
  expect is_asking(board)
  tab.click("Clear them")
  expect board.read() == begun and tab.is_visible("52 of 169 cells marked")
  tab.click("Undo")
  expect board.read() == changed and tab.is_visible("53 of 169 cells marked")
  for cell, shown in mark.marks_from(changed.replace(" ", "")) {
    if puzzle.drawing.shaded[cell] and shown != :shaded { board.tap(cell) }
  }

  tab.click("Solve it again")
  expect board.read() == begun and tab.is_visible("52 of 169 cells marked")
}

test "a head start can't be undone, but once it's cleared it stays cleared until Start over" {
  board = open_begun(small_gift().puzzle, :half)
  board.tab.press_in(board.target, "ctrl+z")
  expect board.read() == "??? ... ???"
  board.tab.click("Blank")
  board.drag([(0.5, 1.5), (2.5, 1.5)])
  board.tab.reload()
  expect board.read() == "??? ??? ???"
  board.tab.click("Start over")
  board.tab.click("Clear them")
  expect board.read() == "??? ... ???"
}

test "Start over asks nothing once the marks are the head start's again" {
  board = open_begun(small_gift().puzzle, :half)
  for _ in 0..2 { board.tap(0) }
  board.tab.click("Start over")
  expect not is_asking(board) and board.read() == "??? ... ???"
}

test "the first hint goes on from the head start" {
  set_time_limit(120s)
  puzzle = cake()
  board = open_begun(puzzle, :three_quarters)
  expect board.read().replace(" ", "") == mark.text_of(puzzle.trace.marks_after(6))
  board.tab.click("Hint")
  framed = board.framed()
  expect framed.size > 0 and framed.all(cell => puzzle.trace.found_in[cell] == 7)
}

test "a head start earns no caption, but its marks count toward one" {
  drawing = drawn("#@ BB")
  puzzle = Puzzle.checked(drawing, [:given(0, true), :link(0, 1), :link(1, 3), :link(2, 3)])
    else panic("it can be solved")
  gift = Gift { ..small_gift(), puzzle, captions: ["One", "Two", ""], head_start: :half }
  board = open_player(gift)
  expect board.read() == "#? ??" and board.tab.texts(css(".earned p")) == []
  board.tap(1)
  expect board.tab.texts(css(".earned p")) == ["One"]
}

test "the largest grid, with a round for every cell, opens with just its share" {
  set_time_limit(120s)
  drawing = Drawing { ..Drawing.blank(15), shaded: List.filled(225, true) }
  path = List.filled_by(225, at => if at / 15 % 2 == 0 { at } else { at + 14 - 2 * (at % 15) })
  stitches = List.filled_by(224, at => Clue.link(path[at], path[at + 1]))
  puzzle = Puzzle.checked(drawing, stitches + [Clue.given(0, true)]) else panic("it can be solved")
  (head_start, marked) = each((HeadStart.half, 112), (HeadStart.three_quarters, 168))
  expect puzzle.trace.round_count == 225
  expect open_begun(puzzle, head_start).tab.is_visible("{marked} of 225 cells marked")
}
