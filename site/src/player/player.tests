import test_tabs { css, wait }
import ../page_helpers {
  BoardOnPage, address_of, board_for, gift_in, is_asking, open_every_kind, open_player, open_small,
  open_still,
}
import ../rules/helpers { small_gift }

with test_tabs

test "a link opens an empty grid, which shows neither the circle nor the message" {
  board = open_small()
  expect board.read() == "??? ??? ???"
  expect board.tab.texts(css("h1")) == ["For <Maya>"] and board.tab.title() == "For <Maya>"
  expect not board.tab.screen().contains("Surprise!")
  expect board.color_at(2.0, 2.2) == board.color_at(2.0, 1.2)
  expect board.tab.count(css(".legend li")) == 3
}

test "cells are shaded, blanked and cleared, and each stroke can be undone" {
  board = open_small()
  board.tap(0)
  board.tab.click("Blank")
  board.drag([(0.5, 1.5), (2.5, 1.5)])
  board.tap(4)
  expect board.read() == "#?? .?. ???" and board.tab.is_visible("3 of 9 cells marked")
  board.tab.click("Start over")
  board.tab.click("Clear them")
  expect board.read() == "??? ??? ???"
  board.tab.click("Undo")
  board.tab.click("Undo")
  expect board.read() == "#?? ... ???"
}

test "a right click uses the other brush" {
  board = open_small()
  board.point_at(2.5, 0.5)
  board.tab.right_click(board.target)
  expect board.read() == "??. ??? ???"
}

fn is_red(board: BoardOnPage, x: F64, y: F64) -> Bool {
  color = board.color_at(x, y)
  (color.r, color.g, color.b) == (0xe0, 0x1e, 0x1e)
}

test "a clue turns red while the marks break it" {
  board = open_small()
  board.tap(1)
  expect not is_red(board, 2.7, 0.5)
  board.tap(2)
  expect is_red(board, 2.7, 0.5) and not is_red(board, 0.7, 0.5)
  board.tap(2)
  expect not is_red(board, 2.7, 0.5)
}

test "the right shading, and nothing less, reveals the picture and the message" {
  board = open_small()
  for cell in [0, 1, 6, 7, 8] { board.tap(cell) }
  expect not board.tab.is_visible("Surprise!")
  board.tap(6)
  expect board.tab.is_visible("Surprise!")
  picture = BoardOnPage { tab: board.tab, target: css(".photo canvas"), side: 3 }
  expect picture.read() == "##. ... .#@"
  board.tab.click("Solve it again")
  expect board.read() == "??? ??? ???" and not is_asking(board)
}

test "a hint frames its cells, stays until they're all marked, and doesn't come back by itself" {
  board = open_small()
  board.tab.click("Hint")
  expect board.tab.is_visible("Nothing in this line is shaded.") and board.framed() == [3, 4, 5]
  board.tab.click("Blank")
  board.tap(4)
  expect board.framed() == [3, 5]
  board.tab.click("Mark it for me")
  expect board.read() == "??? ... ???" and board.tab.count(css(".hint")) == 0
  board.tab.click("Undo")
  expect board.tab.count(css(".hint")) == 0
}

test "hints undo a mistake, and then lead all the way to the end" {
  board = open_small()
  board.tap(6)
  board.tab.click("Hint")
  expect board.tab.is_visible("The framed cell is wrong.") and board.framed() == [6]
  board.tab.click("Clear it")
  for _ in 0..6 {
    board.tab.click("Hint")
    board.tab.click("Mark it for me")
  }

  expect board.tab.is_visible("Surprise!")
}

test "marks outlast a reload, and belong to their own link" {
  board = open_small()
  board.tap(0)
  board.tab.reload()
  expect board.read() == "#?? ??? ???"
  board.tab.visit(address_of(Gift { ..small_gift(), title: "Another" }))
  expect board.read() == "??? ??? ???"
}

test "the keys undo and redo marks, until another tab's mark ends this tab's steps of Undo" {
  set_time_limit(120s)
  tab = open_still("/")
  tab.click("Play it")
  gift = gift_in(tab.address())
  for cell in [3, 6] { board_for(tab, "The puzzle", gift.puzzle).tap(cell) }
  for (key, marked) in [("ctrl+z", 1), ("ctrl+z", 0), ("ctrl+shift+z", 1), ("ctrl+y", 2)] {
    tab.press(key)
    expect tab.is_visible("{marked} of 169 cells marked")
  }

  other = open_player(gift)
  other.tap(9)
  wait(1s)
  expect [tab, other.tab].all(it => it.is_visible("3 of 169 cells marked"))
  expect tab.is_disabled("Undo") and other.tab.is_enabled("Undo")
}

test "marks that an earlier version of the page saved are carried on, until they're cleared" {
  board = open_small()
  board.tab.store(:local, storage_key(small_gift()), `"#??...???"`)
  board.tab.reload()
  board.tap(1)
  expect board.read() == "##? ... ???"
  board.tab.click("Start over")
  board.tab.click("Clear them")
  board.tab.reload()
  expect board.read() == "??? ??? ???"
}

test "Start over asks nothing with no marks, and asks with one of either kind" {
  board = open_every_kind()
  board.tab.click("Start over")
  expect not is_asking(board) and board.tab.is_disabled("Undo")
  board.tab.click(each("Shade", "Blank"))
  board.tap(0)
  board.tab.click("Start over")
  expect is_asking(board)
}

test "Start over keeps the marks unless the player agrees" {
  board = open_every_kind()
  board.tap(0)
  board.tab.click("Start over")
  expect is_asking(board) and board.read() == "#?? ??? ???"
  match each("Keep them", "escape", "enter", "reload") {
    "Keep them" => board.tab.click("Keep them")
    "reload" => board.tab.reload()
    key => board.tab.press(key)
  }

  expect not is_asking(board) and board.read() == "#?? ??? ???"
}

test "Start over leaves nothing marked once the player agrees, and Undo takes that back" {
  board = open_every_kind()
  board.tap(0)
  board.tab.click("Start over")
  board.tab.click("Clear them")
  expect not is_asking(board) and board.read() == "??? ??? ???"
  expect board.tab.is_focused("Start over")
  board.tab.click("Undo")
  expect board.read() == "#?? ??? ???"
}

test "Undo brings back what another tab marked while Start over was asking" {
  (board, other) = (open_every_kind(), open_every_kind())
  board.tap(0)
  board.tab.click("Start over")
  wait(1s)
  other.tap(1)
  wait(1s)
  board.tab.click("Clear them")
  expect board.read() == "??? ??? ???"
  board.tab.click("Undo")
  expect board.read() == "##? ??? ???"
}

test "Start over's question goes when another link is opened, and clears neither puzzle" {
  board = open_every_kind()
  board.tap(0)
  board.tab.visit(address_of(small_gift()))
  board_for(board.tab, "The puzzle", small_gift().puzzle).tap(1)
  board.tab.click("Start over")
  board.tab.back()
  wait(1s)
  expect not is_asking(board) and board.read() == "#?? ??? ???"
  board.tab.forward()
  expect board.tab.is_visible("1 of 9 cells marked")
}
