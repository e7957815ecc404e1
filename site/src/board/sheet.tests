import test_tabs { css, wait }
import ../page_helpers {
  BoardOnPage, board_for, gift_in, open_captioned_cake, open_sharp, open_still, punchline, setup,
}
import ../rules/helpers { cake }
import ./clue_reader { badges_on, misprints }
import ../rules/samples { Sample }

with test_tabs

test "the sheet is printed alone, with an empty grid, no circle and no message" {
  tab = open_still("/")
  tab.type("Title", "For Maya")
  tab.click("Print a sheet")
  tab.set_printing(true)
  board = board_for(tab, "The puzzle on paper", cake())
  expect board.read() == List.filled(13, ".............").join(" ")
  expect tab.texts(css("h1")) == ["For Maya"] and tab.count(css(".paper .legend li")) == 3
  expect not tab.is_visible("Print") and not tab.is_visible(css(".touchable"))
  expect tab.count(css(".message")) == 0
}

test "the answer page has the drawing cell for cell, and the message" {
  tab = open_still("/")
  tab.click("Print a sheet")
  tab.click("Add a page with the answer")
  tab.set_printing(true)
  answer = BoardOnPage { tab, target: css(`canvas[aria-label="The answer on paper"]`), side: 13 }
  expect answer.read() == Sample.cake.drawing().to_text().replace("@", "#").replace("o", ".")
  expect tab.texts(css(".message")) == [Sample.cake.message]
}

test "a player can print the puzzle, but not its answer" {
  tab = open_still("/")
  tab.click("Play it")
  tab.click("Solve it on paper")
  expect tab.is_visible("Print") and not tab.is_visible("Add a page with the answer")
  tab.click("Close")
  expect not tab.is_visible("Print")
}

test "the legend says what each of the puzzle's kinds of clue means, and explains no other" {
  tab = open_still("/")
  tab.click("Neighborhood counts")
  tab.click("Run lengths")
  wait(1s)
  tab.click("Print a sheet")
  expect tab.texts(css(".paper .legend li")) == [
    "Two cells that are joined by a stitch, or have the same letter, are the same color.",
    "A dark dot means that its cell is shaded, and a white dot that it's blank.",
  ]

  tab.click("Close")
  for kind in ["Neighborhood counts", "Run lengths"] { tab.click(kind) }
  wait(1s)
  tab.click("Print a sheet")
  legend = tab.texts(css(".paper .legend li"))
  expect legend[0].ends_with(
    "counts the shaded cells in the 3 × 3 block around it, including its own."
  )
  expect legend[1].contains("a row or column are the lengths of its shaded runs, in order.")
}

test "a verse on the answer page keeps its lines" {
  tab = open_still("/")
  heights = ["Hi Sam", "Hi\nSam"].map(message => {
    tab.type("Message", message)
    tab.click("Print a sheet")
    tab.click("Add a page with the answer")
    height = tab.bounding_box(css(".message")).height
    tab.click("Close")
    height
  })

  expect (heights[1] / heights[0]).round() == 2.0
}

test "the puzzle page has no sign of a surprise, and the answer page has the captions in order" {
  set_time_limit(120s)
  tab = open_captioned_cake()
  board = board_for(tab, "The puzzle on paper", gift_in(tab.value("Link")).puzzle)
  tab.click("Print a sheet")
  tab.click("Add a page with the answer")
  tab.set_printing(true)
  expect board.read() == List.filled(13, ".............").join(" ") and badges_on(board) == []
  [puzzle_page, answer_page] = tab.texts(css(".paper")) else panic("there are two pages")
  expect not [setup, punchline, "Unused", "urprise"].any(words => puzzle_page.contains(words))
  expect puzzle_page.contains("Shade lightly, so that you can still read the numbers.")
  expect answer_page == "The answer {setup} {punchline} Happy birthday!"
}

test "a head start isn't printed, from either screen" {
  set_time_limit(120s)
  (tab, puzzle) = (open_sharp("/"), cake())
  tab.click("Print a sheet")
  words = tab.texts(css(".paper"))
  tab.click("Close")
  tab.click("Half")
  for control in each(["Print a sheet"].list(), ["Play it", "Solve it on paper"].list()) {
    tab.click(control)
  }

  expect tab.texts(css(".paper")) == words
  tab.set_printing(true)
  board = board_for(tab, "The puzzle on paper", puzzle)
  expect board.read() == List.filled(13, ".............").join(" ")
  expect misprints(board, puzzle.clues) == ([], [])
}
