// Links that have been sent still open, with their players' marks. Each code and key here is one
// that an earlier version of the page wrote, and so can't be worked out afresh.
import test_tabs { css, wait }
import ./page_helpers { board_for, code_in, gift_in, head_start_told, open_every_kind, open_still }
import ./rules/helpers { cake }

with test_tabs

test "an old link keeps the marks that the older page saved for it, and ends with no caption" {
  board = open_every_kind()
  board.tab.store(:unsent, "marks-4120861645", `"##?...?#?"`)
  board.tab.reload()
  expect board.read() == "##? ... ?#?"
  board.tap(8)
  expect board.tab.texts(css(".photo h2")) == ["Solved!"]
}

// The page gave this for the cake before there were head starts.
const old_cake_code = "AQ1IAgAgCSTh_wSQ6lJVukpUiS4B9P8BAAAAAAAAAAAAAP7AH_gDf-APAAAAAAAAAChGb3J0"
  + "eSBsb29rcyBnb29kIG9uIHlvdS4gSGFwcHkgYmlydGhkYXkhAA4ADwAEAhEeAQEABQAIAAoCCwwAJQAxAgwrAissACIC"
  + "HywALAA5AQwBDQEZAQQCR0gBDgBaAkhJACsAgQA3AklKARcAogCDAFwAmgCgAKUASQBIAEcCU2AAUwBRAl5rAHcChYYA"
  + "kwCUAJYCfIkAiQCIAIYAeAJsbQBtAG4AYgBwAn6LJbp73w"

test "with no head start the cake has its old link, whose marks are apart from a head start's" {
  set_time_limit(120s)
  tab = open_still("/")
  tab.click("Half")
  begun_code = code_in(tab.value("Link"))
  tab.click("None")
  expect code_in(tab.value("Link")) == old_cake_code and head_start_told(tab) == ""
  tab.click("Play it")
  board = board_for(tab, "The puzzle", cake())
  board.tap(3)
  tab.visit("/#play={begun_code}")
  expect tab.is_visible("52 of 169 cells marked") and board.read()[3] == '?'
  tab.visit("/#play={old_cake_code}")
  expect tab.is_visible("1 of 169 cells marked") and board.read()[3] == '#'
}

// The page gave this for the letter with Three quarters, when that marked five circled cells.
const old_letter_code = "IQvY4A9_8BHHERc0kXEM4P8B_OEPf_iDDzgAAAAAAAAAAAAAACZZb3Ugd29ya2VkIHRoYXQg"
  + "b3V0LiBJIGtuZXcgeW91IHdvdWxkLgEKAGUAYwJNWABZAkNOAE4CN0IAawEFAQwANwAhAgALABUAcwEVAGgAUgBhAgBL"
  + "AEsAQAIqNQBaAGACKi4ASgBEAQQCJjECJicCHCcCGxwCGhsCDxoCBA8BAAANAAYAFAAfABcCKS8APgA6AC8AKE8LE_A"

test "an old link keeps its player's marks on circled cells, but starts over without them" {
  set_time_limit(120s)
  tab = open_still("/")
  saved = "..?#?????.. ..???????.. ..???##??.. ..???##??.. #..??#??..# ##..???..## #.#.....#.# "
    + "#..#...#..# #...###...# #.........# ###########"
  tab.store(:unsent, "marks-4138237017", "\"{saved.replace(" ", "")}\"")
  for control in ["Letter", "Three quarters"] { tab.click(control) }
  wait(1s)
  expect code_in(tab.value("Link")) == old_letter_code
  tab.click("Play it")
  board = board_for(tab, "The puzzle", gift_in(tab.address()).puzzle)
  expect board.read() == saved and tab.is_visible("91 of 121 cells marked")
  tab.click("Start over")
  tab.click("Clear them")
  expect tab.is_visible("85 of 121 cells marked")
  tab.click("Undo")
  expect board.read() == saved and tab.is_visible("91 of 121 cells marked")
}
