import test_tabs { BrowserTab, css, wait }
import ../page_helpers { board_for, open_still }
import ../rules/helpers { cake }
import ../rules/puzzle { Puzzle }

with test_tabs

fn expect_clues_of(tab: BrowserTab, puzzle: Puzzle) {
  wait(1s)
  counts = [Kind.count, :runs, :link].map(kind => "{puzzle.clues.count(it => it.kind() == kind)}")
  expect tab.texts(css(".kinds .number")) == counts
}

test "each level, and each new try, has its own clues for the same drawing" {
  tab = open_still("/")
  expect_clues_of(tab, cake())
  tab.click("Gentle")
  expect_clues_of(tab, cake(Recipe { level: :gentle }))
  tab.click("Tricky")
  tab.click("Try other clues")
  tricky = cake(Recipe { level: :tricky, seed: 1 })
  expect_clues_of(tab, tricky)
  expect board_for(tab, "The time-lapse", tricky).read()
    == tricky.drawing.to_text().replace("@", "#")
  expect tab.is_disabled("Undo")
}

test "the last kind of clue can't be turned off, and the maker is told of any dots" {
  tab = open_still("/")
  expect tab.count(css("#dots")) == 0
  tab.click("Neighborhood counts")
  tab.click("Run lengths")
  expect tab.is_disabled("Same-color links") and tab.is_enabled("Run lengths")
  puzzle = cake(Recipe { has_counts: false, has_runs: false })
  expect_clues_of(tab, puzzle)
  dots = puzzle.clues.count(clue => clue.kind() == :dot)
  expect tab.texts(css("#dots")) == ["{dots} cells are simply given, where no clue would do."]
}
