import test_tabs { BrowserTab, css, wait }
import ../page_helpers { board_for, open_still }
import ../rules/composer
import ../rules/puzzle { Puzzle }
import ../rules/samples { Sample }

with test_tabs

fn cake(recipe: Recipe) -> Puzzle { composer.compose(Sample.cake.drawing(), recipe) }

fn expect_clues_of(tab: BrowserTab, puzzle: Puzzle) {
  wait(1s)
  counts = [Kind.count, :runs, :link].map(kind => "{puzzle.clues.count(it => it.kind() == kind)}")
  expect tab.texts(css(".kinds .number")) == counts
}

test "each level, and each new try, has its own clues for the same drawing" {
  tab = open_still("/")
  expect_clues_of(tab, cake(Recipe {}))
  tab.click("Gentle")
  expect_clues_of(tab, cake(Recipe { level: :gentle }))
  tab.click("Tricky")
  tab.click("Try other clues")
  tricky = cake(Recipe { level: :tricky, seed: 1 })
  expect_clues_of(tab, tricky)
  expect board_for(tab, "The time-lapse", tricky).read()
    == tricky.drawing.to_text().replace("@", "#")
  expect tab.is_disabled("Undo")
}

test "the last kind of clue can't be turned off, and givens are owned up to" {
  tab = open_still("/")
  expect tab.count(css("#givens")) == 0
  tab.click("Neighborhood counts")
  tab.click("Run lengths")
  expect tab.is_disabled("Same-color links") and tab.is_enabled("Run lengths")
  puzzle = cake(Recipe { has_counts: false, has_runs: false })
  expect_clues_of(tab, puzzle)
  givens = puzzle.clues.count(clue => clue.kind() == :given)
  expect tab.texts(css("#givens")) == ["{givens} cells are simply given, where no clue would do."]
}

test "the exposed cells that are reported and framed are those that the time-lapse shows early" {
  set_time_limit(120s)
  tab = open_still("/")
  tab.click("Same-color links")
  wait(1s)
  puzzle = cake(Recipe { has_links: false })
  board = board_for(tab, "The time-lapse", puzzle)
  circled = puzzle.drawing.stages.map(stage => stage > 0)
  cells = puzzle.drawing.grid.cells()

  // This steps to the first frame that has all of the rest, and looks at what's in the circle.
  var frame = "?".repeat(169), round = 0
  while cells.any(cell => not circled[cell] and frame[cell] == '?') {
    round += 1
    tab.type("Round", "{round}")
    frame = board.read().replace(" ", "")
  }

  seen = cells.filter(cell => circled[cell] and frame[cell] != '?')
  expect 0 < seen.size < 35
  expect tab.texts(css("#report strong")) == ["{seen.size} of 35 circled cells exposed early."]
  tab.type("Round", "{puzzle.trace.round_count}")
  expect board.framed() == seen
}
