import test_tabs { BrowserTab, css, wait }
import ../board/clue_reader { misprints }
import ../page_helpers { board_for, code_in, editor_in, gift_in, open_sharp, open_still }
import ../rules/composer
import ../rules/puzzle { Puzzle }
import ../rules/samples { Sample }

with test_tabs

fn cake(recipe: Recipe) -> Puzzle { composer.compose(Sample.cake.drawing(), recipe) }

fn expect_clues_of(tab: BrowserTab, puzzle: Puzzle) {
  wait(1s)
  counts = [Kind.count, :runs, :link].map(kind => "{puzzle.clues.count(it => it.kind() == kind)}")
  expect tab.texts(css(".kinds .number")) == counts
}

test "each level, and each new try, has its own clues for the same drawing" {
  tab = open_still("/")
  expect_clues_of(tab, cake(Recipe {}))
  tab.click("Gentle")
  expect_clues_of(tab, cake(Recipe { level: :gentle }))
  tab.click("Tricky")
  tab.click("Try other clues")
  tricky = cake(Recipe { level: :tricky, seed: 1 })
  expect_clues_of(tab, tricky)
  expect board_for(tab, "The time-lapse", tricky).read()
    == tricky.drawing.to_text().replace("@", "#")
  expect tab.is_disabled("Undo")
}

test "the last kind of clue can't be turned off, and givens are owned up to" {
  tab = open_still("/")
  expect tab.count(css("#givens")) == 0
  tab.click("Neighborhood counts")
  tab.click("Run lengths")
  expect tab.is_disabled("Same-color links") and tab.is_enabled("Run lengths")
  puzzle = cake(Recipe { has_counts: false, has_runs: false })
  expect_clues_of(tab, puzzle)
  givens = puzzle.clues.count(clue => clue.kind() == :given)
  expect tab.texts(css("#givens")) == ["{givens} cells are simply given, where no clue would do."]
}

test "the exposed cells that are reported and framed are those that the time-lapse shows early" {
  set_time_limit(120s)
  tab = open_still("/")
  tab.click("Same-color links")
  wait(1s)
  puzzle = cake(Recipe { has_links: false })
  board = board_for(tab, "The time-lapse", puzzle)
  circled = puzzle.drawing.stages.map(stage => stage > 0)
  cells = puzzle.drawing.grid.cells()

  // This steps to the first frame that has all of the rest, and looks at what's in the circle.
  var frame = "?".repeat(169), round = 0
  while cells.any(cell => not circled[cell] and frame[cell] == '?') {
    round += 1
    tab.type("Round", "{round}")
    frame = board.read().replace(" ", "")
  }

  seen = cells.filter(cell => circled[cell] and frame[cell] != '?')
  expect 0 < seen.size < 35
  expect tab.texts(css("#report strong")) == ["{seen.size} of 35 circled cells exposed early."]
  tab.type("Round", "{puzzle.trace.round_count}")
  expect board.framed() == seen
}

fn told_in(tab: BrowserTab) -> Text { tab.texts(css(".head-start [role=status]")).join("") }
fn chosen_in(tab: BrowserTab) -> List<Text> { tab.texts(css(".head-start [aria-pressed=true]")) }

// The maker is told of so many cells, and the link opens with as many.
fn expect_head_start(tab: BrowserTab, choice: Str, marked: Int, cells: Int) {
  tab.click(choice)
  wait(1s)
  expect told_in(tab) == "The player starts with {marked} of {cells} cells marked."
  tab.visit("/#play={code_in(tab.value("Link"))}")
  expect tab.is_visible("{marked} of {cells} cells marked")
  tab.back()
  wait(1s)
}

test "Half opens the cake's link with the time-lapse's first round, and keeps its clues" {
  set_time_limit(120s)
  (tab, puzzle) = (open_still("/"), cake(Recipe {}))
  expect chosen_in(tab) == ["None"] and told_in(tab) == ""
  tab.type("Round", "1")
  tab.click("Half")
  expect told_in(tab) == "The player starts with 52 of 169 cells marked."
  expect gift_in(tab.value("Link")).puzzle == puzzle and tab.value("Round") == "1"
  first_round = board_for(tab, "The time-lapse", puzzle).read()
  friend = open_still("/#play={code_in(tab.value("Link"))}", browser: "friend")
  shown = board_for(friend, "The puzzle", puzzle).read()
  rows = shown.words().list()
  expect shown == first_round and friend.is_visible("52 of 169 cells marked")
  expect rows[12] == "#############" and rows[1] == "............." and rows[0][3] == '?'
  expect friend.is_disabled("Undo")
}

test "a head start isn't printed, from either screen" {
  set_time_limit(120s)
  (tab, puzzle) = (open_sharp("/"), cake(Recipe {}))
  tab.click("Print a sheet")
  words = tab.texts(css(".paper"))
  tab.click("Close")
  tab.click("Half")
  for control in each(["Print a sheet"].list(), ["Play it", "Solve it on paper"].list()) {
    tab.click(control)
  }

  expect tab.texts(css(".paper")) == words
  tab.set_printing(true)
  board = board_for(tab, "The puzzle on paper", puzzle)
  expect board.read() == List.filled(13, ".............").join(" ")
  expect misprints(board, puzzle.clues) == ([], [])
}

test "at each level, the link opens with as many marks as the maker is told" {
  set_time_limit(120s)
  (level, half, most) = each(("Gentle", 55, 125), ("Steady", 52, 125), ("Tricky", 61, 126))
  tab = open_still("/")
  tab.click(level)
  expect_head_start(tab, "Half", half, 169)
  expect_head_start(tab, "Three quarters", most, 169)
}

test "the head start outlasts a reload and a new drawing, and no old count is told meanwhile" {
  set_time_limit(120s)
  tab = open_still("/")
  tab.click("Half")
  tab.reload()
  wait(1s)
  place = tab.bounding_box("Try other clues")
  tab.click("Top hat")
  expect told_in(tab) == "" and tab.bounding_box("Try other clues") == place
  wait(1s)
  expect chosen_in(tab) == ["Half"]
  expect told_in(tab) == "The player starts with 101 of 225 cells marked."
  expect_head_start(tab, "Three quarters", 166, 225)
  tab.click("Blank page")
  wait(1s)
  expect chosen_in(tab) == ["Three quarters"] and told_in(tab) == ""
}

test "older saved work has no head start" {
  tab = open_still("/")
  tab.store(:unsent, "work", `{"title": "For Sam", "recipe": {"level": "gentle"}}`)
  tab.reload()
  wait(1s)
  expect tab.value("Title") == "For Sam" and chosen_in(tab) == ["None"] and told_in(tab) == ""
}

// The page gave this for the cake before there were head starts.
const old_cake_code = "AQ1IAgAgCSTh_wSQ6lJVukpUiS4B9P8BAAAAAAAAAAAAAP7AH_gDf-APAAAAAAAAAChGb3J0"
  + "eSBsb29rcyBnb29kIG9uIHlvdS4gSGFwcHkgYmlydGhkYXkhAA4ADwAEAhEeAQEABQAIAAoCCwwAJQAxAgwrAissACIC"
  + "HywALAA5AQwBDQEZAQQCR0gBDgBaAkhJACsAgQA3AklKARcAogCDAFwAmgCgAKUASQBIAEcCU2AAUwBRAl5rAHcChYYA"
  + "kwCUAJYCfIkAiQCIAIYAeAJsbQBtAG4AYgBwAn6LJbp73w"

test "with None the link is the old one, and its marks are apart from a head start's" {
  set_time_limit(120s)
  tab = open_still("/")
  tab.click("Half")
  begun_code = code_in(tab.value("Link"))
  tab.click("None")
  expect code_in(tab.value("Link")) == old_cake_code and told_in(tab) == ""
  tab.click("Play it")
  board = board_for(tab, "The puzzle", cake(Recipe {}))
  board.tap(3)
  tab.visit("/#play={begun_code}")
  expect tab.is_visible("52 of 169 cells marked") and board.read()[3] == '?'
  tab.visit("/#play={old_cake_code}")
  expect tab.is_visible("1 of 169 cells marked") and board.read()[3] == '#'
}

test "if the first round is too much, the link opens with no marks, even if None's has some" {
  set_time_limit(120s)
  tab = open_still("/")
  tab.type("Grid size", "9")
  for control in ["Blank page", "Neighborhood counts", "Same-color links"] { tab.click(control) }
  for row in 0..9 {
    editor_in(tab, 9).drag([(0.5, F64(row) + 0.5), (8.5, F64(row) + 0.5)])
  }

  wait(1s)
  expect tab.is_visible("Round 1 of 1") and tab.is_visible("Outside 81/81")
  tab.click("Play it")
  tab.press_in(css(".touchable"), "space")
  tab.back()
  for choice in ["Half", "Three quarters"] { expect_head_start(tab, choice, 0, 81) }
}

test "a sparse drawing's link doesn't open on the finished picture" {
  set_time_limit(120s)
  tab = open_still("/")
  tab.click("Blank page")
  editor_in(tab, 13).drag([(0.5, 0.5), (12.5, 0.5)])
  for control in ["Neighborhood counts", "Run lengths"] { tab.click(control) }
  wait(1s)
  puzzle = gift_in(tab.value("Link")).puzzle
  frames = List.filled_by(puzzle.trace.round_count + 1, round => puzzle.trace.marks_after(round))
  solved = frames.find_where(marks => marks[..13].all(mark => mark == :shaded))
    else panic("the last frame has it all")
  counts = frames.map(marks => marks.count(mark => mark != :unknown))
  expect counts[solved] <= 126
  expect_head_start(tab, "Three quarters", counts[solved - 1], 169)
}
