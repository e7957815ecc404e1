import test_tabs { BrowserTab, css, wait }
import ../board/clue_reader { misprints }
import ../page_helpers {
  board_for, code_in, editor_in, gift_in, loop_on_cake, open_sharp, open_still,
}
import ../rules/helpers { cake }
import ../rules/puzzle { Puzzle }

with test_tabs

fn expect_clues_of(tab: BrowserTab, puzzle: Puzzle) {
  wait(1s)
  counts = [Kind.count, :runs, :link].map(kind => "{puzzle.clues.count(it => it.kind() == kind)}")
  expect tab.texts(css(".kinds .number")) == counts
}

test "each level, and each new try, has its own clues for the same drawing" {
  tab = open_still("/")
  expect_clues_of(tab, cake())
  tab.click("Gentle")
  expect_clues_of(tab, cake(Recipe { level: :gentle }))
  tab.click("Tricky")
  tab.click("Try other clues")
  tricky = cake(Recipe { level: :tricky, seed: 1 })
  expect_clues_of(tab, tricky)
  expect board_for(tab, "The time-lapse", tricky).read()
    == tricky.drawing.to_text().replace("@", "#")
  expect tab.is_disabled("Undo")
}

test "the last kind of clue can't be turned off, and givens are owned up to" {
  tab = open_still("/")
  expect tab.count(css("#givens")) == 0
  tab.click("Neighborhood counts")
  tab.click("Run lengths")
  expect tab.is_disabled("Same-color links") and tab.is_enabled("Run lengths")
  puzzle = cake(Recipe { has_counts: false, has_runs: false })
  expect_clues_of(tab, puzzle)
  givens = puzzle.clues.count(clue => clue.kind() == :given)
  expect tab.texts(css("#givens")) == ["{givens} cells are simply given, where no clue would do."]
}

test "the exposed cells that are reported and framed are those that the time-lapse shows early" {
  set_time_limit(120s)
  tab = open_still("/")
  tab.click("Same-color links")
  wait(1s)
  puzzle = cake(Recipe { has_links: false })
  board = board_for(tab, "The time-lapse", puzzle)
  circled = puzzle.drawing.stages.map(stage => stage > 0)
  cells = puzzle.drawing.grid.cells()

  // This steps to the first frame that has all of the rest, and looks at what's in the circle.
  var frame = "?".repeat(169), round = 0
  while cells.any(cell => not circled[cell] and frame[cell] == '?') {
    round += 1
    tab.type("Round", "{round}")
    frame = board.read().replace(" ", "")
  }

  seen = cells.filter(cell => circled[cell] and frame[cell] != '?')
  expect 0 < seen.size < 35
  expect tab.texts(css("#report strong")) == ["{seen.size} of 35 circled cells exposed early."]
  tab.type("Round", "{puzzle.trace.round_count}")
  expect board.framed() == seen
}

fn told_in(tab: BrowserTab) -> Text { tab.texts(css(".head-start [role=status]")).join("") }
fn chosen_in(tab: BrowserTab) -> List<Text> { tab.texts(css(".head-start [aria-pressed=true]")) }

// The maker is told of so many cells, and the link opens with as many.
fn expect_head_start(tab: BrowserTab, choice: Str, marked: Int, cells: Int) {
  tab.click(choice)
  wait(1s)
  expect told_in(tab) == "The player starts with {marked} of {cells} cells marked."
  tab.visit("/#play={code_in(tab.value("Link"))}")
  expect tab.is_visible("{marked} of {cells} cells marked")
  tab.back()
  wait(1s)
}

test "Half opens the cake's link with the time-lapse's first round, and keeps its clues" {
  set_time_limit(120s)
  (tab, puzzle) = (open_still("/"), cake())
  expect chosen_in(tab) == ["None"] and told_in(tab) == ""
  tab.type("Round", "1")
  tab.click("Half")
  expect told_in(tab) == "The player starts with 52 of 169 cells marked."
  expect gift_in(tab.value("Link")).puzzle == puzzle and tab.value("Round") == "1"
  first_round = board_for(tab, "The time-lapse", puzzle).read()
  friend = open_still("/#play={code_in(tab.value("Link"))}", browser: "friend")
  shown = board_for(friend, "The puzzle", puzzle).read()
  rows = shown.words().list()
  expect shown == first_round and friend.is_visible("52 of 169 cells marked")
  expect rows[12] == "#############" and rows[1] == "............." and rows[0][3] == '?'
  expect friend.is_disabled("Undo")
}

test "a head start isn't printed, from either screen" {
  set_time_limit(120s)
  (tab, puzzle) = (open_sharp("/"), cake())
  tab.click("Print a sheet")
  words = tab.texts(css(".paper"))
  tab.click("Close")
  tab.click("Half")
  for control in each(["Print a sheet"].list(), ["Play it", "Solve it on paper"].list()) {
    tab.click(control)
  }

  expect tab.texts(css(".paper")) == words
  tab.set_printing(true)
  board = board_for(tab, "The puzzle on paper", puzzle)
  expect board.read() == List.filled(13, ".............").join(" ")
  expect misprints(board, puzzle.clues) == ([], [])
}

test "at each level, the link opens with as many marks as the maker is told" {
  set_time_limit(120s)
  (level, half, most) = each(("Gentle", 55, 125), ("Steady", 52, 125), ("Tricky", 61, 126))
  tab = open_still("/")
  tab.click(level)
  expect_head_start(tab, "Half", half, 169)
  expect_head_start(tab, "Three quarters", most, 169)
}

test "the head start outlasts a reload and a new drawing, and no old count is told meanwhile" {
  set_time_limit(120s)
  tab = open_still("/")
  tab.click("Half")
  tab.reload()
  wait(1s)
  place = tab.bounding_box("Try other clues")
  tab.click("Top hat")
  expect told_in(tab) == "" and tab.bounding_box("Try other clues") == place
  wait(1s)
  expect chosen_in(tab) == ["Half"]
  expect told_in(tab) == "The player starts with 101 of 225 cells marked."
  expect_head_start(tab, "Three quarters", 166, 225)
  tab.click("Blank page")
  wait(1s)
  expect chosen_in(tab) == ["Three quarters"] and told_in(tab) == ""
}

test "older saved work has no head start" {
  tab = open_still("/")
  tab.store(:unsent, "work", `{"title": "For Sam", "recipe": {"level": "gentle"}}`)
  tab.reload()
  wait(1s)
  expect tab.value("Title") == "For Sam" and chosen_in(tab) == ["None"] and told_in(tab) == ""
}

// The page gave this for the cake before there were head starts.
const old_cake_code = "AQ1IAgAgCSTh_wSQ6lJVukpUiS4B9P8BAAAAAAAAAAAAAP7AH_gDf-APAAAAAAAAAChGb3J0"
  + "eSBsb29rcyBnb29kIG9uIHlvdS4gSGFwcHkgYmlydGhkYXkhAA4ADwAEAhEeAQEABQAIAAoCCwwAJQAxAgwrAissACIC"
  + "HywALAA5AQwBDQEZAQQCR0gBDgBaAkhJACsAgQA3AklKARcAogCDAFwAmgCgAKUASQBIAEcCU2AAUwBRAl5rAHcChYYA"
  + "kwCUAJYCfIkAiQCIAIYAeAJsbQBtAG4AYgBwAn6LJbp73w"

test "with None the link is the old one, and its marks are apart from a head start's" {
  set_time_limit(120s)
  tab = open_still("/")
  tab.click("Half")
  begun_code = code_in(tab.value("Link"))
  tab.click("None")
  expect code_in(tab.value("Link")) == old_cake_code and told_in(tab) == ""
  tab.click("Play it")
  board = board_for(tab, "The puzzle", cake())
  board.tap(3)
  tab.visit("/#play={begun_code}")
  expect tab.is_visible("52 of 169 cells marked") and board.read()[3] == '?'
  tab.visit("/#play={old_cake_code}")
  expect tab.is_visible("1 of 169 cells marked") and board.read()[3] == '#'
}

test "if the first round is too much, the link opens with no marks, even if None's has some" {
  set_time_limit(120s)
  tab = open_still("/")
  tab.type("Grid size", "9")
  for control in ["Blank page", "Neighborhood counts", "Same-color links"] { tab.click(control) }
  for row in 0..9 {
    editor_in(tab, 9).drag([(0.5, F64(row) + 0.5), (8.5, F64(row) + 0.5)])
  }

  wait(1s)
  expect tab.is_visible("Round 1 of 1") and tab.is_visible("Outside 81/81")
  tab.click("Play it")
  tab.press_in(css(".touchable"), "space")
  tab.back()
  for choice in ["Half", "Three quarters"] { expect_head_start(tab, choice, 0, 81) }
}

test "a sparse drawing's link doesn't open on the finished picture" {
  set_time_limit(120s)
  tab = open_still("/")
  tab.click("Blank page")
  editor_in(tab, 13).drag([(0.5, 0.5), (12.5, 0.5)])
  for control in ["Neighborhood counts", "Run lengths"] { tab.click(control) }
  wait(1s)
  puzzle = gift_in(tab.value("Link")).puzzle
  frames = List.filled_by(puzzle.trace.round_count + 1, round => puzzle.trace.marks_after(round))
  solved = frames.find_where(marks => marks[..13].all(mark => mark == :shaded))
    else panic("the last frame has it all")
  counts = frames.map(marks => marks.count(mark => mark != :unknown))
  expect counts[solved] <= 126
  expect_head_start(tab, "Three quarters", counts[solved - 1], 169)
}

// The rows of the board that the link opens with, which has no caption.
fn rows_sent(tab: BrowserTab) -> List<Text> {
  link = tab.value("Link")
  friend = open_still("/#play={code_in(link)}", browser: "friend")
  expect friend.count(css(".earned p")) == 0
  board_for(friend, "The puzzle", gift_in(link).puzzle).read().words().list().map(row => Text(row))
}

test "Three quarters stops short of the letter's heart, at each level" {
  set_time_limit(120s)
  tab = open_still("/")
  for control in ["Letter", each("Gentle", "Steady", "Tricky")] { tab.click(control) }
  expect_head_start(tab, "Three quarters", 85, 121)
  rows = rows_sent(tab)
  for (row, column) in [(3, 6), (3, 7), (4, 6), (4, 7), (5, 6)] {
    expect rows[row - 1][column - 1] == '?'
  }
}

test "the letter's Half is untouched, and the nest's Three quarters stops short of its birds" {
  set_time_limit(120s)
  tab = open_still("/")
  tab.click("Letter")
  expect_head_start(tab, "Half", 59, 121)
  tab.click("Nest")
  expect_head_start(tab, "Three quarters", 165, 225)
}

test "a head start leaves a large surprise unmarked, and earns no caption" {
  set_time_limit(120s)
  tab = open_still("/")
  loop_on_cake(tab, 1, 1, 13, first_row: 5, last_row: 13)
  for choice in ["Half", "Three quarters"] { expect_head_start(tab, choice, 52, 169) }
  expect tab.has_text(css("#report"), "comes last. 0 of 117 circled cells exposed early.")
  expect rows_sent(tab)[4..] == List.filled(9, "?".repeat(13))
  loop_on_cake(tab, 1, 1, 13, first_row: 1, last_row: 4)
  loop_on_cake(tab, 2, 3, 11, first_row: 6, last_row: 12)
  tab.type("Caption for surprise 1", "Make a wish.")
  for choice in ["Half", "Three quarters"] {
    expect_head_start(tab, choice, 54, 169)
    expect rows_sent(tab)[..4] == List.filled(4, "?".repeat(13))
  }
}

test "it stops before a circled cell that's exposed too, even if that leaves nothing marked" {
  set_time_limit(120s)
  tab = open_still("/")
  tab.click("Same-color links")
  expect_head_start(tab, "Three quarters", 96, 169)
  expect tab.texts(css("#report strong")) == ["10 of 35 circled cells exposed early."]
  tab.click("Neighborhood counts")
  for choice in ["Half", "Three quarters"] { expect_head_start(tab, choice, 0, 169) }
}

test "with the whole grid circled it marks nothing, and with nothing circled it has its share" {
  set_time_limit(120s)
  tab = open_still("/")
  loop_on_cake(tab, 1, 1, 13, first_row: 1, last_row: 13)
  for choice in ["Half", "Three quarters"] { expect_head_start(tab, choice, 0, 169) }
  loop_on_cake(tab, 1, 1, 1, first_row: 1, last_row: 1)
  editor_in(tab, 13).tap(0)
  expect tab.is_visible("0 circled")
  expect_head_start(tab, "Half", 81, 169)
  expect_head_start(tab, "Three quarters", 126, 169)
}

// The page gave this for the letter with Three quarters, when that marked five circled cells.
const old_letter_code = "IQvY4A9_8BHHERc0kXEM4P8B_OEPf_iDDzgAAAAAAAAAAAAAACZZb3Ugd29ya2VkIHRoYXQg"
  + "b3V0LiBJIGtuZXcgeW91IHdvdWxkLgEKAGUAYwJNWABZAkNOAE4CN0IAawEFAQwANwAhAgALABUAcwEVAGgAUgBhAgBL"
  + "AEsAQAIqNQBaAGACKi4ASgBEAQQCJjECJicCHCcCGxwCGhsCDxoCBA8BAAANAAYAFAAfABcCKS8APgA6AC8AKE8LE_A"

test "a link that was already sent keeps its player's marks, and starts over from fewer" {
  set_time_limit(120s)
  tab = open_still("/")
  saved = "..?#?????.. ..???????.. ..???##??.. ..???##??.. #..??#??..# ##..???..## #.#.....#.# "
    + "#..#...#..# #...###...# #.........# ###########"
  tab.store(:unsent, "marks-4138237017", "\"{saved.replace(" ", "")}\"")
  for control in ["Letter", "Three quarters"] { tab.click(control) }
  wait(1s)
  expect code_in(tab.value("Link")) == old_letter_code
  tab.click("Play it")
  board = board_for(tab, "The puzzle", gift_in(tab.address()).puzzle)
  expect board.read() == saved and tab.is_visible("91 of 121 cells marked")
  tab.click("Start over")
  tab.click("Clear them")
  expect tab.is_visible("85 of 121 cells marked")
  tab.click("Undo")
  expect board.read() == saved and tab.is_visible("91 of 121 cells marked")
}
