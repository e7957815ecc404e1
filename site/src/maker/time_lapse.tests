import test_tabs { BrowserTab, css, open_tab, wait }
import ../page_helpers { board_for, gift_in, open_cake_in_order, open_still }
import ../rules/helpers { cake }

with test_tabs

fn progress(tab: BrowserTab) -> List<Text> { tab.texts(css("#progress span")) }

test "the time-lapse goes from an empty grid to the drawing, cell for cell" {
  (tab, puzzle) = (open_still("/"), cake())
  board = board_for(tab, "The time-lapse", puzzle)
  rounds = puzzle.trace.round_count
  expect board.read() == puzzle.drawing.to_text().replace("@", "#")
  expect progress(tab) == ["Round {rounds} of {rounds}", "Outside 134/134", "Circled 35/35"]
  expect tab.count(css(".chart > div")) == rounds
  tab.type("Round", "0")
  expect board.read() == List.filled(13, "?????????????").join(" ")
  expect progress(tab) == ["Round 0 of {rounds}", "Outside 0/134", "Circled 0/35"]
}

test "the circle is still untouched in the frame that finishes the rest" {
  (tab, puzzle) = (open_still("/"), cake())
  round = exposure.round_that_leads_to(1, puzzle.drawing.stages, puzzle.trace) else 0
  tab.type("Round", "{round}")
  expected = puzzle.drawing.to_text().replace("@", "?").replace("o", "?")
  expect board_for(tab, "The time-lapse", puzzle).read() == expected
  expect progress(tab)[1..] == ["Outside 134/134", "Circled 0/35"]
  expect tab.count(css(".chart > div:not(.ahead)")) == round
}

test "the time-lapse plays by itself, pauses, stops at the end and plays again from the start" {
  tab = open_tab("/")
  tab.set_frame_rate(4)
  wait(2s)
  tab.click("Pause")
  paused = progress(tab)
  expect paused[1] != "Outside 0/134" and paused[2] == "Circled 0/35"
  wait(2s)
  expect progress(tab) == paused
  tab.click("Play")
  wait(20s)
  expect progress(tab)[2] == "Circled 35/35"
  tab.click("Play")
  wait(1s)
  expect progress(tab)[2] == "Circled 0/35"
}

test "moving the slider stops the replay" {
  tab = open_tab("/")
  tab.set_frame_rate(4)
  wait(1s)
  tab.type("Round", "9")
  wait(2s)
  expect tab.value("Round") == "9" and tab.is_visible("Play")
}

test "the chart's bars are dark until the rest is finished, and red after that" {
  (tab, puzzle) = (open_still("/"), cake())
  finished = exposure.round_that_leads_to(1, puzzle.drawing.stages, puzzle.trace) else 0
  is_late = List.filled_by(puzzle.trace.round_count, done => done >= finished)
  for done, late in is_late {
    (shown, hidden) = if late { ("circled", "rest") } else { ("rest", "circled") }
    bar = ".chart > div:nth-of-type({done + 1})"
    expect tab.attribute(css("{bar} .{hidden}"), "style")?.contains("flex-grow: 0") == true
    expect tab.bounding_box(css("{bar} .{shown}")).height > 0.0
  }
}

test "a clue is outlined in the round that uses it, and in no other" {
  (tab, puzzle) = (open_still("/"), cake())
  board = board_for(tab, "The time-lapse", puzzle)

  // The top row's last 1 is in column 11, and its block's left edge is beside the last candle.
  used = puzzle.trace.moves.first_where(move => puzzle.clues[move.clues[0]] == :count(10, 1))
    else panic("the cake has that clue")
  for round in [used.round - 1, used.round, used.round + 1] {
    tab.type("Round", "{round}")
    color = board.color_at(8.96, 0.7)
    expect (color.b - color.r > 60) == (round == used.round)
  }
}

test "the figures and the chart show each surprise apart" {
  // Neither loop is for surprise 1, so that keeps the column between them.
  tab = open_cake_in_order(3, 2)
  puzzle = gift_in(tab.value("Link")).puzzle
  zero_done = exposure.round_that_leads_to(3, puzzle.drawing.stages, puzzle.trace) else 0
  tab.type("Round", "0")
  slider = tab.bounding_box("Round")
  tab.type("Round", "{zero_done}")
  expect progress(tab)[1..]
    == ["Outside 134/134", "Surprise 1: 5/5", "Surprise 2: 15/15", "Surprise 3: 0/15"]
  expect tab.bounding_box("Round") == slider
  for (round, shown, hidden) in [(zero_done, 2, 3), (zero_done + 1, 3, 2)] {
    bar = ".chart > div:nth-of-type({round})"
    expect tab.attribute(css("{bar} .surprise-{hidden}"), "style")?.contains("flex-grow: 0") == true
    expect tab.bounding_box(css("{bar} .surprise-{shown}")).height > 0.0
  }
}
