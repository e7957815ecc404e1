import test_tabs { BrowserTab, css, wait }
import ../page_helpers {
  board_for, editor_in, gift_in, loop_on_cake, open_cake_in_order, open_still,
}
import ../rules/helpers { cake, cake_in_order }
import ../rules/recipe { Level, Recipe }

with test_tabs

fn report(tab: BrowserTab) -> Text { tab.texts(css("#report")).join("") }

const whose_order =
  "That's in the order shown. Someone who follows one thread may get there sooner."

test "the cake's surprise comes last" {
  tab = open_still("/")
  expect report(tab)
    == "The surprise comes last. 0 of 35 circled cells exposed early. {whose_order}"
}

test "with only run lengths the cake's surprise is reported as early, in the order shown" {
  tab = open_still("/")
  for kind in ["Neighborhood counts", "Same-color links"] { tab.click(kind) }
  wait(1s)
  expect report(tab)
    == "22 of 35 circled cells exposed early. {whose_order} "
      + "See the orange frames. Allow links, or try other clues."
}

test "with links on, the report advises other clues and doesn't suggest allowing links" {
  tab = open_still("/")
  for kind in ["Neighborhood counts", "Run lengths"] { tab.click(kind) }
  wait(1s)
  expect report(tab)
    == "28 of 35 circled cells exposed early. {whose_order} See the orange frames. Try other clues."
}

test "the exposed cells that are reported and framed are those that the time-lapse shows early" {
  set_time_limit(120s)
  tab = open_still("/")
  tab.click("Same-color links")
  wait(1s)
  puzzle = cake(Recipe { has_links: false })
  board = board_for(tab, "The time-lapse", puzzle)
  circled = puzzle.drawing.stages.map(stage => stage > 0)
  cells = puzzle.drawing.grid.cells()

  // This steps to the first frame that has all of the rest, and looks at what's in the circle.
  var frame = "?".repeat(169), round = 0
  while cells.any(cell => not circled[cell] and frame[cell] == '?') {
    round += 1
    tab.type("Round", "{round}")
    frame = board.read().replace(" ", "")
  }

  seen = cells.filter(cell => circled[cell] and frame[cell] != '?')
  expect 0 < seen.size < 35
  expect tab.texts(css("#report strong")) == ["{seen.size} of 35 circled cells exposed early."]
  tab.type("Round", "{puzzle.trace.round_count}")
  expect board.framed() == seen
}

test "the report never describes a drawing that has since changed" {
  tab = open_still("/")
  tab.click("Circle")
  editor_in(tab, 13).tap(0)
  expect report(tab) == "Choosing clues…"
  room = tab.bounding_box(css("#report"))
  wait(1s)
  expect tab.bounding_box(css("#report")) == room
  expect report(tab)
    == "The surprise comes last. 0 of 36 circled cells exposed early. {whose_order}"
}

test "a blank page, an empty circle and a circle round everything are each explained" {
  tab = open_still("/")
  tab.click("Blank page")
  wait(1s)
  expect tab.is_visible("Draw something, and its puzzle will appear here.") and report(tab) == ""
  board = editor_in(tab, 13)
  board.tap(20)
  wait(1s)
  expect report(tab) == "Nothing is circled, so nothing is held back."
  tab.click("Circle")
  board.drag([(0.1, 0.1), (12.9, 0.1), (12.9, 12.9), (0.1, 12.9)])
  wait(1s)
  expect report(tab) == "It's all circled, so nothing can come first."
}

fn last_figures(tab: BrowserTab) -> List<Text> { tab.texts(css("#progress span"))[1..].list() }

test "a drawing with no circle has figures for none, and one circled cell is singular" {
  tab = open_still("/")
  tab.click("Blank page")
  editor_in(tab, 13).tap(0)
  wait(1s)
  expect last_figures(tab) == ["Outside 169/169", "Circled 0/0"]
  tab.click("Circle")
  editor_in(tab, 13).tap(0)
  wait(1s)
  expect report(tab) == "The surprise comes last. 0 of 1 circled cell exposed early. {whose_order}"
}

test "the 4 and the 0 come in either order, at each level" {
  set_time_limit(120s)
  tab = if each(true, false) { open_cake_in_order(1, 2) } else { open_cake_in_order(2, 1) }
  for level in Level.all {
    tab.click(level.label)
    room = tab.bounding_box(css("#report"))
    wait(1s)
    expect tab.bounding_box(css("#report")) == room
    expect report(tab)
      == "The surprises come in order. 0 of 30 circled cells exposed early. "
        + "Surprise 1: 0 of 15 exposed early. Surprise 2: 0 of 15 exposed early. {whose_order}"
    expect last_figures(tab) == ["Outside 139/139", "Surprise 1: 15/15", "Surprise 2: 15/15"]
  }
}

test "a surprise that's kept is reported beside one that's exposed" {
  set_time_limit(120s)
  tab = open_still("/")
  for control in ["Nest", "Same-color links"] { tab.click(control) }
  wait(1s)
  expect report(tab)
    == "18 of 60 circled cells exposed early. "
      + "Surprise 1: 0 of 30 exposed early. Surprise 2: 18 of 30 exposed early. "
      + "{whose_order} See the orange frames. Allow links, or try other clues."
}

test "each surprise's count, and the orange frames, are what the time-lapse shows early" {
  set_time_limit(4m)
  tab = open_cake_in_order()
  for kind in ["Neighborhood counts", "Same-color links"] { tab.click(kind) }
  wait(1s)
  puzzle = gift_in(tab.value("Link")).puzzle
  (board, stages) = (board_for(tab, "The time-lapse", puzzle), cake_in_order(1, 2).stages)
  cells = puzzle.drawing.grid.cells()

  // This steps to the first frame that has all that comes before a surprise, and looks inside it.
  var frame = "?".repeat(169), round = 0, seen = List<List<Int>>()
  for surprise in [1, 2] {
    while cells.any(cell => stages[cell] < surprise and frame[cell] == '?') {
      round += 1
      tab.type("Round", "{round}")
      frame = board.read().replace(" ", "")
    }

    seen.push(cells.filter(cell => stages[cell] == surprise and frame[cell] != '?'))
  }

  (first, second) = (seen[0].size, seen[1].size)
  expect 0 < first and first != second
  expect report(tab)
    == "{first + second} of 30 circled cells exposed early. "
      + "Surprise 1: {first} of 15 exposed early. Surprise 2: {second} of 15 exposed early. "
      + "{whose_order} See the orange frames. Allow links, or try other clues."
  tab.type("Round", "{puzzle.trace.round_count}")
  expect board.framed() == seen.flat_map(it => it).sorted()
}

test "a lone surprise 3 has the clues and the report of a plain circle" {
  set_time_limit(120s)
  tab = open_still("/")
  loop_on_cake(tab, 3, 4, 10)
  for level in Level.all {
    tab.click(level.label)
    wait(1s)
    expect gift_in(tab.value("Link")).puzzle.clues == cake(Recipe { level }).clues
    expect report(tab)
      == "The surprise comes last. 0 of 35 circled cells exposed early. {whose_order}"
    expect last_figures(tab) == ["Outside 134/134", "Circled 35/35"]
  }
}

test "two surprises that cover everything still have an order, and keep their numbers" {
  set_time_limit(120s)
  tab = open_still("/")
  tab.click("Circle")
  editor_in(tab, 13).drag([(0.1, 0.1), (12.9, 0.1), (12.9, 12.9), (0.1, 12.9)])
  loop_on_cake(tab, 3, 8, 10)
  wait(1s)
  expect report(tab)
    == "The surprises come in order. 0 of 169 circled cells exposed early. "
      + "Surprise 1: 0 of 154 exposed early. Surprise 3: 0 of 15 exposed early. {whose_order}"
}
