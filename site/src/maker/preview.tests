import test_tabs { BrowserTab, css, wait }
import ../page_helpers { editor_in, open_still }

with test_tabs

fn report(tab: BrowserTab) -> Text { tab.texts(css("#report")).join("") }

const whose_order =
  "That's in the order shown. Someone who follows one thread may get there sooner."

test "the cake's surprise comes last" {
  tab = open_still("/")
  expect report(tab)
    == "The surprise comes last. 0 of 35 circled cells exposed early. {whose_order}"
}

test "with only run lengths it comes early, and that count too is for the order shown" {
  tab = open_still("/")
  for kind in ["Neighborhood counts", "Same-color links"] { tab.click(kind) }
  wait(1s)
  expect report(tab)
    == "22 of 35 circled cells exposed early. {whose_order} "
      + "See the orange frames. Allow links, or try other clues."
}

test "the report never describes a drawing that has since changed" {
  tab = open_still("/")
  tab.click("Circle")
  editor_in(tab, 13).tap(0)
  expect report(tab) == "Choosing clues…"
  room = tab.bounding_box(css("#report"))
  wait(1s)
  expect tab.bounding_box(css("#report")) == room
  expect report(tab)
    == "The surprise comes last. 0 of 36 circled cells exposed early. {whose_order}"
}

test "a blank page, an empty circle and a circle round everything are each explained" {
  tab = open_still("/")
  tab.click("Blank page")
  wait(1s)
  expect tab.is_visible("Draw something, and its puzzle will appear here.") and report(tab) == ""
  board = editor_in(tab, 13)
  board.tap(20)
  wait(1s)
  expect report(tab) == "Nothing is circled, so nothing is held back."
  tab.click("Circle")
  board.drag([(0.1, 0.1), (12.9, 0.1), (12.9, 12.9), (0.1, 12.9)])
  wait(1s)
  expect report(tab) == "It's all circled, so nothing can come first."
}
