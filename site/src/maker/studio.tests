import test_tabs { wait }
import ../page_helpers { editor_in, open_still }

with test_tabs

test "a reload keeps the drawing, the difficulty and the words, and so the same link" {
  tab = open_still("/")
  tab.click("Letter")
  editor_in(tab, 11).tap(0)
  tab.click("Gentle")
  tab.click("Try other clues")
  tab.type("Title", "For Sam")
  tab.type("Message", "Hello")
  wait(1s)
  link = tab.value("Link")
  tab.reload()
  wait(1s)
  expect link != "" and tab.value("Link") == link and tab.value("Title") == "For Sam"
}

test "two tabs work on one drawing, and neither can undo the other's stroke" {
  (first, second) = (open_still("/"), open_still("/"))
  editor_in(first, 13).tap(0)
  wait(1s)
  editor_in(second, 13).tap(1)
  wait(1s)
  expect editor_in(first, 13).read().starts_with("##.#") and first.is_disabled("Undo")
  expect first.value("Link") == second.value("Link")
}

test "drawing goes on when the browser's storage is full" {
  tab = open_still("/")
  tab.set_storage_full(true)
  editor_in(tab, 13).tap(0)
  editor_in(tab, 13).tap(1)
  expect editor_in(tab, 13).read().starts_with("##.#")
}

test "saved work that can't be read gives way to the cake" {
  tab = open_still("/")
  tab.store(:local, "work", each("[", `{"drawing": "#x"}`))
  tab.reload()
  expect tab.is_visible("35 circled")
}

test "a drawing outlasts a look at a sample and a reload" {
  tab = open_still("/")
  editor_in(tab, 13).tap(0)
  tab.click("Parcel")
  tab.reload()
  tab.press("ctrl+z")
  expect editor_in(tab, 13).read().starts_with("#..#..#..#...")
}
