import test_tabs { css, wait }
import ./page_helpers { crash, editor_in, open_still }
import ./rules/helpers { small_gift }

with test_tabs

test "the keys undo and redo a stroke, but leave a text field's own undo alone" {
  tab = open_still("/")
  board = editor_in(tab, 13)
  board.tap(0)
  tab.press("ctrl+z")
  expect board.read().starts_with("...#")
  tab.press("ctrl+shift+z")
  expect board.read().starts_with("#..#")
  tab.press_in("Title", "ctrl+z")
  expect board.read().starts_with("#..#")
}

test "a player can solve by keyboard, and undo by it too" {
  tab = open_still("/")
  tab.click("Play it")
  for key in ["space", "right", "shift+enter"] { tab.press_in(css(".touchable"), key) }
  expect tab.is_visible("2 of 169 cells marked")
  tab.press("ctrl+z")
  expect tab.is_visible("1 of 169 cells marked")
}

test "a link that was cut short says so, and leads to the maker's screen" {
  tab = open_still("/#play={small_gift().code()[..30]}")
  expect tab.texts(css("h1")) == ["This link is damaged"]
  tab.click("Make a puzzle of your own")
  expect tab.is_visible("Pen")
}

test "random clicks, keys and reloads break neither screen" {
  set_time_limit(120s)
  tab = open_still("/")
  tab.set_frame_rate(2)
  if each(false, true) { tab.click("Play it") }
  tab.run_random_steps(40)
  wait(1s)
  expect tab.count(css("h1")) >= 1
}

test "a crash of the browser loses nothing that was done on either screen" {
  set_time_limit(120s)
  tab = open_still("/")
  for control in ["Letter", "Gentle", "Run lengths", "Try other clues"] { tab.click(control) }
  for field in ["Title", "Message"] { tab.type(field, "My {field}") }
  wait(1s)
  link = tab.value("Link")
  tab.click("Play it")
  tab.press_in(css(".touchable"), "space")
  crash(tab)
  expect tab.is_visible("1 of 121 cells marked")
  tab.click("Make your own")
  wait(1s)
  expect tab.value("Link") == link and tab.is_enabled("Undo")
}
