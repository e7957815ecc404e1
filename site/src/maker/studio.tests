import test_tabs { BrowserTab, TabStorageArea, wait }
import ../page_helpers { crash, editor_in, gift_in, head_start_chosen, head_start_told, open_still }

with test_tabs

const stripes = List.filled(9, "#.#.#.#.#").join(" ")

test "a reload keeps the drawing, the difficulty and the words, and so the same link" {
  tab = open_still("/")
  tab.click("Letter")
  editor_in(tab, 11).tap(0)
  tab.click("Gentle")
  tab.click("Try other clues")
  tab.type("Title", "For Sam")
  tab.type("Message", "Hello")
  wait(1s)
  link = tab.value("Link")
  tab.reload()
  wait(1s)
  expect link != "" and tab.value("Link") == link and tab.value("Title") == "For Sam"
}

test "two tabs work on one drawing, and share its Undo and Redo" {
  set_time_limit(120s)
  (first, second) = (open_still("/"), open_still("/"))
  editor_in(first, 13).tap(0)
  wait(1s)
  editor_in(second, 13).tap(1)
  wait(1s)
  expect editor_in(first, 13).read().starts_with("##.#")
  expect first.value("Link") == second.value("Link")
  first.click("Undo")
  wait(1s)
  expect editor_in(second, 13).read().starts_with("#..#")
  second.click("Redo")
  wait(1s)
  expect editor_in(first, 13).read().starts_with("##.#")
}

test "a tab that missed another's drawing doesn't erase it for good" {
  tab = open_still("/")
  tab.store(:unsent, "work", `{"drawing": "` + stripes + `"}`, is_heard: false)
  editor_in(tab, 13).tap(0)
  tab.click("Undo")
  expect editor_in(tab, 9).read() == stripes
}

test "drawing goes on when the browser's storage is full" {
  tab = open_still("/")
  tab.set_storage_full(true)
  editor_in(tab, 13).tap(0)
  editor_in(tab, 13).tap(1)
  expect editor_in(tab, 13).read().starts_with("##.#")
  tab.click("Undo")
  expect editor_in(tab, 13).read().starts_with("#..#")
}

test "saved work that can't be read gives way to the cake" {
  tab = open_still("/")
  tab.store(each(TabStorageArea.local, :unsent), "work", each("[", `{"drawing": "#x"}`))
  tab.reload()
  expect tab.is_visible("35 circled")
}

test "a drawing outlasts a look at a sample and a reload" {
  tab = open_still("/")
  editor_in(tab, 13).tap(0)
  tab.click("Parcel")
  tab.reload()
  tab.press("ctrl+z")
  expect editor_in(tab, 13).read().starts_with("#..#..#..#...")
}

type Interruption = reload | new_tab | title_in_another_tab

// Returns the tab in which the maker goes on.
fn interrupted(tab: BrowserTab, interruption: Interruption, step: Int) -> BrowserTab {
  match interruption {
    :reload => tab.reload()
    :new_tab => {
      tab.close()
      return open_still("/")
    }
    :title_in_another_tab => {
      other = open_still("/")
      other.type("Title", "Step {step}")
      other.close()
    }
  }

  wait(1s)
  tab
}

fn shown_in(tab: BrowserTab) -> Text {
  editor_in(tab, tab.value("Grid size").to_int() else panic("it's a number")).read()
}

test "Undo and Redo bring back every drawing, whatever replaced it and whatever came between" {
  set_time_limit(4m)
  interruption = each(Interruption.all)
  var tab = open_still("/")
  var versions: List<Text> = [shown_in(tab)]
  for control in ["Pen", "Grid size", "Parcel", "Circle", "Blank page"] {
    if control == "Grid size" { tab.type(control, "9") } else { tab.click(control) }
    if control is "Pen" | "Circle" { editor_in(tab, 13).tap(0) }
    versions.push(shown_in(tab))
  }

  expect Set.of(versions).size == versions.size
  for step, (button, expected) in [("Undo", versions.reversed()), ("Redo", versions)] {
    tab = interrupted(tab, interruption, step)
    for version in expected[1..] {
      expect tab.is_enabled(button)
      tab.click(button)
      expect shown_in(tab) == version
    }

    expect tab.is_disabled(button)
  }
}

test "a drawing outlasts a crash of the browser" {
  tab = open_still("/")
  editor_in(tab, 13).tap(0)
  crash(tab)
  expect editor_in(tab, 13).read().starts_with("#..#")
}

test "work that an earlier version of the page saved is carried on" {
  tab = open_still("/")
  tab.store(:local, "work", `{"title": "For Sam", "drawing": "` + stripes + `"}`)
  tab.reload()
  editor_in(tab, 9).tap(1)
  crash(tab)
  expect editor_in(tab, 9).read() == "##{stripes[2..]}" and tab.value("Title") == "For Sam"
}

test "older saved work opens with its circle as surprise 1, in each of its steps of Undo too" {
  tab = open_still("/")
  (earlier, shown, later) = ("o@{stripes[2..]}", "@o{stripes[2..]}", "oo{stripes[2..]}")
  history = `{"earlier": ["", "` + earlier + `"], "later": ["` + later + `"]}`
  tab.store(
    :unsent,
    "work",
    `{"message": "Hi", "drawing": "` + shown + `", "history": ` + history + `}`,
  )
  tab.reload()
  expect shown_in(tab) == shown.replace("@", "#") and tab.value("Message") == "Hi"
  expect tab.value("Caption for surprise 1") == ""
  for (button, drawing) in [("Redo", later), ("Undo", shown), ("Undo", earlier)] {
    tab.click(button)
    wait(1s)
    expect gift_in(tab.value("Link")).puzzle.drawing.to_text() == drawing
  }
}

test "older saved work has no head start" {
  tab = open_still("/")
  tab.store(:unsent, "work", `{"title": "For Sam", "recipe": {"level": "gentle"}}`)
  tab.reload()
  wait(1s)
  expect tab.value("Title") == "For Sam"
    and head_start_chosen(tab) == ["None"]
    and head_start_told(tab) == ""
}
