import test_tabs { BrowserTab, css, wait }
import ../page_helpers {
  BoardOnPage, board_for, code_in, editor_in, gift_in, loop_on_cake, open_as_friend,
  open_captioned_cake, open_still, punchline, setup, store_marks,
}
import ../rules/helpers { hat, right_marks_but }
import ../rules/recipe { Recipe }
import ../rules/samples { Sample }

with test_tabs

test "a friend who solves the copied link gets the maker's picture and words" {
  maker = open_still("/")
  maker.type("Grid size", "9")
  maker.click("Blank page")
  editor = editor_in(maker, 9)
  editor.drag([(1.5, 1.5), (3.5, 1.5)])
  editor.tap(70)
  maker.click("Circle")
  editor.tap(70)
  maker.type("Title", " For Zoë ")
  maker.type("Message", "Mind the dot.")
  wait(1s)
  maker.click("Copy link")
  sent = maker.copied() else ""
  expect sent == maker.value("Link") and sent.starts_with("http")

  friend = open_as_friend(sent)
  expect friend.texts(css("h1")) == ["For Zoë"]
  board = board_for(friend, "The puzzle", gift_in(sent).puzzle)
  for cell in [10, 11, 12, 70] { board.tap(cell) }
  expect friend.is_visible("Mind the dot.")
  picture = BoardOnPage { tab: friend, target: css(".photo canvas"), side: 9 }
  expect picture.read() == "......... .###..... " + "......... ".repeat(5) + ".......@. ........."
}

test "the link has the clues that the maker chose last, and there's none while those are chosen" {
  tab = open_still("/")
  tab.click("Top hat")
  wait(1s)
  for control in ["Gentle", "Run lengths", "Try other clues"] {
    tab.click(control)
    expect tab.value("Link") == "" and tab.is_disabled("Print a sheet")
    wait(1s)
  }

  recipe = Recipe { level: :gentle, has_runs: false, seed: 1 }
  expect gift_in(tab.value("Link")).puzzle == hat(recipe)
}

test "there's no link while the clues are behind the drawing, or the page is blank" {
  tab = open_still("/")
  tab.click("Letter")
  expect tab.value("Link") == "" and tab.is_disabled("Copy link") and tab.is_disabled("Play it")
  tab.click("Parcel")
  wait(1s)
  expect gift_in(tab.value("Link")).puzzle.drawing == Sample.parcel.drawing()
  tab.click("Blank page")
  wait(1s)
  expect tab.value("Link") == "" and tab.is_disabled("Copy link")
}

test "a sample brings its own message, but never replaces the maker's" {
  tab = open_still("/")
  tab.click("Top hat")
  expect tab.value("Message") == Sample.hat.message
  tab.click("Undo")
  expect tab.value("Message") == Sample.cake.message
  editor_in(tab, 13).tap(0)
  expect tab.value("Message") == ""
  tab.type("Message", "My own words")
  tab.click("Letter")
  tab.click("Blank page")
  expect tab.value("Message") == "My own words"
}

test "the maker can play the puzzle, and come back to the same one" {
  tab = open_still("/")
  tab.click("Letter")
  wait(1s)
  sent = tab.value("Link")
  tab.click("Play it")
  expect tab.texts(css("h1")) == ["A puzzle for you"] and code_in(tab.address()) == code_in(sent)
  tab.back()
  expect tab.value("Link") == sent and tab.title() == "A Drawing Worth Deducing"
}

test "a title and a message are sent without their outer spaces, and blank ones have stand-ins" {
  set_time_limit(120s)
  maker = open_still("/")
  for field in ["Title", "Message"] { maker.type(field, "   ") }
  sent = gift_in(maker.value("Link"))
  expect sent.title == "" and sent.message == ""
  friend = open_as_friend(maker.value("Link"))
  expect friend.texts(css("h1")) == ["A puzzle for you"]
  board = board_for(friend, "The puzzle", sent.puzzle)
  store_marks(board, right_marks_but(sent.puzzle.drawing, _ => false))
  expect friend.texts(css(".photo h2")) == ["Solved!"]
  maker.type("Message", "  Hi  ")
  expect gift_in(maker.value("Link")).message == "Hi"
}

test "wherever a message is shown, it has the lines that the maker typed" {
  set_time_limit(120s)
  tab = open_still("/")
  tab.click("Blank page")
  editor_in(tab, 13).tap(0)
  wait(1s)
  board = board_for(tab, "The puzzle", gift_in(tab.value("Link")).puzzle)
  is_on_paper = each(false, true)
  heights = ["Zip", "Zip\nZap", "Zip\n\nZap", "Zip\nZap \n Zop\nZup"].map(message => {
    tab.type("Message", message)
    tab.click(if is_on_paper { "Print a sheet" } else { "Play it" })
    if is_on_paper { tab.click("Add a page with the answer") } else { board.tap(0) }
    height = tab.bounding_box(css(".paper .message, .photo h2")).height
    if is_on_paper { tab.click("Close") } else { tab.back() }
    height
  })

  // The finished picture is tilted, which adds the same to each height.
  line = heights[1] - heights[0]
  expect line > 20.0
  expect heights.map(height => ((height - heights[0]) / line).round()) == [0.0, 1.0, 2.0, 3.0]
}

test "captions travel in the link, but an empty surprise's stays with the maker" {
  set_time_limit(120s)
  tab = open_captioned_cake()
  sent = tab.value("Link")
  expect gift_in(sent).captions == [setup, punchline, ""]
  expect tab.is_visible("Surprise 3 is empty, so this isn't sent.")
  tab.type("Caption for surprise 3", "")
  expect tab.value("Link") == sent
  tab.type("Caption for surprise 3", "Unused")
  tab.reload()
  loop_on_cake(tab, 3, 4, 6)
  wait(1s)
  expect gift_in(tab.value("Link")).captions == ["", punchline, "Unused"]
  tab.click("Blank page")
  expect tab.value("Caption for surprise 1") == setup
}

test "a caption has up to 60 characters" {
  tab = open_still("/")
  expect tab.attribute("Caption for surprise {each(1, 2, 3)}", "maxlength") == "60"
}

fn caption_fields(tab: BrowserTab) -> List<Text> {
  [1, 2, 3].map(number => tab.value("Caption for surprise {number}"))
}

test "a sample brings its own captions, which go when it changes, and never replace the maker's" {
  set_time_limit(120s)
  tab = open_still("/")
  tab.click("Nest")
  wait(1s)
  expect caption_fields(tab) == ["Someone new is on the way.", "Make that two.", ""]
  expect gift_in(tab.value("Link")).captions == Sample.nest.captions()
  expect tab.has_text(css("#report"), "The surprises come in order.")
  tab.type("Caption for surprise 2", "Mine")
  editor_in(tab, 15).tap(0)
  expect caption_fields(tab) == ["", "Mine", ""] and tab.value("Message") == ""
  tab.click("Undo")
  expect caption_fields(tab) == ["Someone new is on the way.", "Mine", ""]
}

test "a sample's words go when only its circles change, and Undo brings them back" {
  set_time_limit(120s)
  tab = open_still("/")
  for control in ["Nest", "Circle"] { tab.click(control) }
  editor_in(tab, 15).tap(3 * 15)
  wait(1s)
  expect gift_in(tab.value("Link")).puzzle.drawing.shaded == Sample.nest.drawing().shaded
  expect caption_fields(tab) == ["", "", ""] and tab.value("Message") == ""
  tab.click("Undo")
  expect caption_fields(tab) == ["Someone new is on the way.", "Make that two.", ""]
  expect tab.value("Message") == "Twins, due in June. Start knitting."
}
