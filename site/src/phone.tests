// What can be seen and reached on a phone, which has larger buttons than a window of its size.
import test_tabs { BoundingBox, BrowserTab, css, open_blank_tab, wait }
import ./page_helpers { BoardOnPage, board_for, gift_in, store_marks }
import ./player/desk { right_marks_but }
import ./rules/drawing { Drawing }

with test_tabs

data Phone { tab: BrowserTab, width: Int, height: Int }

fn open_phone(size: (Int, Int), address: Str = "/") -> Phone {
  tab = open_blank_tab(browser: "phone")
  tab.add_touch_screen()
  tab.set_reduced_motion(true)
  tab.resize(size.0, size.1)
  tab.visit(address)
  wait(1s)
  Phone { tab, width: size.0, height: size.1 }
}

fn Phone.window(self) -> BoundingBox {
  BoundingBox { x: 0.0, y: 0.0, width: F64(@width), height: F64(@height) }
}

// A page scrolls by whole pixels, so an edge may be half of one out.
fn holds(outer: BoundingBox, inner: BoundingBox) -> Bool {
  holds_across(outer, inner)
    and outer.y - 0.5 <= inner.y
    and inner.y + inner.height <= outer.y + outer.height + 0.5
}

fn holds_across(outer: BoundingBox, inner: BoundingBox) -> Bool {
  outer.x - 0.5 <= inner.x and inner.x + inner.width <= outer.x + outer.width + 0.5
}

fn Phone.shows(self, target: Str) -> Bool {
  @tab.bounding_boxes(target).all(box => holds(@window(), box))
}

fn Phone.player(self) -> (BoardOnPage, Drawing) {
  puzzle = gift_in(@tab.address()).puzzle
  (board_for(@tab, "The puzzle", puzzle), puzzle.drawing)
}

test "neither screen is wider than a narrow phone, and the last buttons are whole" {
  phone = open_phone(each((320, 568), (360, 640), (375, 553)))
  tab = phone.tab
  expect not tab.overflows_horizontally(css("html"))
  expect holds_across(phone.window(), tab.bounding_box("Redo"))
  tab.tap("Play it")
  expect not tab.overflows_horizontally(css("html"))
  for control in ["Undo", "Start over"] {
    expect holds_across(phone.window(), tab.bounding_box(control))
  }
}

test "the nest's first caption appears in view on a narrow phone, and doesn't move the board" {
  set_time_limit(120s)
  phone = open_phone((360, 560))
  tab = phone.tab
  tab.tap("Nest")
  wait(1s)
  tab.tap("Play it")
  (board, drawing) = phone.player()
  store_marks(board, right_marks_but(drawing, cell => cell == 106 or drawing.stages[cell] == 2))
  place = tab.bounding_box(board.target)
  tab.finger_down(board.target, board.pixel(1.5), board.pixel(7.5))
  tab.finger_up()
  expect tab.texts(css(".earned p")) == ["Someone new is on the way."]
  expect phone.shows(css(".earned")) and tab.bounding_box(board.target) == place

  // A real phone also lengthens a page that's too wide, which puts a caption below its screen.
  expect not tab.overflows_horizontally(css("html"))
}
