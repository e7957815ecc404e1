// Lets a page test use a phone, which has larger buttons than a window of its size, and ask what
// can be seen on it.
import test_tabs { BoundingBox, BrowserTab, css, open_blank_tab, wait }
import ./page_helpers { BoardOnPage, address_of, board_for, gift_in, loop_on_cake }
import ./rules/drawing { Drawing }
import ./rules/helpers { hat, wordless }
import ./rules/puzzle { Puzzle }

pub data Phone { tab: BrowserTab, width: Int, height: Int }

pub fn open_phone(size: (Int, Int), address: Str = "/") -> Phone {
  tab = open_blank_tab(browser: "phone")
  tab.add_touch_screen()
  tab.set_reduced_motion(true)
  tab.resize(size.0, size.1)
  tab.visit(address)
  wait(1s)
  Phone { tab, width: size.0, height: size.1 }
}

pub fn open_on_phone(puzzle: Puzzle, size: (Int, Int) = (412, 780)) -> Phone {
  open_phone(size, address_of(wordless(puzzle)))
}

// The maker's screen for the cake, with three surprises and the widest words that the fields hold.
pub fn open_wordy_cake() -> Phone {
  phone = open_phone((412, 780))
  tab = phone.tab
  loop_on_cake(tab, 1, 1, 13, first_row: 1, last_row: 4)
  loop_on_cake(tab, 2, 4, 6)
  loop_on_cake(tab, 3, 8, 10)
  for surprise in 1..=3 {
    tab.type("Caption for surprise {surprise}", "WWWWWWWWW ".repeat(6))
  }

  tab.type("Title", "W".repeat(60))
  tab.type("Message", "W".repeat(160))
  wait(1s)
  phone
}

pub fn Phone.player(self) -> (BoardOnPage, Drawing) {
  puzzle = gift_in(@tab.address()).puzzle
  (board_for(@tab, "The puzzle", puzzle), puzzle.drawing)
}

pub const zoom_frame = css(".zoom-frame")

// All of the frame is in this window, so only the frame can hide a cell.
pub fn open_hat_on_phone() -> (Phone, BoardOnPage) {
  phone = open_on_phone(hat(), size: (390, 800))
  phone.tab.set_reduced_motion(false)
  expect phone.shows(zoom_frame)
  (phone, phone.player().0)
}

// A diagonal swipe within Zoom's frame.
pub fn swipe(board: BoardOnPage, from: F64, to: F64) {
  board.tab.finger_down(zoom_frame, from, from)
  board.tab.finger_move(zoom_frame, to, to)
  board.tab.finger_up()
  wait(1s)
}

pub fn touch(board: BoardOnPage, x: F64, y: F64) {
  board.tab.finger_down(board.target, board.pixel(x), board.pixel(y))
  board.tab.finger_up()
  wait(1s)
}

// Upright and then sideways, from the smallest up, and on each side of where the layout changes.
const sizes: List<(Int, Int)> = [
  (320, 320), (320, 568), (360, 560), (375, 553), (390, 664), (410, 780), (417, 720), (440, 830),
  (480, 500), (360, 320), (559, 320), (560, 320), (560, 350), (600, 480), (667, 375), (768, 480),
  (769, 427), (769, 512), (844, 320), (844, 390), (932, 430), (1096, 411),
]

pub fn Phone.on_every_size(self, check: fn(Phone), also: [(Int, Int)] = []) {
  for (width, height) in also + sizes {
    @tab.resize(width, height)
    check(Phone { tab: @tab, width, height })
  }
}

pub fn Phone.window(self) -> BoundingBox {
  BoundingBox { x: 0.0, y: 0.0, width: F64(@width), height: F64(@height) }
}

// A page scrolls by whole pixels, so an edge may be half of one out.
fn holds(outer: BoundingBox, inner: BoundingBox) -> Bool {
  holds_across(outer, inner)
    and outer.y - 0.5 <= inner.y
    and inner.y + inner.height <= outer.y + outer.height + 0.5
}

pub fn holds_across(outer: BoundingBox, inner: BoundingBox) -> Bool {
  outer.x - 0.5 <= inner.x and inner.x + inner.width <= outer.x + outer.width + 0.5
}

pub fn Phone.shows(self, target: Str) -> Bool {
  @tab.bounding_boxes(target).all(box => holds(@window(), box))
}

// Whether all of one of these cells is inside Zoom's frame and the window, with neither a caption
// nor a hint over it.
pub fn Phone.shows_any(self, board: BoardOnPage, cells: [Int]) -> Bool {
  (canvas, frame) = (@tab.bounding_box(board.target), @tab.bounding_box(zoom_frame))
  notes = css(".earned-captions:has(p), .hint")
  covers = if @tab.count(notes) == 0 { [] } else { @tab.bounding_boxes(notes) }
  (corner, width) = (board.pixel(0.0), board.cell_width())
  cells.any(cell => {
    x = canvas.x + corner + width * F64(cell % board.side)
    y = canvas.y + corner + width * F64(cell / board.side)
    box = BoundingBox { x, y, width, height: width }
    is_in_frame = frame.x <= x <= frame.x + frame.width - width
      and frame.y <= y <= frame.y + frame.height - width
    is_in_frame and holds(@window(), box) and not covers.any(cover => cover.overlaps(box))
  })
}
