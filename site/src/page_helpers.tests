// Lets a page test use a board as a person does: by pointing at it, and by looking at its pixels.
import test_tabs { BoundingBox, BrowserTab, TestColor, css, open_blank_tab, wait }
import ./rules/gift { Gift }
import ./rules/helpers { every_kind, small_gift, wordless }
import ./rules/mark { Mark }
import ./rules/puzzle { Puzzle }

// `inset` is how far the grid is from the canvas's top and left, in cells.
pub data BoardOnPage { tab: BrowserTab, target: Text, side: Int, inset: F64 = 0.15 }

pub fn editor_in(tab: BrowserTab, side: Int) -> BoardOnPage {
  BoardOnPage { tab, target: css(`canvas[aria-label="Your drawing"]`), side }
}

pub fn BoardOnPage.pixel(self, cells: F64) -> F64 {
  (@inset + cells) * @tab.bounding_box(@target).width / (@inset + F64(@side) + 0.15)
}

pub fn BoardOnPage.cell_width(self) -> F64 { @pixel(1.0) - @pixel(0.0) }

// These take cells from the grid's corner, across and then down.
pub fn BoardOnPage.point_at(self, x: F64, y: F64) { @tab.point_at(@target, @pixel(x), @pixel(y)) }

pub fn BoardOnPage.drag(self, path: [(F64, F64)]) {
  for i, (x, y) in path {
    @point_at(x, y)
    if i == 0 { @tab.pointer_down() }
  }

  @tab.pointer_up()
}

pub fn BoardOnPage.tap(self, cell: Int) {
  @drag([(F64(cell % @side) + 0.5, F64(cell / @side) + 0.5)])
}

pub fn BoardOnPage.color_at(self, x: F64, y: F64) -> TestColor {
  @tab.color_at(@target, @pixel(x), @pixel(y))
}

// The cells in reading order: "@" is a finished surprise, "#" is ink, "." is white, "?" is
// undecided, and "o" is a circled white cell. Surprises 2 and 3 have "B" and "b", and "C" and "c".
// It looks near each cell's bottom right corner, where no clue is drawn.
pub fn BoardOnPage.read(self) -> Text {
  (corner, cell_width) = (@pixel(0.78), @cell_width())
  var rows = List<Text>()
  for row in 0..@side {
    colors = List.filled_by(@side, column => {
      @tab.color_at(@target, corner + F64(column) * cell_width, corner + F64(row) * cell_width)
    })

    rows.push(colors.map(color => symbol_of(color)).join(""))
  }

  rows.join(" ")
}

fn symbol_of(color: TestColor) -> Text {
  match (color.r, color.g, color.b) {
    (0x23, 0x25, 0x3d) => "#"
    (0xff, 0xff, 0xff) => "."
    (0xdd, 0xd5, 0xc4) => "?"
    (0xff, 0xe4, 0xdc) => "o"
    (0xe0, 0x4e, 0x39) => "@"
    (0xee, 0xdc, 0xff) => "b"
    (0xa1, 0x42, 0xe0) => "B"
    (0xd6, 0xf5, 0xd6) => "c"
    (0x1f, 0x9d, 0x45) => "C"
    else => "!"
  }
}

// A board that shows a puzzle has a margin, with room for the most numbers that a run clue has.
pub fn board_for(tab: BrowserTab, label: Str, puzzle: Puzzle) -> BoardOnPage {
  most = puzzle.clues
    .filter_map(clue => if clue is :runs(_, lengths) { max(lengths.size, 1) } else { none })
    .max()
  BoardOnPage {
    tab,
    target: css("canvas[aria-label=\"{label}\"]"),
    side: puzzle.drawing.grid.side,
    inset: most.map(numbers => 0.3 + 0.62 * F64(numbers)) else 0.15,
  }
}

// With reduced motion the time-lapse doesn't play by itself, which saves a test from drawing it.
pub fn open_still(address: Str, browser: Str = "tab") -> BrowserTab {
  tab = open_blank_tab(browser: browser)
  tab.set_reduced_motion(true)
  tab.visit(address)
  wait(1s)
  tab
}

// A friend's browser has none of the maker's storage.
pub fn open_as_friend(link: Str) -> BrowserTab {
  open_still("/#play={code_in(link)}", browser: "friend")
}

pub fn open_player(gift: Gift) -> BoardOnPage {
  board_for(open_still(address_of(gift)), "The puzzle", gift.puzzle)
}

pub fn open_small() -> BoardOnPage { open_player(small_gift()) }
pub fn open_every_kind() -> BoardOnPage { open_player(every_kind()) }

// The screen is a sharp one, so that the smallest letters have enough pixels to read.
pub fn open_sharp(address: Str) -> BrowserTab {
  tab = open_still(address)
  tab.resize(1280, 800, pixel_ratio: 5.0)
  tab.reload()
  wait(1s)
  tab
}

pub fn open_sharp_player(puzzle: Puzzle) -> BoardOnPage {
  board_for(open_sharp(address_of(wordless(puzzle))), "The puzzle", puzzle)
}

// Sets all of a player's marks at once, as another tab would. The tap has the page choose their
// key.
pub fn store_marks(board: BoardOnPage, marks: [Mark]) {
  board.tap(0)
  key = board.tab.stored_keys(:unsent).first_where(it => it.starts_with("marks"))
    else panic("the tap was saved")
  board.tab.store(:unsent, key, "\"{mark.text_of(marks)}\"")
  wait(1s)
}

// Whether Start over's question is up.
pub fn is_asking(board: BoardOnPage) -> Bool {
  board.tab.count(css("dialog"), showing: "Clear all your marks?") == 1
}

// What a screen reader is told of the cell under the cursor, after these keys.
pub fn BoardOnPage.told_after(self, keys: [Str]) -> Text {
  @tab.focus(@target)
  for key in keys { @tab.press(key) }
  @tab.texts(css(".cell-speech[role=status]")).join("")
}

// The cells that have an orange frame.
pub fn BoardOnPage.framed(self) -> List<Int> {
  (corner, cell_width) = (@pixel(0.0), @cell_width())
  List.filled_by(@side * @side, cell => cell).filter(cell => {
    (x, y) = (F64(cell % @side) + 0.93, F64(cell / @side) + 0.8)
    color = @tab.color_at(@target, corner + x * cell_width, corner + y * cell_width)
    (color.r, color.g, color.b) == (0xf5, 0xa3, 0x00)
  })
}

// A browser that's killed can lose the last minute of what was saved in :local, and here that's all
// of it. Stet puts back what was in :unsent.
pub fn crash(tab: BrowserTab) {
  wait(1s)
  for key in tab.stored_keys(:local) { tab.store(:local, key, none, is_heard: false) }
  tab.reload()
  wait(1s)
}

// Circles these columns, counting from 1. Rows 7 to 11 are where the cake has its age.
pub fn loop_on_cake(
  tab: BrowserTab,
  surprise: Int,
  first_column: Int,
  last_column: Int,
  first_row: Int = 7,
  last_row: Int = 11,
) {
  tab.click("Circle")
  tab.click("Surprise {surprise}")
  (left, right) = (F64(first_column - 1), F64(last_column))
  (top, bottom) = (F64(first_row - 1), F64(last_row))
  editor_in(tab, 13).drag([(left, top), (right, top), (right, bottom), (left, bottom)])
}

// The maker's screen, with the cake's 4 and its 0 as these two surprises.
pub fn open_cake_in_order(four: Int = 1, zero: Int = 2) -> BrowserTab {
  tab = open_still("/")
  loop_on_cake(tab, four, 4, 6)
  loop_on_cake(tab, zero, 8, 10)
  wait(1s)
  tab
}

// What the maker is told of the head start, and which choice is pressed.
pub fn head_start_told(tab: BrowserTab) -> Text {
  tab.texts(css(".head-start [role=status]")).join("")
}

pub fn head_start_chosen(tab: BrowserTab) -> List<Text> {
  tab.texts(css(".head-start [aria-pressed=true]"))
}

pub const setup = "You don't look a day over four."
pub const punchline = "Oh. There's more."

// The same, with a caption for each of the two, one for the empty third, and a message.
pub fn open_captioned_cake() -> BrowserTab {
  tab = open_cake_in_order()
  for at, caption in [setup, punchline, "Unused"] {
    tab.type("Caption for surprise {at + 1}", caption)
  }

  tab.type("Message", "Happy birthday!")
  tab
}

pub fn address_of(gift: Gift) -> Text { "/#play={gift.code()}" }

pub fn gift_in(address: Str) -> Gift {
  Gift.from_code(code_in(address)) else panic("the link is damaged")
}

pub fn code_in(address: Str) -> Text {
  address.cut_text("#play=").1 else panic("that isn't a puzzle's link")
}

// The boxes by which a test tells one layout from another.
pub data MakerLayout { drawing: BoundingBox, time_lapse: BoundingBox, difficulty: BoundingBox }
pub data PlayerLayout { title: BoundingBox, board: BoundingBox, instructions: BoundingBox }

pub fn maker_layout(tab: BrowserTab) -> MakerLayout {
  MakerLayout {
    drawing: tab.bounding_box(css(`canvas[aria-label="Your drawing"]`)),
    time_lapse: tab.bounding_box(css(`canvas[aria-label="The time-lapse"]`)),
    difficulty: tab.bounding_box(css("[aria-labelledby=tune-title]")),
  }
}

pub fn player_layout(tab: BrowserTab) -> PlayerLayout {
  PlayerLayout {
    title: tab.bounding_box(css("h1")),
    board: tab.bounding_box(css("canvas")),
    instructions: tab.bounding_box(css(".panel:has(.legend)")),
  }
}

pub fn is_left_of(a: BoundingBox, b: BoundingBox) -> Bool { a.x + a.width <= b.x }
pub fn is_above(a: BoundingBox, b: BoundingBox) -> Bool { a.y + a.height <= b.y }

pub fn are_side_by_side(left: BoundingBox, right: BoundingBox) -> Bool {
  is_left_of(left, right) and not is_above(left, right) and not is_above(right, left)
}
