import test_tabs { BrowserTab, css, open_blank_tab, open_tab, wait }
import ../page_helpers {
  BoardOnPage, editor_in, gift_in, loop_on_cake, open_cake_in_order, open_still,
}
import ../rules/helpers { cake_in_order }
import ../rules/samples { Sample }

with test_tabs

fn blank_page() -> BoardOnPage {
  tab = open_tab("/")
  tab.type("Grid size", "9")
  tab.click("Blank page")
  editor_in(tab, 9)
}

// The top three rows are all that most of these tests draw on.
fn top(board: BoardOnPage) -> Text { board.read().first_bytes(29) }

const untouched = "......... ......... ........."

test "the page opens with the cake, and its circle" {
  tab = open_tab("/")
  expect editor_in(tab, 13).read() == Sample.cake.drawing().to_text().replace("@", "#")
  expect tab.is_visible("35 circled")
}

test "the pen draws, the eraser rubs out, and each stroke is one step to undo" {
  board = blank_page()
  board.drag([(1.5, 0.5), (5.5, 0.5), (5.5, 2.5)])
  board.tab.click("Eraser")
  board.drag([(2.5, 0.5), (3.5, 0.5)])
  expect top(board) == ".#..##... .....#... .....#..."
  board.tab.click("Undo")
  expect top(board) == ".#####... .....#... .....#..."
  board.tab.click("Undo")
  expect top(board) == untouched
  board.tab.click("Redo")
  expect top(board) == ".#####... .....#... .....#..."
}

test "a loop circles what's inside it, and leaves the ink alone" {
  board = blank_page()
  board.tap(11)
  board.tab.click("Circle")
  board.drag([(1.1, 0.1), (4.0, 0.1), (4.0, 2.0), (1.1, 2.0)])
  board.tap(21)
  expect top(board) == ".ooo..... .o#o..... ...o....."
  expect board.tab.is_visible("7 circled")
}

test "the keyboard can draw, and rub out with Shift" {
  board = blank_page()
  for key in ["up", "right", "space", "down", "space", "right", "space", "shift+space"] {
    board.tab.press_in(board.target, key)
  }

  expect board.tab.texts(css(".sr-only[role=status]")).has("Row 2, column 3: blank")
  board.tab.focus("Pen")
  expect top(board) == ".#....... .#....... ........."
}

test "a stroke shows while it's made, and Escape takes it back" {
  board = blank_page()
  board.point_at(0.5, 0.5)
  board.tab.pointer_down()
  board.point_at(2.5, 0.5)
  expect top(board) == "###...... ......... ........."
  board.tab.press("escape")
  board.tab.pointer_up()
  expect top(board) == untouched
}

test "a second finger doesn't join a stroke, and an interrupted one draws nothing" {
  tab = open_blank_tab()
  tab.add_touch_screen()
  tab.visit("/")
  board = editor_in(tab, 13)
  before = board.read()
  tab.finger_down(board.target, board.pixel(0.5), board.pixel(1.5))
  tab.finger_down(board.target, board.pixel(9.5), board.pixel(1.5), finger: 2)
  tab.finger_move(board.target, board.pixel(11.5), board.pixel(1.5), finger: 2)
  tab.finger_up(finger: 2)
  expect board.read().words().list()[1] == "#............"
  tab.cancel_touch()
  expect board.read() == before and tab.is_disabled("Undo")
}

test "a smaller grid cuts the picture's edges off, and Undo brings them back" {
  tab = open_tab("/")
  before = editor_in(tab, 13).read()
  tab.type("Grid size", "9")
  expect top(editor_in(tab, 9)) == ".#..#..#. .#..#..#. #########"
  tab.click("Undo")
  expect editor_in(tab, 13).read() == before and tab.value("Grid size") == "13"
}

test "a stroke that's cut off by leaving the screen is forgotten" {
  tab = open_still("/")
  board = editor_in(tab, 13)
  tab.click("Play it")
  tab.back()
  board.point_at(0.5, 0.5)
  tab.pointer_down()
  tab.forward()
  tab.pointer_up()
  tab.back()
  board.tap(1)
  expect board.read().starts_with(".#.#")
}

// The drawing that the page would send.
fn drawing_in(tab: BrowserTab) -> Drawing {
  wait(1s)
  gift_in(tab.value("Link")).puzzle.drawing
}

fn sizes_in(tab: BrowserTab) -> List<Int> {
  stages = drawing_in(tab).stages
  [1, 2, 3].map(number => stages.count(stage => stage == number))
}

test "Circle starts on surprise 1, and comes back to the one that was chosen" {
  tab = open_still("/")
  expect not tab.is_visible("Surprise 1")
  tab.click("Circle")
  expect tab.texts(css("[aria-label='Surprise to circle'] [aria-pressed=true]")) == ["Surprise 1"]
  for button in ["Surprise 3", "Pen", "Circle"] { tab.click(button) }
  editor_in(tab, 13).tap(0)
  expect editor_in(tab, 13).read().starts_with("c..#")
}

test "the 4 and the 0 are looped apart, each in its own color, and the ink is unchanged" {
  tab = open_cake_in_order()
  expect drawing_in(tab) == cake_in_order(1, 2) and tab.is_visible("30 circled")
  expect editor_in(tab, 13).read()
    == cake_in_order(1, 2).to_text().replace("@", "#").replace("B", "#")
}

test "a loop takes cells from other surprises, and Undo, a reload and resizing keep each cell's" {
  set_time_limit(120s)
  tab = open_cake_in_order()
  loop_on_cake(tab, 3, 6, 8)
  expect sizes_in(tab) == [10, 10, 15]
  for sizes in [[9, 10, 16], [9, 10, 15]] {
    editor_in(tab, 13).tap(6 * 13 + 3)
    expect sizes_in(tab) == sizes
  }

  tab.reload()
  expect sizes_in(tab) == [9, 10, 15]
  for _ in 0..3 { tab.click("Undo") }
  expect drawing_in(tab) == cake_in_order(1, 2)
  tab.type("Grid size", "9")
  expect drawing_in(tab).stages.map(stage => "{stage}").join("")
    == "000000000".repeat(4) + "011102220".repeat(5)
}

test "a screen reader is told a cell's surprise, and can circle by the keyboard" {
  board = blank_page()
  board.tab.click("Circle")
  board.tab.click("Surprise 2")
  expect board.told_after([]) == "Row 1, column 1: blank"
  expect board.told_after(["space"]) == "Row 1, column 1: blank, in surprise 2"
  expect board.told_after(["right"]) == "Row 1, column 2: blank"
}
