import test_tabs { TestColor }
import ../page_helpers { BoardOnPage, address_of, board_for, open_sharp_player, open_still }
import ../rules/clue { Clue }
import ../rules/helpers { cake, drawn, hat, wordless }
import ../rules/puzzle { Puzzle }
import ../rules/recipe { Recipe }
import ./clue_reader { has_clear_number }

with test_tabs

// The sheet is used because all of its cells are white.
fn sheet() -> BoardOnPage {
  drawing = drawn("#.## #... .... #...")
  clues: List<Clue> = [
    :runs(:row(0), [1, 2]),
    :runs(:column(0), [2, 1]),
    :count(14, 0),
    :count(13, 1),
    :count(7, 2),
    :link(5, 6),
    :link(2, 12),
    :link(12, 4),
    :dot(3, true),
    :dot(8, false),
  ]

  puzzle = Puzzle.checked(drawing, clues) else panic("it can be solved")
  tab = open_still(address_of(wordless(puzzle)))
  tab.click("Solve it on paper")
  tab.set_printing(true)
  board_for(tab, "The puzzle on paper", puzzle)
}

fn rgb(color: TestColor) -> Int { (color.r << 16) | (color.g << 8) | color.b }

// How many strokes a line down the middle of a digit crosses. That's one for a 1, two for a 0,
// three for a 2, and none where there's no digit.
fn strokes_at(board: BoardOnPage, x: F64, y: F64) -> Int {
  is_ink = List.filled_by(21, i => board.color_at(x, y + 0.025 * F64(i - 10)).r < 128)
  is_ink.split_where(ink => not ink).count(stroke => not stroke.is_empty())
}

test "each count is drawn in its own cell" {
  board = sheet()
  expect [0.5, 1.5, 2.5, 3.5].map(x => strokes_at(board, x, 3.5)) == [0, 1, 2, 0]
  expect strokes_at(board, 3.5, 1.5) == 3
}

test "runs are drawn in order, beside their own row or above their own column" {
  board = sheet()
  (outer, inner) = (-1.05, -0.43)
  expect [outer, inner].map(x => strokes_at(board, x, 0.5)) == [1, 3]
  expect [outer, inner].map(y => strokes_at(board, 0.5, y)) == [3, 1]
  expect strokes_at(board, inner, 1.5) == 0 and strokes_at(board, 1.5, inner) == 0
}

test "a stitch joins its own two cells, and both ends of a lettered link look alike" {
  board = sheet()
  expect rgb(board.color_at(2.0, 1.5)) == 0x0d8a83 and rgb(board.color_at(2.0, 2.5)) != 0x0d8a83

  // These points are beside the letters. The bottom left cell has both, one in each top corner.
  expect [(2.97, 0.165), (0.97, 3.165)].all(((x, y)) => rgb(board.color_at(x, y)) == 0x7a3fd1)
  expect [(0.97, 1.165), (0.3, 3.165)].all(((x, y)) => rgb(board.color_at(x, y)) == 0x1767c9)
}

test "a dot has its cell's color" {
  board = sheet()
  expect rgb(board.color_at(3.195, 0.805)) == 0x23253d
  expect rgb(board.color_at(0.195, 2.805)) == 0xffffff
    and rgb(board.color_at(0.317, 2.805)) == 0x23253d
}

// The cake with only counts. Row 8, column 1 is marked blank, and row 7, column 12 is shaded.
fn cake_with_two_marks() -> BoardOnPage {
  puzzle = cake(Recipe { has_runs: false, has_links: false })
  clues: List<Clue> = [:dot(91, false), :count(91, 3), :dot(89, true), :count(89, 3)]
  expect clues.all(clue => puzzle.clues.has(clue))
  board = open_sharp_player(puzzle)
  board.tap(89)
  board.tab.click("Blank")
  board.tap(91)
  board
}

test "once their cells are marked, a white dot keeps its white middle and a dark one is solid" {
  board = cake_with_two_marks()
  expect rgb(board.color_at(0.215, 7.785)) == 0xffffff
  expect rgb(board.color_at(11.215, 6.785)) != rgb(board.color_at(11.785, 6.785))
}

test "a dot is clear of the count that shares its marked cell" {
  expect has_clear_number(cake_with_two_marks(), each(89, 91))
}

test "the top hat's letter at row 3, column 6 is clear of its 7, on the screen and on the sheet" {
  puzzle = hat()
  expect puzzle.clues.has(:count(35, 7))
  expect puzzle.clues.any(clue => clue.puts_a_letter_in(puzzle.drawing.grid, 35))
  tab = open_sharp_player(puzzle).tab
  label = each("The puzzle", "The puzzle on paper")
  if label == "The puzzle on paper" {
    tab.click("Solve it on paper")
    tab.set_printing(true)
  }

  expect has_clear_number(board_for(tab, label, puzzle), 35)
}
