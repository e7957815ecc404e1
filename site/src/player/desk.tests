import test_tabs { css }
import ../board/clue_reader { red_on }
import ../page_helpers { BoardOnPage, board_for, open_still }
import ../rules/gift { Gift }

with test_tabs

// Its answer is "##. ... .#@". Row 2 has the runs 0, and column 2 has 1 1. There's a count of 1 at
// (1,3), and of 4 at (2,2). A letter links (1,3) and (3,1), a stitch joins (3,2) and (3,3), and
// (1,1) has a dark dot.
const code = "AQODAQABAAAAAAEBAQQAAgICBgIHCAMAAAQ9BRM9"

pub fn open_every_kind() -> BoardOnPage {
  gift = Gift.from_code(code) else panic("an old link still opens")
  board_for(open_still("/#play={code}"), "The puzzle", gift.puzzle)
}

// Taps each cell that has a mark in the text, with that mark's brush. Twice clears them again.
fn tap_marks(board: BoardOnPage, text: Str) {
  for cell, wanted in mark.marks_from(text.replace(" ", "")) {
    if wanted == :unknown { continue }
    board.tab.click(if wanted == :shaded { "Shade" } else { "Blank" })
    board.tap(cell)
  }
}

test "each kind of clue turns red alone, and turns back when the marks are cleared" {
  board = open_every_kind()
  cases: List<(Str, List<Text>)> = [
    ("??? #?? ???", ["row 2"]),
    ("?.? ??? ???", ["column 2", "column 2"]),
    ("??? ??? ?#.", ["stitch right of (3,2)"]),
    ("??# ??? .??", ["letter (1,3)", "letter (3,1)"]),
    (".?? ??? ???", ["dot (1,1)"]),
  ]

  for (marks, red) in cases {
    tap_marks(board, marks)
    expect red_on(board) == red
    tap_marks(board, marks)
    expect red_on(board) == []
  }
}

test "a count of nine cells turns red once too many of them are blank" {
  board = open_every_kind()
  tap_marks(board, "??. ... .??")
  expect red_on(board) == []
  tap_marks(board, "??? ??? ??.")
  expect red_on(board) == ["count (2,2)"]
}

test "a screen reader is told the clues at the cursor, and no others" {
  board = open_every_kind()
  expect board.told_after([]) == "Row 1, column 1: unmarked. Clue: a dark dot, for shaded."
  expect board.told_after(["right", "right"])
    == "Row 1, column 3: unmarked. Clues: a count of 1; the same color as row 3, column 1."
  expect board.told_after(["down", "left"])
    == "Row 2, column 2: unmarked. Clues: a count of 4; no shaded cell in the row; "
      + "runs of 1 and 1 in the column."
  expect board.told_after(["down", "right"])
    == "Row 3, column 3: unmarked. Clue: the same color as row 3, column 2."
}

test "it's told when a cell has no clue" {
  tab = open_still("/")
  tab.click("Play it")
  board = BoardOnPage { tab, target: css(".touchable"), side: 13 }
  expect board.told_after(["down", "down", "right", "right"])
    == "Row 3, column 3: unmarked. No clue here."
}

test "it's told the new mark, and which clue that breaks" {
  board = open_every_kind()
  expect board.told_after(["down", "space"])
    == "Row 2, column 1: shaded. Clue: no shaded cell in the row (broken)."
  expect board.told_after(["space"])
    == "Row 2, column 1: unmarked. Clue: no shaded cell in the row."
}

fn hint_told(board: BoardOnPage) -> List<Text> {
  board.tab.click("Hint")
  board.tab.texts(css(".hint-speech[role=status]"))
}

test "a hint tells it where its clue and its framed cells are, or which mark is wrong" {
  board = open_every_kind()
  expect hint_told(board) == [
    "Nothing in this line is shaded. This uses the run lengths of row 2. "
      + "The framed cells are at row 2, column 1; row 2, column 2; row 2, column 3.",
  ]

  expect board.framed() == [3, 4, 5]
  board.tap(6)
  expect hint_told(board) == ["The framed cell, at row 3, column 1, is wrong."]
}
