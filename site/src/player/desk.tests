import test_tabs
import ../board/clue_reader { red_on }
import ../page_helpers { BoardOnPage, board_for, open_still }
import ../rules/gift { Gift }

with test_tabs

// Its answer is "##. ... .#@". Row 2 has the runs 0, and column 2 has 1 1. There's a count of 1 at
// (1,3), and of 4 at (2,2). A letter links (1,3) and (3,1), a stitch joins (3,2) and (3,3), and
// (1,1) has a dark dot.
const code = "AQODAQABAAAAAAEBAQQAAgICBgIHCAMAAAQ9BRM9"

pub fn open_every_kind() -> BoardOnPage {
  gift = Gift.from_code(code) else panic("an old link still opens")
  board_for(open_still("/#play={code}"), "The puzzle", gift.puzzle)
}

// Taps each cell that has a mark in the text, with that mark's brush. Twice clears them again.
fn tap_marks(board: BoardOnPage, text: Str) {
  for cell, wanted in mark.marks_from(text.replace(" ", "")) {
    if wanted == :unknown { continue }
    board.tab.click(if wanted == :shaded { "Shade" } else { "Blank" })
    board.tap(cell)
  }
}

test "each kind of clue turns red alone, and turns back when the marks are cleared" {
  board = open_every_kind()
  cases: List<(Str, List<Text>)> = [
    ("??? #?? ???", ["row 2"]),
    ("?.? ??? ???", ["column 2", "column 2"]),
    ("??? ??? ?#.", ["stitch right of (3,2)"]),
    ("??# ??? .??", ["letter (1,3)", "letter (3,1)"]),
    (".?? ??? ???", ["dot (1,1)"]),
  ]

  for (marks, red) in cases {
    tap_marks(board, marks)
    expect red_on(board) == red
    tap_marks(board, marks)
    expect red_on(board) == []
  }
}

test "a count of nine cells turns red once too many of them are blank" {
  board = open_every_kind()
  tap_marks(board, "??. ... .??")
  expect red_on(board) == []
  tap_marks(board, "??? ??? ??.")
  expect red_on(board) == ["count (2,2)"]
}
