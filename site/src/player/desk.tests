import random
import test_tabs { BrowserTab, css }
import ../board/clue_listener { listen_to, to_be_heard }
import ../board/clue_reader { red_on }
import ../page_helpers {
  BoardOnPage, board_for, gift_in, open_as_friend, open_captioned_cake, open_every_kind, open_still,
  punchline, setup, store_marks,
}
import ../rules/clue { Clue }
import ../rules/drawing { Drawing }
import ../rules/helpers { right_marks_but }

with test_tabs

// Taps each cell that has a mark in the text, with that mark's brush. Twice clears them again.
fn tap_marks(board: BoardOnPage, text: Str) {
  for cell, wanted in mark.marks_from(text.replace(" ", "")) {
    if wanted == :unknown { continue }
    board.tab.click(if wanted == :shaded { "Shade" } else { "Blank" })
    board.tap(cell)
  }
}

test "each kind of clue turns red alone, and turns back when the marks are cleared" {
  board = open_every_kind()
  cases: List<(Str, List<Text>)> = [
    ("??? #?? ???", ["row 2"]),
    ("?.? ??? ???", ["column 2", "column 2"]),
    ("??? ??? ?#.", ["stitch right of (3,2)"]),
    ("??# ??? .??", ["letter (1,3)", "letter (3,1)"]),
    (".?? ??? ???", ["dot (1,1)"]),
  ]

  for (marks, red) in cases {
    tap_marks(board, marks)
    expect red_on(board) == red
    tap_marks(board, marks)
    expect red_on(board) == []
  }
}

test "a count of nine cells turns red once too many of them are blank" {
  board = open_every_kind()
  tap_marks(board, "??. ... .??")
  expect red_on(board) == []
  tap_marks(board, "??? ??? ??.")
  expect red_on(board) == ["count (2,2)"]
}

test "a screen reader is told the clues at the cursor, and no others" {
  board = open_every_kind()
  expect board.told_after([]) == "Row 1, column 1: unmarked. Clue: a dark dot, for shaded."
  expect board.told_after(["right", "right"])
    == "Row 1, column 3: unmarked. Clues: a count of 1; the same color as row 3, column 1."
  expect board.told_after(["down", "left"])
    == "Row 2, column 2: unmarked. Clues: a count of 4; no shaded cell in the row; "
      + "runs of 1 and 1 in the column."
  expect board.told_after(["down", "right"])
    == "Row 3, column 3: unmarked. Clue: the same color as row 3, column 2."
}

test "the instructions mention the keys" {
  expect open_every_kind().tab
    .has_text(css(".desk"), "The arrow keys move about, and Space marks a cell.")
}

test "a screen reader is told when a cell has no clue" {
  tab = open_still("/")
  tab.click("Play it")
  board = BoardOnPage { tab, target: css(".touchable"), side: 13 }
  expect board.told_after(["down", "down", "right", "right"])
    == "Row 3, column 3: unmarked. No clue here."
}

test "a screen reader is told a new mark, and which clue that breaks" {
  board = open_every_kind()
  expect board.told_after(["down", "space"])
    == "Row 2, column 1: shaded. Clue: no shaded cell in the row (broken)."
  expect board.told_after(["space"])
    == "Row 2, column 1: unmarked. Clue: no shaded cell in the row."
}

fn hint_told(board: BoardOnPage) -> List<Text> {
  board.tab.click("Hint")
  board.tab.texts(css(".hint-speech[role=status]"))
}

test "a screen reader is told where a hint's clue and framed cells are, or which mark is wrong" {
  board = open_every_kind()
  expect hint_told(board) == [
    "Nothing in this line is shaded. This uses the run lengths of row 2. "
      + "The framed cells are at row 2, column 1; row 2, column 2; row 2, column 3.",
  ]

  expect board.framed() == [3, 4, 5]
  board.tap(6)
  expect hint_told(board) == ["The framed cell, at row 3, column 1, is wrong."]
}

// This tries all 512 pictures.
fn can_be_met(clue: Clue, marks: [Mark]) -> Bool {
  List.filled_by(512, bits => List.filled_by(9, cell => (bits >> cell) & 1 == 1)).any(shaded => {
    List.filled_by(9, cell => marks[cell].allows(shaded[cell])).all(is_allowed => is_allowed)
      and clue.is_true_of(Drawing { ..Drawing.blank(3), shaded })
  })
}

test "for random marks, the clues that are red and called broken are those that can't be met" {
  set_time_limit(4m)
  parts: List<(Clue, List<Text>)> = [
    (:runs(:row(1), []), ["row 2"]),
    (:runs(:column(1), [1, 1]), ["column 2", "column 2"]),
    (:count(2, 1), ["count (1,3)"]),
    (:count(4, 4), ["count (2,2)"]),
    (:link(2, 6), ["letter (1,3)", "letter (3,1)"]),
    (:link(7, 8), ["stitch right of (3,2)"]),
    (:dot(0, true), ["dot (1,1)"]),
  ]

  board = open_every_kind()
  var rng = random.new(1), ever_broken = Set<Clue>()
  for _ in 0..30 {
    marks = List.filled_by(9, _ => Mark.all[rng.below(3)])
    broken = parts.filter(part => not can_be_met(part.0, marks))
    store_marks(board, marks)
    expect red_on(board) == broken.flat_map(part => part.1).sorted()
    expect listen_to(board) == to_be_heard(3, parts.map(part => part.0), broken.map(part => part.0))
    for (clue, _) in broken { ever_broken.add(clue) }
  }

  expect ever_broken.size == parts.size
}

fn play_captioned_cake() -> (BoardOnPage, Drawing) {
  sent = open_captioned_cake().value("Link")
  puzzle = gift_in(sent).puzzle
  tab = open_as_friend(sent)
  (board_for(tab, "The puzzle", puzzle), puzzle.drawing)
}

// They're in a status, so they're spoken too. None may be anywhere else on the page.
fn captions_in(tab: BrowserTab) -> List<Text> {
  told = tab.texts(css(".earned-captions[role=status] p"))
  expect [setup, punchline, "Unused"]
      .filter(caption => tab.screen().contains(caption))
      .map(it => copy it)
    == told
  told
}

test "a caption shows just while its surprise and all before it are rightly marked" {
  set_time_limit(120s)
  (board, drawing) = play_captioned_cake()
  tab = board.tab
  store_marks(board, right_marks_but(drawing, cell => cell == 0 or drawing.stages[cell] == 2))
  expect captions_in(tab) == [] and not tab.screen().contains("urprise")
  expect board.told_after(["down"].repeat(6) + ["right"].repeat(3)).contains("urprise") == false
  tab.click("Blank")
  place = tab.bounding_box(board.target)
  board.tap(0)
  expect captions_in(tab) == [setup] and tab.bounding_box(board.target) == place
  tab.reload()
  expect captions_in(tab) == [setup]
  tab.click("Blank")
  board.tap(6 * 13 + 7)
  expect captions_in(tab) == [setup]
  tab.click("Shade")
  board.tap(0)
  expect captions_in(tab) == []
  store_marks(board, right_marks_but(drawing, cell => drawing.stages[cell] == 1))
  expect captions_in(tab) == []
}

test "a stroke earns no caption until it's finished" {
  set_time_limit(120s)
  (board, drawing) = play_captioned_cake()
  store_marks(board, right_marks_but(drawing, cell => cell == 3 or drawing.stages[cell] == 2))
  board.point_at(3.5, 0.5)
  board.tab.pointer_down()
  expect captions_in(board.tab) == []
  board.tab.pointer_up()
  expect captions_in(board.tab) == [setup]
}

test "shading alone earns no caption until the end, which has them all and then the message" {
  set_time_limit(120s)
  (board, drawing) = play_captioned_cake()
  shaded = drawing.grid.cells().filter(cell => drawing.shaded[cell])
  for cell in shaded.sorted_by(cell => drawing.stages[cell]) {
    expect captions_in(board.tab) == []
    board.tap(cell)
  }

  expect board.tab.texts(css(".photo h2 span")) == [setup, punchline, "Happy birthday!"]
  expect board.tab.is_focused(css(".photo h2"))
}

test "in any window, however it's scrolled, a caption appears in view and doesn't move the board" {
  set_time_limit(4m)
  (board, drawing) = play_captioned_cake()
  tab = board.tab
  store_marks(board, right_marks_but(drawing, cell => cell == 0 or drawing.stages[cell] == 2))
  tab.focus(board.target)
  for (width, height) in [(1280, 800), (390, 800), (360, 480), (700, 360), (844, 390)] {
    tab.resize(width, height)
    for scroll in [-2000.0, 150.0] {
      tab.scroll_by(css("main"), 0.0, scroll)
      place = tab.bounding_box(board.target)
      tab.press("shift+space")
      caption = tab.bounding_box(css(".earned-captions p"))
      expect 0.0 <= caption.y and caption.y + caption.height <= F64(height)
      expect tab.bounding_box(board.target) == place
      tab.press("shift+space")
    }
  }
}
