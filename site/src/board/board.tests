// A person solves the clues that are drawn, so these read every clue back from each kind of board.
import test_tabs { wait }
import ../page_helpers {
  board_for, editor_in, gift_in, loop_on_cake, open_sharp, open_sharp_player, store_marks,
}
import ../rules/clue { Clue, dot_in }
import ../rules/drawing { Drawing }
import ../rules/helpers { cake, drawn, fullest }
import ../rules/mark { Mark }
import ../rules/play
import ../rules/puzzle { Puzzle }
import ../rules/recipe { Recipe }
import ./clue_listener { listen_to, to_be_heard }
import ./clue_reader { badges_on, dots_on, has_clear_number, misprints }

with test_tabs

test "the fullest puzzle has every number and every letter" {
  clues = fullest().clues
  counts = clues.filter_map(clue => if clue is :count(_, total) { total } else { none })
  runs = clues.filter_map(clue => if clue is :runs(_, lengths) { lengths } else { none })
  expect Set.of(counts).size == 10 and Set.of(runs.flat_map(lengths => lengths)).size == 15
  expect runs.has([]) and runs.any(lengths => lengths.size == 8)
  expect clues.count(clue => clue.is_lettered(fullest().drawing.grid)) == 12
}

test "a printed sheet shows the puzzle's clues, and no others" {
  set_time_limit(4m)
  tab = open_sharp_player(fullest()).tab
  tab.click("Solve it on paper")
  tab.set_printing(true)
  expect misprints(board_for(tab, "The puzzle on paper", fullest()), fullest().clues) == ([], [])
}

test "a player's board shows the puzzle's clues and no others, even when most have faded" {
  set_time_limit(4m)
  puzzle = fullest()
  board = open_sharp_player(puzzle)
  if each(false, true) {
    var marks = copy puzzle.trace.marks
    for cell in 0..225 by 23 { marks[cell] = :unknown }
    store_marks(board, marks)
    expect board.tab.is_visible("215 of 225 cells marked")
  }

  expect misprints(board, puzzle.clues) == ([], [])
}

test "a screen reader is told the puzzle's clues, each in its own cells, and no others" {
  set_time_limit(4m)
  expect listen_to(open_sharp_player(fullest())) == to_be_heard(15, fullest().clues, [])
}

test "the maker's time-lapse and sheet show the composed clues" {
  set_time_limit(4m)
  tab = open_sharp("/")
  puzzle = cake()
  label = each("The time-lapse", "The puzzle on paper")
  if label == "The puzzle on paper" { tab.click("Print a sheet") }
  expect misprints(board_for(tab, label, puzzle), puzzle.clues) == ([], [])
}

test "a clue that the marks break still says the same" {
  drawing = drawn("#.# #.. ..#")
  clues: List<Clue> = [
    :runs(:row(0), [1, 1]),
    :runs(:column(1), []),
    :count(4, 4),
    :link(0, 8),
    :link(0, 3),
    :link(5, 4),
    :dot(6, false),
    :dot(2, true),
  ]

  puzzle = Puzzle.checked(drawing, clues) else panic("it can be solved")
  board = open_sharp_player(puzzle)
  for cell in [0, 1, 5, 6, 7] { board.tap(cell) }
  board.tab.click("Blank")
  for cell in [2, 3, 4, 8] { board.tap(cell) }
  marks = mark.marks_from("##...###.")
  expect List.filled_by(8, index => play.standing(puzzle, index, marks)).all(it => it == :broken)
  expect misprints(board, clues) == ([], [])
}

test "each color of dot looks like itself on each mark, whether it's plain, faded or broken" {
  drawing = drawn("### ... ...")
  dots = drawing.grid.cells().map(cell => dot_in(drawing, cell))
  board = open_sharp_player(Puzzle.checked(drawing, dots) else panic("it can be solved"))
  for cell in [1, 4] { board.tap(cell) }
  board.tab.click("Blank")
  for cell in [2, 5] { board.tap(cell) }
  expect board.read() == "?#. ?#. ???"
  expect dots_on(board) == dots
}

test "each color of dot looks like itself in the time-lapse, where nothing fades" {
  tab = open_sharp("/")
  for kind in ["Run lengths", "Same-color links"] { tab.click(kind) }
  wait(1s)
  puzzle = cake(Recipe { has_runs: false, has_links: false })
  dots = puzzle.drawing.grid.cells().map(cell => dot_in(puzzle.drawing, cell))
  tab.type("Round", "{each(0, puzzle.trace.round_count)}")
  expect dots_on(board_for(tab, "The time-lapse", puzzle))
    == dots.filter(dot => puzzle.clues.has(dot))
}

// Ten blocks of 3 × 3, with a count from 0 to 9 in the middle of each.
fn middles() -> List<Int> {
  List.filled_by(10, total => 13 + 36 * (total / 4) + 3 * (total % 4))
}

// Each count shares its cell with a dot and two letters.
fn most_crowded() -> Puzzle {
  var drawing = Drawing.blank(12), clues = List<Clue>()
  for total, middle in middles() {
    for cell in drawing.grid.neighborhood(middle)[..total] { drawing.shaded[cell] = true }
    clues.push(:count(middle, total))
    clues.push(:link(middle, middles()[total / 5 * 5 + (total + 1) % 5]))
  }

  dots = drawing.grid.cells().map(cell => dot_in(drawing, cell))
  Puzzle.checked(drawing, clues + dots) else panic("it can be solved")
}

test "every count is clear of a dot and two letters, whether plain, faded, broken or printed" {
  set_time_limit(4m)
  puzzle = most_crowded()
  var board = open_sharp_player(puzzle)
  match each("plain", "faded", "broken", "printed") {
    "faded" => store_marks(board, puzzle.trace.marks[..143].list() + [Mark.shaded])
    "broken" => store_marks(board, puzzle.drawing.shaded.map(it => Mark.of(not it)))
    "printed" => {
      board.tab.click("Solve it on paper")
      board.tab.set_printing(true)
      board = board_for(board.tab, "The puzzle on paper", puzzle)
    }
    else => {}
  }

  expect middles().filter(cell => not has_clear_number(board, cell)) == []
  expect misprints(board, puzzle.clues) == ([], [])
}

test "the maker's boards have each surprise's number on each of its pieces, and it hides no clue" {
  set_time_limit(4m)
  tab = open_sharp("/")
  loop_on_cake(tab, 1, 4, 6)
  loop_on_cake(tab, 3, 8, 10)
  editor_in(tab, 13).tap(6 * 13 + 10)
  editor_in(tab, 13).tap(12)
  tab.click("Surprise 2")
  editor_in(tab, 13).tap(13)
  wait(1s)
  puzzle = gift_in(tab.value("Link")).puzzle

  // Surprise 2 is one cell, with a letter that leads in and another that leads on.
  expect puzzle.clues.count(clue => clue.puts_a_letter_in(puzzle.drawing.grid, 13)) == 2
  time_lapse = board_for(tab, "The time-lapse", puzzle)
  for board in [editor_in(tab, 13), time_lapse] {
    expect badges_on(board) == [(12, 3), (13, 2), (81, 1), (85, 3)]
  }

  expect time_lapse.framed() == [] and misprints(time_lapse, puzzle.clues) == ([], [])
}
