// Gathers a board's clues from what a screen reader is told, as a blind player would. It shares no
// code with the speech.
import ../page_helpers { BoardOnPage }
import ../rules/clue { Clue }

// A link has its earlier cell first.
pub data Heard { cell: Int, clue: Clue, is_broken: Bool }

// It visits every cell by the arrow keys, and fails the test at any word that it doesn't know.
pub fn listen_to(board: BoardOnPage) -> Set<Heard> {
  var heard = Set<Heard>(), keys = List.filled(board.side, "up") + List.filled(board.side, "left")
  for row in 0..board.side {
    is_back = row % 2 == 1
    for step in 0..board.side {
      column = if is_back { board.side - 1 - step } else { step }
      (place, rest) = board.told_after(keys.map(key => key[..])).cut_text(". ")
      expect place.starts_with("Row {row + 1}, column {column + 1}: ")
      for phrase in phrases_in(rest else "") {
        said = phrase.strip_suffix(" (broken)") else phrase
        clue = clue_of(said, board.side, row, column)
        expect heard.add(Heard { cell: row * board.side + column, clue, is_broken: said != phrase })
      }

      keys = [if step == board.side - 1 { "down" } else if is_back { "left" } else { "right" }]
    }
  }

  heard
}

fn phrases_in(sentence: Str) -> List<Text> {
  if sentence == "No clue here." { return [] }
  (_, listed) = sentence.cut_text(": ")
  phrases = listed?.strip_suffix(".") else panic("it isn't a list of clues: {sentence}")
  phrases.split_text("; ").list().map(phrase => Text(phrase))
}

fn clue_of(phrase: Str, side: Int, row: Int, column: Int) -> Clue {
  cell = row * side + column
  numbers = phrase.replace(",", "").words().list().filter_map(word => word.to_int())
  if phrase.ends_with(" in the row") { return :runs(:row(row), numbers) }
  if phrase.ends_with(" in the column") { return :runs(:column(column), numbers) }
  match numbers {
    [] if phrase == "a dark dot, for shaded" => :dot(cell, true)
    [] if phrase == "a white dot, for blank" => :dot(cell, false)
    [total] if phrase == "a count of {total}" => :count(cell, total)
    [down, across] if phrase == "the same color as row {down}, column {across}" => {
      other = (down - 1) * side + across - 1
      :link(min(cell, other), max(cell, other))
    }
    else => panic("it isn't a clue: {phrase}")
  }
}

// What should be heard: each clue in each cell that it's drawn in or beside.
pub fn to_be_heard(side: Int, clues: [Clue], broken: [Clue]) -> Set<Heard> {
  var heard = Set<Heard>()
  for clue in clues {
    cells: List<Int> = match clue {
      :count(cell, _) | :dot(cell, _) => [cell]
      :runs(:row(row), _) => List.filled_by(side, column => row * side + column)
      :runs(:column(column), _) => List.filled_by(side, row => row * side + column)
      :link(first, second) => [first, second]
    }

    said = if clue is :link(a, b) { Clue.link(min(a, b), max(a, b)) } else { clue }
    for cell in cells {
      heard.add(Heard { cell, clue: said, is_broken: broken.has(clue) })
    }
  }

  heard
}
