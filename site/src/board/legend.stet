// How to read a puzzle's clues. It only explains the kinds that the puzzle has.
import ../rules/clue { Kind }
import ../rules/puzzle { Puzzle }
import ./glyph { Glyph }

table explanation(kind: Kind) -> Str {
  :count => "A number in a cell counts the shaded cells in the 3 × 3 block around it, including its own."
  :runs  => "Numbers beside a row or column are the lengths of its shaded runs, in order. A line with no numbers could hold anything."
  :link  => "Two cells that are joined by a stitch, or have the same letter, are the same color."
  :dot   => "A dark dot means that its cell is shaded, and a white dot that it's blank."
}

pub view Legend(puzzle: Puzzle) {
  <ul class="legend">
    for kind in Kind.all if puzzle.clues.any(clue => clue.kind() == kind) {
      <li><Glyph kind={kind}/>{explanation(kind)}</li>
    }
  </ul>
}
