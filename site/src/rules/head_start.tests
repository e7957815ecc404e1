import ./clue { Clue }
import ./composer
import ./helpers { drawn, jumbled_drawing, random_drawing }
import ./mark { text_of }
import ./recipe { Level, Recipe }
import ./samples { Sample }

type SmallSide = Int where 1 <= it <= 7

fn counts_for(puzzle: Puzzle) -> List<Int> {
  HeadStart.all.map(choice => choice.marks(puzzle).count(mark => mark != :unknown))
}

test "the samples get as many whole rounds as fit in each share" {
  (sample, level, counts) = each(
    (Sample.cake, Level.gentle, [0, 55, 125]),
    (Sample.cake, Level.steady, [0, 52, 125]),
    (Sample.cake, Level.tricky, [0, 61, 126]),
    (Sample.hat, Level.steady, [0, 101, 166]),
  )

  expect counts_for(composer.compose(sample.drawing(), Recipe { level })) == counts
}

test "nothing is marked if the first round alone is too much" {
  drawing = drawn("######### ".repeat(9))
  puzzle = composer.compose(drawing, Recipe { has_counts: false, has_links: false })
  expect puzzle.trace.round_count == 1 and counts_for(puzzle) == [0, 0, 0]
}

fn starts_for(picture: Str, clues: [Clue]) -> List<Text> {
  puzzle = Puzzle.checked(drawn(picture), clues) else panic("it can be solved")
  HeadStart.all.map(choice => text_of(choice.marks(puzzle)))
}

test "a round that comes to just the share is given" {
  expect starts_for("## ##", [:dot(0, true), :link(0, 1), :link(1, 2), :link(2, 3)])
    == ["????", "##??", "###?"]
}

test "the round that would solve the puzzle is held back, though it fits" {
  expect starts_for("## ..", [:dot(0, true), :link(0, 1), :count(3, 2)]) == ["????", "#???", "#???"]
  expect starts_for("#. ..", [:dot(0, true), :count(3, 1)]) == ["????", "????", "????"]
}

test "the first round that finds a circled cell is held back, with all that follow it" {
  chain: List<Clue> = [:dot(0, true), :link(0, 1), :link(1, 2), :link(2, 3)]
  expect starts_for("## @#", chain) == ["????", "##??", "##??"]
  expect starts_for("#C ##", chain) == ["????", "#???", "#???"]
  expect starts_for("B# ##", chain) == ["????", "????", "????"]
  expect starts_for("o. ##", [:dot(0, false), :link(0, 1), :count(0, 2)])
    == ["????", "????", "????"]
}

// This adds one round at a time, and stops at the first that would be too much.
fn model(puzzle: Puzzle, share: F64) -> List<Mark> {
  (cells, shaded) = (puzzle.drawing.grid.cells(), puzzle.drawing.shaded)
  var marks = List.filled(cells.size, Mark.unknown)
  for round in 1..=puzzle.trace.round_count {
    found = cells.filter(cell => puzzle.trace.found_in[cell] == round)
    left = cells.filter(cell => marks[cell] == :unknown and not found.has(cell))
    if F64(cells.size - left.size) > share * F64(cells.size) { break }
    if found.any(cell => puzzle.drawing.stages[cell] > 0) { break }
    if not left.any(cell => shaded[cell]) { break }
    for cell in found { marks[cell] = Mark.of(shaded[cell]) }
  }

  marks
}

test "any puzzle's head starts match a plain model" (side: SmallSide, recipe: Recipe) {
  drawing = each(random_drawing(side, recipe.seed), jumbled_drawing(side, recipe.seed))
  puzzle = composer.compose(drawing, recipe)
  expect HeadStart.all.map(choice => choice.marks(puzzle))
    == [0.0, 0.5, 0.75].map(share => model(puzzle, share))
}
