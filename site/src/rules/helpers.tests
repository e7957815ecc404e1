// Drawings, puzzles and marks that several files of tests share.
import random
import ./clue { Clue, count_in, dot_in, runs_in }
import ./composer
import ./drawing { Drawing, Surprise, all_surprises, piece_starts, uncircled }
import ./gift { Gift }
import ./grid { Side }
import ./mark { Mark }
import ./puzzle { Puzzle, max_clues }
import ./recipe { Recipe }
import ./samples { Sample }

pub fn drawn(text: Str) -> Drawing { Drawing.parse(text) else panic("that isn't a drawing") }

// Noise of some density, with a circled block that may be any size from nothing to everything.
pub fn random_drawing(side: Side, seed: Int) -> Drawing {
  var rng = random.new(seed), drawing = Drawing.blank(side)
  density = rng.float()
  (center, reach) = (rng.below(side * side), rng.below(side / 2 + 2))
  for cell in drawing.grid.cells() {
    drawing.shaded[cell] = rng.chance(density)
    drawing.stages[cell] = Int(drawing.grid.distance(center, cell) < reach)
  }

  drawing
}

// Noise with a fifth of its cells circled, one here and one there.
pub fn speckled_drawing(side: Side, seed: Int) -> Drawing {
  var rng = random.stream(seed, 1), drawing = random_drawing(side, seed)
  for cell in drawing.grid.cells() { drawing.stages[cell] = Int(rng.chance(0.2)) }
  drawing
}

// Noise in which each cell has any stage.
pub fn jumbled_drawing(side: Side, seed: Int) -> Drawing {
  var rng = random.stream(seed, 2), drawing = random_drawing(side, seed)
  for cell in drawing.grid.cells() { drawing.stages[cell] = rng.below(4) }
  drawing
}

// Two or three of the surprises, each a block of any shape up to 5 × 5, laid over this picture. A
// later one may cover part of another, so this goes on until each is in one piece.
pub fn with_blocks(picture: Drawing, seed: Int) -> Drawing {
  var rng = random.stream(seed, 3)
  grid = picture.grid
  surprises = rng.sample(all_surprises, 2 + rng.below(2))
  loop {
    var drawing = Drawing { ..picture, stages: List.filled(grid.size(), uncircled) }
    for surprise in surprises {
      corner = rng.below(grid.size())
      (height, width) = (1 + rng.below(5), 1 + rng.below(5))
      for down in 0..height {
        for across in 0..width { drawing.stages[grid.step(corner, down, across)] = surprise }
      }
    }

    if piece_starts(drawing.grid, drawing.stages).size == surprises.size
        and drawing.surprises().size == surprises.size {
      return drawing
    }
  }
}

// The cake with "the 4" and "the 0" as these two surprises.
pub fn cake_in_order(four: Surprise, zero: Surprise) -> Drawing {
  var drawing = Sample.cake.drawing()
  for cell in drawing.grid.cells() {
    if drawing.stages[cell] == uncircled { continue }
    column = drawing.grid.column(cell)
    drawing.stages[cell] = if column < 6 { four } else if column > 6 { zero } else { uncircled }
  }

  drawing
}

pub fn cake(recipe: Recipe = Recipe {}) -> Puzzle {
  composer.compose(Sample.cake.drawing(), recipe)
}

pub fn hat(recipe: Recipe = Recipe {}) -> Puzzle { composer.compose(Sample.hat.drawing(), recipe) }

pub fn wordless(puzzle: Puzzle) -> Gift { Gift { puzzle, title: "", message: "" } }

// Its answer is "##. ... .#@". Row 2 has the runs 0, and column 2 has 1 1. There's a count of 1 at
// (1,3), and of 4 at (2,2). A letter links (1,3) and (3,1), a stitch joins (3,2) and (3,3), and
// (1,1) has a dark dot. The code is in the oldest format, so it has to stay as it's written here.
pub const every_kind_code = "AQODAQABAAAAAAEBAQQAAgICBgIHCAMAAAQ9BRM9"

pub fn every_kind() -> Gift {
  Gift.from_code(every_kind_code) else panic("an old link still opens")
}

// The answer is "##. ... .#@", and the last cell can only be reached through its link.
pub fn small_gift() -> Gift {
  drawing = drawn("##. ... .#@")
  clues: List<Clue> = [
    :runs(:row(1), []),
    :count(0, 2),
    :count(2, 1),
    :link(2, 6),
    :count(6, 1),
    :link(7, 8),
  ]
  puzzle = Puzzle.checked(drawing, clues) else panic("it can be solved")
  Gift { puzzle, title: "For <Maya>", message: "Surprise!" }
}

const staircase = """
  ###############
  .##############
  #.#############
  ##.############
  ###.###########
  ####.##########
  #####.#########
  ######.########
  #######.#######
  ...............
  #.#.#.#.#.#.#.#
  ...............
  ....#.#.#.#.#.#
  ...............
  .#..##..#.#.#.#
  """

// It has as many clues as a puzzle can, with every count, every length of run and every letter.
pub fn fullest() -> Puzzle {
  drawing = drawn(staircase)
  cells = drawing.grid.cells()
  var clues = drawing.grid.lines().map(line => runs_in(drawing, line))
  for total in 0..=9 {
    clues.extend(
      cells
        .map(it => count_in(drawing, it))
        .filter(it => it is :count(_, n) and n == total)
        .first_items(3)
    )
  }

  // These are in a ring, so that each of their cells has two letters.
  ring = [0, 14, 6, 44, 60, 119, 150, 224, 186, 211, 128, 71]
  for i, cell in ring { clues.push(:link(cell, ring[(i + 1) % 12])) }
  for cell in cells {
    for next in [drawing.grid.step(cell, 0, 1), drawing.grid.step(cell, 1, 0)] {
      if next == cell or drawing.shaded[next] != drawing.shaded[cell] { continue }
      clues.push(if cell % 2 == 0 { :link(cell, next) } else { :link(next, cell) })
    }
  }

  clues.extend(cells.reversed().map(cell => dot_in(drawing, cell)))
  Puzzle.checked(drawing, clues[..max_clues]) else panic("it can be solved")
}

pub fn right_marks_but(drawing: Drawing, is_left: fn(Int) -> Bool) -> List<Mark> {
  drawing.grid.cells()
    .map(cell => if is_left(cell) { Mark.unknown } else { Mark.of(drawing.shaded[cell]) })
}
