// Drawings for the tests of the rules.
import random
import ./drawing { Drawing, Surprise, all_surprises, piece_starts, uncircled }
import ./grid { Side }
import ./samples { Sample }

pub fn drawn(text: Str) -> Drawing { Drawing.parse(text) else panic("that isn't a drawing") }

// Noise of some density, with a circled block that may be any size from nothing to everything.
pub fn random_drawing(side: Side, seed: Int) -> Drawing {
  var rng = random.new(seed), drawing = Drawing.blank(side)
  density = rng.float()
  (center, reach) = (rng.below(side * side), rng.below(side / 2 + 2))
  for cell in drawing.grid.cells() {
    drawing.shaded[cell] = rng.chance(density)
    drawing.stages[cell] = Int(drawing.grid.distance(center, cell) < reach)
  }

  drawing
}

// Noise with a fifth of its cells circled, one here and one there.
pub fn speckled_drawing(side: Side, seed: Int) -> Drawing {
  var rng = random.stream(seed, 1), drawing = random_drawing(side, seed)
  for cell in drawing.grid.cells() { drawing.stages[cell] = Int(rng.chance(0.2)) }
  drawing
}

// Noise in which each cell has any stage.
pub fn jumbled_drawing(side: Side, seed: Int) -> Drawing {
  var rng = random.stream(seed, 2), drawing = random_drawing(side, seed)
  for cell in drawing.grid.cells() { drawing.stages[cell] = rng.below(4) }
  drawing
}

// Two or three of the surprises, each a block of any shape up to 5 × 5, laid over this picture. A
// later one may cover part of another, so this goes on until each is in one piece.
pub fn with_blocks(picture: Drawing, seed: Int) -> Drawing {
  var rng = random.stream(seed, 3)
  grid = picture.grid
  surprises = rng.sample(all_surprises, 2 + rng.below(2))
  loop {
    var drawing = Drawing { ..picture, stages: List.filled(grid.size(), uncircled) }
    for surprise in surprises {
      corner = rng.below(grid.size())
      (height, width) = (1 + rng.below(5), 1 + rng.below(5))
      for down in 0..height {
        for across in 0..width { drawing.stages[grid.step(corner, down, across)] = surprise }
      }
    }

    if piece_starts(drawing.grid, drawing.stages).size == surprises.size
        and drawing.surprises().size == surprises.size {
      return drawing
    }
  }
}

// The cake with "the 4" and "the 0" as these two surprises.
pub fn cake_in_order(four: Surprise, zero: Surprise) -> Drawing {
  var drawing = Sample.cake.drawing()
  for cell in drawing.grid.cells() {
    if drawing.stages[cell] == uncircled { continue }
    column = drawing.grid.column(cell)
    drawing.stages[cell] = if column < 6 { four } else if column > 6 { zero } else { uncircled }
  }

  drawing
}
