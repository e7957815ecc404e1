// Drawings for the tests of the rules.
import random
import ./drawing { Drawing }
import ./grid { Side }

pub fn drawn(text: Str) -> Drawing { Drawing.parse(text) else panic("that isn't a drawing") }

// Noise of some density, with a circled block that may be any size from nothing to everything.
pub fn random_drawing(side: Side, seed: Int) -> Drawing {
  var rng = random.new(seed), drawing = Drawing.blank(side)
  density = rng.float()
  (center, reach) = (rng.below(side * side), rng.below(side / 2 + 2))
  for cell in drawing.grid.cells() {
    drawing.shaded[cell] = rng.chance(density)
    drawing.stages[cell] = Int(drawing.grid.distance(center, cell) < reach)
  }

  drawing
}

// Noise with a fifth of its cells circled, one here and one there.
pub fn speckled_drawing(side: Side, seed: Int) -> Drawing {
  var rng = random.stream(seed, 1), drawing = random_drawing(side, seed)
  for cell in drawing.grid.cells() { drawing.stages[cell] = Int(rng.chance(0.2)) }
  drawing
}

// Noise in which each cell has any stage.
pub fn jumbled_drawing(side: Side, seed: Int) -> Drawing {
  var rng = random.stream(seed, 2), drawing = random_drawing(side, seed)
  for cell in drawing.grid.cells() { drawing.stages[cell] = rng.below(4) }
  drawing
}
