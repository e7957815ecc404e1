import random
import ./clue { count_in, dot_in, runs_in }
import ./composer { compose }
import ./drawing { Drawing }
import ./exposure { exposed_cells }
import ./grid { Side }
import ./helpers { random_drawing, with_blocks }
import ./model { rounds_by_trial }
import ./recipe { Level, Recipe }
import ./samples { Sample }

const three = Grid { side: 3 }

test "a deduction waits for the round after the one that it depends on" {
  clues: List<Clue> = [:link(1, 2), :link(0, 1), :dot(0, true), :runs(:column(2), [1])]
  trace = solve(three, clues)
  expect trace.found_in == [1, 2, 3, none, none, 4, none, none, 4]
  expect trace.moves.map(move => move.clues) == [[2], [1], [0], [3]]
  expect trace.marks_after(2)[..3] == [:shaded, :shaded, :unknown]
  expect trace.round_count == 4 and not trace.is_complete()
}

test "counts are compared only when no single clue helps, and only if that's allowed" {
  clues: List<Clue> = [:count(0, 1), :count(1, 3), :dot(6, false), :link(6, 7)]
  expect solve(three, clues).found_in == [none, none, 3, none, none, 3, 1, 2, none]
  expect solve(three, clues, may_compare: false).round_count == 2
}

// The model keeps whole pictures, and shares no reasoning with the solver. A cell is settled by
// some clues if it has one color in all the pictures that fit those clues and the marks so far.
fn model_rounds(pictures: [Drawing], clues: [Clue]) -> List<Int?> {
  singles = clues.map(clue => pictures.filter(picture => clue.is_true_of(picture)))
  counts = clues.filter(clue => clue.kind() == :count)
  pairs =
    counts.flat_map(a => counts.map(b => pictures.filter(p => a.is_true_of(p) and b.is_true_of(p))))
  var known = Map<Int, Bool>(), rounds: List<Int?> = List.filled_by(9, _ => none)
  for round in 1..=9 {
    var found = singles.flat_map(fitting => settled(fitting, known))
    if found.is_empty() { found = pairs.flat_map(fitting => settled(fitting, known)) }
    for (cell, color) in found {
      known[cell] = color
      rounds[cell] = round
    }
  }

  rounds
}

fn settled(pictures: [Drawing], known: Map<Int, Bool>) -> List<(Int, Bool)> {
  left = pictures.filter(picture => known.all((cell, color) => picture.shaded[cell] == color))
  three.cells()
    .filter(cell => not known.has(cell) and left.all(p => p.shaded[cell] == left[0].shaded[cell]))
    .map(cell => (cell, left[0].shaded[cell]))
}

fn some_clues(drawing: Drawing, seed: Int) -> List<Clue> {
  var rng = random.new(seed)
  var clues = rng.sample(three.cells(), 4).map(cell => count_in(drawing, cell))
  clues.append(rng.sample(three.lines(), rng.below(3)).map(line => runs_in(drawing, line)))
  clues.push(:link(rng.below(4), 4 + rng.below(5)))
  if rng.chance(0.3) { clues.push(dot_in(drawing, rng.below(9))) }
  clues.filter(clue => clue.is_true_of(drawing))
}

test "each cell is found in the very round that trying every picture says" {
  seed = each(0..40)
  pictures = List.filled_by(512, bits => {
    Drawing { ..Drawing.blank(3), shaded: List.filled_by(9, i => (bits >> i) & 1 == 1) }
  })

  clues = some_clues(random_drawing(3, seed), seed)
  expect solve(three, clues).found_in == model_rounds(pictures, clues)
}

test "on a grid of any size, with any clues, each cell is found in the round that the model says" {
  set_time_limit(120s)
  side = Side.of(each(1..=15)) else panic("that's a side")
  seed = 10 * side + each(0..3)
  drawing = random_drawing(side, seed)
  var rng = random.new(seed)
  var clues = drawing.grid.lines().map(line => runs_in(drawing, line))
  for cell in drawing.grid.cells() {
    clues.push(count_in(drawing, cell))
    clues.push(
      if rng.chance(0.1) { dot_in(drawing, cell) } else { :link(cell, rng.below(side * side)) }
    )
  }

  share = 0.2 + 0.4 * rng.float()
  clues.retain(clue => rng.chance(share) and clue.fits(drawing.grid) and clue.is_true_of(drawing))
  may_compare = each(true, false)
  expect solve(drawing.grid, clues, may_compare: may_compare).found_in
    == rounds_by_trial(side, clues, may_compare: may_compare)
}

test "a full-size puzzle's exposed cells are those that the model finds early" {
  set_time_limit(120s)
  drawing = each(Sample.hat.drawing(), random_drawing(15, 1), with_blocks(Sample.hat.drawing(), 0))
  puzzle = compose(drawing, Recipe { level: each(Level.all), has_links: each(true, false) })
  rounds = rounds_by_trial(15, puzzle.clues).map(round => round else panic("it can be solved"))
  expect puzzle.trace.found_in == rounds.map(round => some(round))
  cells = drawing.grid.cells()
  early = cells.filter(cell => {
    lower = cells.filter(other => drawing.stages[other] < drawing.stages[cell])
    rounds[cell] <= (lower.map(other => rounds[other]).max() else 0)
  })

  expect exposed_cells(drawing.stages, puzzle.trace) == early
}
