import tasks
import ./clue { count_in, runs_in }
import ./composer { compose }
import ./drawing { Drawing }
import ./exposure { exposed_cells }
import ./helpers { drawn, jumbled_drawing, random_drawing, speckled_drawing }
import ./puzzle { Puzzle }
import ./recipe { Level, Recipe }
import ./samples { Sample }
import ./solver

type SmallSide = Int where 2 <= it <= 6

// Every true clue but a dot, listed without the composer's help.
fn true_clues(drawing: Drawing) -> List<Clue> {
  var clues = drawing.grid.lines().map(line => runs_in(drawing, line))
  for cell in drawing.grid.cells() {
    clues.push(count_in(drawing, cell))
    for other in 0..cell {
      if drawing.shaded[other] == drawing.shaded[cell] { clues.push(:link(other, cell)) }
    }
  }

  clues
}

// A puzzle has at most twelve lettered links, and two letters in a cell.
fn has_room_for_letters(drawing: Drawing, clues: [Clue]) -> Bool {
  ends = clues.filter(it => it.is_lettered(drawing.grid)).flat_map(it => it.cells(drawing.grid))
  ends.size <= 24 and ends.all(cell => ends.count(end => end == cell) <= 2)
}

// Tries the puzzle without each dot, and then with each allowed clue in that dot's place.
fn needless_dots(puzzle: Puzzle, recipe: Recipe) -> List<Clue> {
  drawing = puzzle.drawing
  exposed = exposed_cells(drawing.stages, puzzle.trace).size
  allowed = true_clues(drawing).filter(clue => recipe.allows(clue.kind()))
  puzzle.clues.filter(dot => dot.kind() == :dot).filter(dot => {
    others = puzzle.clues.filter(clue => clue != dot)
    var trials =
      allowed.map(clue => copy others + [clue]).filter(it => has_room_for_letters(drawing, it))
    trials.push(others)
    trials.any(clues => {
      trace = solver.solve(drawing.grid, clues, may_compare: recipe.level == :tricky)
      trace.is_complete() and exposed_cells(drawing.stages, trace).size <= exposed
    })
  })
}

test "a gentle puzzle's spare counts leave no needless dot behind" {
  set_time_limit(120s)
  drawing = drawn(
    "......... .#######. .#.....#. .#@@ooo#. .#@@@@@#. .#@@o@o#. .#.....#. .#######. ........."
  )
  recipe = Recipe { level: :gentle, has_runs: false, has_links: false, seed: 1 }
  puzzle = compose(drawing, recipe)
  expect needless_dots(puzzle, recipe) == []

  // It once had 28.
  expect 0 < puzzle.clues.count(clue => clue.kind() == :dot) < 28
}

test "no dot could go, or give way to another allowed clue" (
  side: SmallSide,
  seed: Int,
  recipe: Recipe,
) {
  set_time_limit(120s)
  puzzle = compose(random_drawing(side, seed), recipe)
  expect needless_dots(puzzle, recipe) == [] and has_room_for_letters(puzzle.drawing, puzzle.clues)
}

test "no dot is needless with any choice of clues, at any level" {
  set_time_limit(120s)
  kinds = each(1..8)
  recipe = Recipe {
    level: each(Level.all),
    has_counts: (kinds & 1) != 0,
    has_runs: (kinds & 2) != 0,
    has_links: (kinds & 4) != 0,
  }

  for seed in 0..12 {
    expect needless_dots(compose(random_drawing(7, seed), recipe), recipe) == []
  }
}

test "no dot is needless on the largest grid" {
  set_time_limit(120s)
  recipe = Recipe { level: :gentle, has_counts: false, has_links: false }
  expect needless_dots(compose(each(Sample.hat.drawing(), random_drawing(15, 1)), recipe), recipe)
    == []
}

test "at Tricky, a dot gives way to a count that only helps when it's compared" {
  drawing = drawn("###..# .####. ##@### ##.#.# ###### ..#.#.")
  recipe = Recipe { level: :tricky, has_runs: false, has_links: false }
  expect needless_dots(compose(drawing, recipe), recipe) == []
}

const speckled = """
  #.#.#.@.#.#.#
  .#.#.#.#.#o#o
  #o#.#.#o.o#o#
  o#.#.###.#.#.
  #.#.#.#.@.#.#
  o#o#.#.#o#.#.
  #.#o#.#.#.@.#
  o#.#.#.#.@.#.
  #o#o#.#.#.#o#
  .#.#.#o#.@.#.
  #.#.#o#.#.#..
  o@.#o@.#.#.#.
  #.#.@.#.#.@.@
  """

// The limit is about ten times what these tests' drawings should take.
fn composed_promptly(drawing: Drawing, recipe: Recipe) -> Puzzle {
  tasks.isolated(limits: tasks.Limits { cpu: :total(15s) }, () => compose(drawing, recipe))
}

test "dots that no link can replace don't hold the composer up" {
  set_time_limit(120s)
  puzzle = composed_promptly(drawn(speckled), Recipe { level: :tricky, has_counts: false })
  expect puzzle.clues.any(clue => clue.kind() == :dot)
}

test "dots don't hold the composer up on drawings whose circle is in many pieces" {
  set_time_limit(120s)
  recipe = Recipe { level: each(Level.all), has_counts: false }
  drawing = speckled_drawing(15, each(0..4))
  expect composed_promptly(drawing, recipe).drawing == drawing
}

test "a circle in many pieces leaves no dot that another clue could replace" {
  set_time_limit(120s)
  recipe = Recipe {
    level: each(Level.all),
    has_counts: each(false, true),
    has_runs: each(false, true),
  }

  for seed in 0..20 {
    expect needless_dots(compose(speckled_drawing(7, seed), recipe), recipe) == []
  }
}

test "with several surprises, a dot goes by the total that's exposed" {
  set_time_limit(120s)
  recipe = Recipe {
    level: each(Level.all),
    has_counts: each(false, true),
    has_links: each(false, true),
  }

  for seed in 0..10 {
    expect needless_dots(compose(jumbled_drawing(6, seed), recipe), recipe) == []
  }
}
