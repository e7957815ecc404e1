import crc
import random
import ./fact { Fact }
import ./helpers {
  cake_in_order, drawn, jumbled_drawing, random_drawing, speckled_drawing, with_blocks, wordless,
}
import ./mark { Mark }
import ./recipe { Level }
import ./samples { Sample }

type SmallSide = Int where 1 <= it <= 7

fn exposed(puzzle: Puzzle) -> Int {
  exposure.exposed_cells(puzzle.drawing.stages, puzzle.trace).size
}

fn comparisons(puzzle: Puzzle) -> Int { puzzle.trace.moves.count(move => move.clues.size == 2) }

test "any drawing gets a puzzle that keeps to its recipe" (
  side: SmallSide,
  seed: Int,
  recipe: Recipe,
) {
  set_time_limit(120s)
  puzzle = compose(each(random_drawing(side, seed), jumbled_drawing(side, seed)), recipe)
  expect puzzle.clues.all(clue => recipe.allows(clue.kind()))
  expect Set.of(puzzle.clues).size == puzzle.clues.size
  expect recipe.level == :tricky or comparisons(puzzle) == 0
}

test "every sample keeps its surprise for last, with all three kinds of clue and no dots" {
  set_time_limit(120s)
  puzzle = compose(each(Sample.all).drawing(), Recipe { level: each(Level.all), seed: each(0, 1) })
  expect exposed(puzzle) == 0
  expect Set.of(puzzle.clues.map(clue => clue.kind())) == Set.of([:count, :runs, :link])
}

test "full-size noise keeps its surprise for last" {
  set_time_limit(120s)
  expect exposed(compose(random_drawing(15, each(0..6)), Recipe {})) == 0
}

test "drawings with no foothold, no rest or no circle still get a puzzle" {
  drawing = drawn(
    each(
      "#.#. .@o# #o@. .#.#",
      ".... .... .... ....",
      "#### #@@# #@@# ####",
      "@o@o oo@@ @@@o o@oo",
      ".@@@ @@@@ @@@@ @@@@",
    )
  )

  puzzle = compose(drawing, Recipe { level: each(Level.all), has_links: each(true, false) })
  expect puzzle.trace.marks == drawing.shaded.map(is_shaded => Mark.of(is_shaded))
}

test "gentle has more clues than steady, and only tricky needs counts to be compared" {
  set_time_limit(120s)
  drawing = each(Sample.all).drawing()
  [gentle, steady, tricky] =
    Level.all.map(level => compose(drawing, Recipe { level })) else panic("there are three levels")
  expect gentle.clues.size > steady.clues.size
  expect comparisons(gentle) == 0 and comparisons(steady) == 0 and comparisons(tricky) > 0
}

test "a recipe always gives the same clues, and another seed gives others" {
  drawing = Sample.letter.drawing()
  expect compose(drawing, Recipe {}).clues == compose(drawing, Recipe {}).clues
  expect compose(drawing, Recipe {}).clues != compose(drawing, Recipe { seed: 1 }).clues
}

// How many cells someone has found when they first get into the circle, if they use one clue at a
// time, in no particular order.
fn found_before_circle(puzzle: Puzzle, seed: Int) -> Int {
  facts = puzzle.clues.map(clue => Fact.of(puzzle.drawing.grid, clue))
  var rng = random.new(seed), marks = puzzle.trace.marks_after(0)
  loop {
    open = facts.map(fact => fact.findings(marks)).filter(findings => not findings.is_empty())
    findings = rng.choice(open) else panic("the circle is reached in the end")
    if findings.any(it => puzzle.drawing.stages[it.cell] > 0) {
      return marks.count(it => it != :unknown)
    }

    for finding in findings { marks[finding.cell] = Mark.of(finding.is_shaded) }
  }
}

test "someone who takes the clues in any order still does nine tenths of the rest first" {
  set_time_limit(120s)
  drawing = each(Sample.all).drawing()
  puzzle = compose(drawing, Recipe {})
  rest = drawing.grid.size() - drawing.circled_count()
  average = List.filled_by(10, seed => found_before_circle(puzzle, seed)).sum() / 10
  expect 10 * average >= 9 * rest
}

fn code_for(drawing: Drawing, recipe: Recipe) -> Text { wordless(compose(drawing, recipe)).code() }

// Saved work is composed again at each visit, so a checksum that changes in these three tests means
// that makers get other links than they had. taste.stet says what that costs them.
test "a sample with one surprise keeps the clues and the link that its makers already have" {
  set_time_limit(120s)
  (sample, checksums) = each(
    (Sample.cake, [3173199485, 3496290923, 2489296161]),
    (Sample.letter, [1013411025, 3251582842, 3650048122]),
    (Sample.parcel, [2589864040, 3345779077, 1533923789]),
    (Sample.hat, [3145878168, 1187187210, 2028374308]),
  )

  expect Level.all.map(level => Int(crc.crc32(0, code_for(sample.drawing(), Recipe { level }))))
    == checksums
}

test "noise with one surprise or none keeps its clues and its link, with any choice of clues" {
  set_time_limit(120s)
  (level, checksum) =
    each((Level.gentle, 3621252208), (Level.steady, 1254676540), (Level.tricky, 3549915021))
  var codes = ""
  for kinds in 1..8 {
    for seed in 0..10 {
      recipe = Recipe {
        level,
        has_counts: (kinds & 1) != 0,
        has_runs: (kinds & 2) != 0,
        has_links: (kinds & 4) != 0,
        seed,
      }

      drawing = if seed < 8 { random_drawing(7, seed) } else { speckled_drawing(7, seed) }
      codes.add(code_for(drawing, recipe))
    }
  }

  expect Int(crc.crc32(0, codes)) == checksum
}

test "drawings with several surprises keep their clues and their links" {
  set_time_limit(120s)
  (level, checksum) =
    each((Level.gentle, 2273051121), (Level.steady, 3137622045), (Level.tricky, 3679175416))
  drawings = List.filled_by(12, blocks) + [Sample.nest.drawing()]
  codes = drawings.map(drawing => code_for(drawing, Recipe { level })).join("")
  expect Int(crc.crc32(0, codes)) == checksum
}

test "a lone surprise gets the same clues whatever its number" (
  side: SmallSide,
  seed: Int,
  recipe: Recipe,
) {
  set_time_limit(120s)
  drawing = random_drawing(side, seed)
  number = each(2, 3)
  renumbered = Drawing { ..drawing, stages: drawing.stages.map(stage => Stage(stage * number)) }
  expect compose(renumbered, recipe).clues == compose(drawing, recipe).clues
}

test "the cake's 4 and 0 come in either order, at each level" {
  set_time_limit(120s)
  drawing = each(cake_in_order(1, 2), cake_in_order(2, 1), cake_in_order(3, 1))
  expect exposed(compose(drawing, Recipe { level: each(Level.all), seed: each(0, 1) })) == 0
}

test "surprises come in order even when nothing is left uncircled" {
  drawing = drawn("@oo@o o@@oo bBbbB BBbBb cCCcc")
  expect exposed(compose(drawing, Recipe { level: each(Level.all) })) == 0
}

fn blocks(seed: Int) -> Drawing {
  with_blocks(if seed % 2 == 0 { Sample.letter.drawing() } else { random_drawing(9, seed) }, seed)
}

// Each surprise has both colors, and at least four cells.
fn is_ordinary(drawing: Drawing) -> Bool {
  drawing.surprises().all(surprise => {
    cells = drawing.grid.cells().filter(cell => drawing.stages[cell] == surprise)
    cells.size >= 4 and 0 < cells.count(cell => drawing.shaded[cell]) < cells.size
  })
}

fn spoiled_among(drawings: [Drawing], level: Level) -> Int {
  drawings.count(drawing => exposed(compose(drawing, Recipe { level })) > 0)
}

test "two or three surprises, each in one piece, nearly always come in order" {
  set_time_limit(4m)
  drawings = List.filled_by(600, blocks).filter(is_ordinary)[..100].list()
  expect spoiled_among(drawings, each(Level.all)) <= 3
}

// Only a count or a run can cross from one color to the other. So there may be no way on from an
// all-black surprise to an all-white one far off, or across a tiny one that touches the next.
test "surprises come in order nine times in ten, even if one is often tiny or all one color" {
  set_time_limit(4m)
  expect spoiled_among(List.filled_by(100, blocks), each(Level.all)) <= 10
}

test "a cell of the next surprise's color is left until last, for a link to start from" {
  set_time_limit(120s)
  drawing = with_blocks(Sample.hat.drawing(), 59)
  expect exposed(compose(drawing, Recipe { level: each(Level.all) })) == 0
}
