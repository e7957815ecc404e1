// A slow model of README.md's solver, for grids of any size. It lists every way to shade each
// clue's cells, and shares neither the solver's reasoning nor its geometry.
import ./clue { Clue }

// Each way is the list of those cells that it shades.
data Ways { cells: List<Int>, ways: List<List<Int>>, is_count: Bool }

fn cells_of(side: Int, clue: Clue) -> List<Int> {
  List.filled_by(side * side, cell => cell).filter(cell => {
    (y, x) = (cell / side, cell % side)
    match clue {
      :count(center, _) => (y - center / side).abs() < 2 and (x - center % side).abs() < 2
      :runs(:row(row), _) => y == row
      :runs(:column(column), _) => x == column
      :link(first, second) => cell == first or cell == second
      :dot(dotted, _) => cell == dotted
    }
  })
}

fn runs_of(bits: Int) -> List<Int> {
  var runs = List<Int>(), left = bits, length = 0
  while left > 0 or length > 0 {
    if left % 2 == 1 {
      length += 1
    } else if length > 0 {
      runs.push(length)
      length = 0
    }

    left /= 2
  }

  runs
}

fn ways_for(side: Int, clue: Clue) -> Ways {
  cells = cells_of(side, clue)
  var ways = List<List<Int>>()
  for bits in 0..1 << cells.size {
    runs = runs_of(bits)
    is_true = match clue {
      :count(_, total) => runs.sum() == total
      :runs(_, lengths) => runs == lengths
      :link(_, _) => runs.sum() != 1
      :dot(_, is_shaded) => (bits == 1) == is_shaded
    }

    if not is_true { continue }
    places = List.filled_by(cells.size, at => at).filter(at => (bits >> at) & 1 == 1)
    ways.push(places.map(at => cells[at]))
  }

  Ways { cells, ways, is_count: clue is :count(_, _) }
}

// The unknown cells that have one color in all the ways.
fn Ways.settled(self, known: Map<Int, Bool>) -> List<(Int, Bool)> {
  @cells
    .filter(cell => not known.has(cell) and @ways.all(way => way.has(cell) == @ways[0].has(cell)))
    .map(cell => (cell, @ways[0].has(cell)))
}

// Only the ways that one of the other clue's goes with.
fn Ways.compared_with(self, other: Ways) -> Ways {
  shared = Set.of(other.ways.map(way => way.filter(cell => @cells.has(cell))))
  Ways { ..self, ways: @ways.filter(way => shared.has(way.filter(cell => other.cells.has(cell)))) }
}

fn settled_by_comparing(clues: [Ways], known: Map<Int, Bool>) -> List<(Int, Bool)> {
  counts = clues.filter(clue => clue.is_count and clue.ways.size > 1)
  counts.flat_map(first => {
    overlapping = counts.filter(second => second.cells.any(cell => first.cells.has(cell)))
    overlapping.flat_map(second => first.compared_with(second).settled(known))
  })
}

// The round in which each cell is found, if it ever is.
pub fn rounds_by_trial(side: Int, clues: [Clue], may_compare: Bool = true) -> List<Int?> {
  var left = clues.map(clue => ways_for(side, clue))
  var known = Map<Int, Bool>(), rounds: List<Int?> = List.filled_by(side * side, _ => none)
  for round in 1..=side * side {
    var found = left.flat_map(clue => clue.settled(known))
    if found.is_empty() and may_compare { found = settled_by_comparing(left, known) }
    if found.is_empty() { break }
    for (cell, color) in found {
      known[cell] = color
      rounds[cell] = round
    }

    for edit clue in left {
      news = found.filter(((cell, _)) => clue.cells.has(cell))
      clue.ways.retain(way => news.all(((cell, color)) => way.has(cell) == color))
    }
  }

  rounds
}
