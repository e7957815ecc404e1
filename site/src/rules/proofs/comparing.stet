// Whatever two counts force together, and neither does alone, follows from their difference.
part of fact

// How much flipping the cell changes the number of these cells that are shaded.
spec fn shift(cells: [Int], picture: [Bool], cell: Int) -> Int {
  if not cells.has(cell) { 0 } else if shades(picture, cell) { -1 } else { 1 }
}

spec fn shaded_among(cells: [Int], picture: [Bool]) -> Int {
  cells.count(it => shades(picture, it))
}

proof fn shared_cells_cancel(grid: Grid, a: Int, b: Int, picture: [Bool]) {
  claim shaded_among(grid.block(a), picture) - shaded_among(grid.block(b), picture)
    == shaded_among(grid.block(a).filter(cell => not grid.are_near(b, cell)), picture)
      - shaded_among(grid.block(b).filter(cell => not grid.are_near(a, cell)), picture)
}

spec fn both_can_differ(a: [Int], b: [Int], marks: [Mark], picture: [Bool], cell: Int) -> Bool {
  any other: List<Bool> {
    agree(marks, other)
      and shaded_among(a, other) == shaded_among(a, picture)
      and shaded_among(b, other) == shaded_among(b, picture)
      and shades(other, cell) != shades(picture, cell)
  }
}

spec fn is_flip(a: [Int], b: [Int], marks: [Mark], picture: [Bool], cell: Int) -> Bool {
  are_distinct(a, marks.size)
    and are_distinct(b, marks.size)
    and agree(marks, picture)
    and mark_at(marks, cell) == :unknown
}

proof fn flipping(a: [Int], b: [Int], marks: [Mark], picture: [Bool], cell: Int) {
  require is_flip(a, b, marks, picture, cell)

  spec other = flipped(picture, cell)
  claim agree(marks, other)
  claim every it: Int { shades(other, it) == (shades(picture, it) != (it == cell)) }
  claim shaded_among(a, other) == shaded_among(a, picture) + shift(a, picture, cell)
  claim shaded_among(b, other) == shaded_among(b, picture) + shift(b, picture, cell)

  balance.flip_is_counted(a, picture, cell)
}

// The cell is in block a, and x makes up for it there. If that upsets block b, y makes up for that.
proof fn flipping_more(
  a: [Int],
  b: [Int],
  marks: [Mark],
  picture: [Bool],
  cell: Int,
  x: Int,
  y: Int,
) {
  require is_flip(a, b, marks, picture, cell) and a.has(cell)
  require mark_at(marks, x) == :unknown and shift(a, picture, cell) + shift(a, picture, x) == 0

  spec upset = shift(b, picture, cell) + shift(b, picture, x)

  require upset == 0
    or (mark_at(marks, y) == :unknown and not a.has(y) and upset + shift(b, picture, y) == 0)

  claim both_can_differ(a, b, marks, picture, cell)

  spec once = flipped(picture, cell)
  spec twice = flipped(once, x)
  flipping(a, b, marks, picture, cell)
  flipping(a, b, marks, once, x)
  if upset != 0 { flipping(a, b, marks, twice, y) }
}

spec fn unknown_in(cells: [Int], marks: [Mark], picture: [Bool], color: Bool) -> Int {
  claim if has_unknown(cells, marks, picture, color) {
    cells.has(result) and mark_at(marks, result) == :unknown and shades(picture, result) == color
  }

  cells.first_where(it => mark_at(marks, it) == :unknown and shades(picture, it) == color) else 0
}

spec fn is_part(part: [Int], a: [Int], b: [Int]) -> Bool {
  every cell: Int { part.has(cell) == (a.has(cell) and not b.has(cell)) }
}

proof fn partners_are_enough(
  a: [Int],
  b: [Int],
  only_a: [Int],
  only_b: [Int],
  marks: [Mark],
  picture: [Bool],
  cell: Int,
) {
  require is_flip(a, b, marks, picture, cell) and a.has(cell)
  require is_part(only_a, a, b) and is_part(only_b, b, a)

  spec color = shades(picture, cell)

  require has_unknown(a, marks, picture, not color)
  require if b.has(cell) {
    has_unknown(b, marks, picture, not color)
  } else {
    has_unknown(only_a, marks, picture, not color) or has_unknown(only_b, marks, picture, color)
  }

  claim both_can_differ(a, b, marks, picture, cell)

  spec x = unknown_in(a, marks, picture, not color)
  if b.has(cell) {
    spec y = unknown_in(b, marks, picture, not color)
    flipping_more(a, b, marks, picture, cell, if a.has(y) { y } else { x }, y)
  } else if has_unknown(only_a, marks, picture, not color) {
    flipping_more(a, b, marks, picture, cell, unknown_in(only_a, marks, picture, not color), 0)
  } else {
    flipping_more(a, b, marks, picture, cell, x, unknown_in(only_b, marks, picture, color))
  }
}

// A count that doesn't force one of its unknown cells has another of the opposite color.
proof fn count_has_a_partner(
  grid: Grid,
  center: Int,
  total: Int,
  marks: [Mark],
  picture: [Bool],
  cell: Int,
) {
  spec clue = Clue.count(center, total)

  require marks.size == grid.side * grid.side
    and agree(marks, picture)
    and clue.describes(grid, picture)
  require grid.block(center).has(cell) and mark_at(marks, cell) == :unknown
  require not forces(grid, clue, clue, marks, cell)

  claim has_unknown(grid.block(center), marks, picture, not shades(picture, cell))

  spec block = grid.block(center)
  balance.count_between(block, marks, picture)
  prove every other: List<Bool> {
    if agree(marks, other)
        and clue.describes(grid, other)
        and shades(other, cell) != shades(picture, cell) {
      has_unknown(block, marks, picture, not shades(picture, cell))
    }
  } by {
    balance.count_between(block, marks, other)
  }
}

pub proof fn comparing_misses_nothing(
  grid: Grid,
  first: Clue,
  second: Clue,
  difference: Fact?,
  marks: [Mark],
  picture: [Bool],
  cell: Int,
) {
  require first is :count(_, _)
    and second is :count(_, _)
    and is_comparison(difference, grid, first, second)
  require marks.size == grid.side * grid.side and agree(marks, picture)
  require first.describes(grid, picture) and second.describes(grid, picture)
  require if difference is some(fact) { fact.holds(picture) }
  require forces(grid, first, second, marks, cell)
  require not forces(grid, first, first, marks, cell)
    and not forces(grid, second, second, marks, cell)
  claim difference is some(fact) and fact.decides(marks, cell)

  :count(i, i_total) = first else return
  :count(j, j_total) = second else return
  spec a = grid.block(i)
  spec b = grid.block(j)
  spec color = shades(picture, cell)
  prove not both_can_differ(a, b, marks, picture, cell)
    and not both_can_differ(b, a, marks, picture, cell)
  if a.has(cell) { count_has_a_partner(grid, i, i_total, marks, picture, cell) }
  if b.has(cell) { count_has_a_partner(grid, j, j_total, marks, picture, cell) }
  if not a.has(cell) and not b.has(cell) {
    flipping(a, b, marks, picture, cell)
  } else if difference is some(:balance(sum)) {
    if not sum.decides(marks, cell) {
      if sum.has(cell) { sum.has_a_partner(marks, picture, a.has(cell) != color) }
      if a.has(cell) {
        partners_are_enough(a, b, sum.plus, sum.minus, marks, picture, cell)
      } else {
        partners_are_enough(b, a, sum.minus, sum.plus, marks, picture, cell)
      }
    }
  } else if a.has(cell) {
    flipping_more(a, b, marks, picture, cell, unknown_in(a, marks, picture, not color), 0)
  } else {
    flipping_more(b, a, marks, picture, cell, unknown_in(b, marks, picture, not color), 0)
  }
}

// Counts only go uncompared if they have the same block, or share no cell.
pub spec fn is_comparison(difference: Fact?, grid: Grid, first: Clue, second: Clue) -> Bool {
  :count(i, _) = first else return difference is none
  :count(j, _) = second else return difference is none
  (a, b) = (grid.block(i), grid.block(j))
  match difference {
    some(:balance(sum)) =>
      sum.is_tidy(grid.side * grid.side) and is_part(sum.plus, a, b) and is_part(sum.minus, b, a)
    some(_) => false
    none => i == j or every cell in a { not b.has(cell) }
  }
}
