const five = Grid { side: 5 }

fn square_at(row: Int, column: Int) -> Square { Square { row, column } }

test "a stroke joins its ends without a gap" {
  (from, to) = (each(0..25), each(0..25))
  cells = cells_between(five, square_at(from / 5, from % 5), square_at(to / 5, to % 5))
  expect cells.first() == from and cells.last() == to
  for i in 1..cells.size { expect five.distance(cells[i - 1], cells[i]) == 1 }
}

test "a stroke that's cut off at the edge is the middle of the same stroke on a larger grid" {
  large = Grid { side: 15 }
  for from in 0..225 by 2 {
    for to in large.cells() {
      whole = cells_between(large, square_at(from / 15, from % 15), square_at(to / 15, to % 15))
      middle = whole.filter_map(cell => five.cell_at(cell / 15 - 5, cell % 15 - 5))
      (start, end) = (square_at(from / 15 - 5, from % 15 - 5), square_at(to / 15 - 5, to % 15 - 5))
      expect cells_between(five, start, end) == middle
    }
  }
}
