const five = Grid { side: 5 }

test "a neighborhood stops at the edges, and never wraps round to the next row" {
  expect five.neighborhood(12) == [6, 7, 8, 11, 12, 13, 16, 17, 18]
  expect five.neighborhood(0) == [0, 1, 5, 6]
  expect five.neighborhood(9) == [3, 4, 8, 9, 13, 14]
  expect five.neighborhood(24) == [18, 19, 23, 24]
}

test "rows read from the left, and columns from the top" {
  expect five.cells_of(:row(1)) == [5, 6, 7, 8, 9]
  expect five.cells_of(:column(3)) == [3, 8, 13, 18, 23]
  expect five.lines().size == 10
}

test "on every grid, two cells share an edge just when one is right of or below the other" {
  grid = Grid { side: Side.of(each(1..=15)) else panic("that's a side") }
  for a in grid.cells() {
    for b in a..grid.size() {
      is_next = b == a + grid.side or (b == a + 1 and b % grid.side != 0)
      expect grid.share_an_edge(a, b) == is_next and grid.share_an_edge(b, a) == is_next
    }
  }
}

test "only cells that are side by side share an edge" {
  expect five.share_an_edge(6, 7) and five.share_an_edge(6, 1)
  expect not five.share_an_edge(4, 5) and not five.share_an_edge(6, 12)
}

expect five.step(4, -1, 1) == 4
expect five.cell_at(0, 5) is none
