import ./helpers { drawn }

fn path(points: [(F64, F64)]) -> List<Point> { points.map(((x, y)) => Point { x, y }) }

fn sketch() -> Drawing { drawn("o... .#.. .... ....") }

test "a quick stroke leaves no gaps, and the eraser takes ink away" {
  diagonal = path([(0.5, 0.5), (3.5, 3.5)])
  expect apply(sketch(), :pen, diagonal) == drawn("@... .#.. ..#. ...#")
  expect apply(sketch(), :eraser, diagonal) == drawn("o... .... .... ....")
}

test "a stroke that leaves the grid stops drawing until it's back" {
  detour = path([(2.5, 0.5), (9.0, 0.5), (9.0, 3.5), (3.5, 3.5)])
  expect apply(sketch(), :pen, detour) == drawn("o.## .#.. .... ...#")
}

test "a loop replaces the circle with the cells whose middles it encloses" {
  square = [(1.0, 1.0), (3.2, 1.0), (3.2, 3.2), (1.0, 3.2)]
  laps = each(path(square), path(square.reversed()), path(square.repeat(2)))
  expect apply(sketch(), :circle, laps) == drawn(".... .@o. .oo. ....")
}

test "a tap moves one cell in or out of the circle" {
  expect apply(sketch(), :circle, path([(1.2, 1.2), (1.4, 1.3)])) == drawn("o... .@.. .... ....")
  expect apply(sketch(), :circle, path([(0.5, 0.5)])) == drawn(".... .#.. .... ....")
}

test "a line that encloses nothing leaves the circle alone" {
  expect apply(sketch(), :circle, path([(0.2, 2.2), (3.8, 2.2)])) == sketch()
}
