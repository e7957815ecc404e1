import random
import ./helpers { drawn, random_drawing }

fn path(points: [(F64, F64)]) -> List<Point> { points.map(((x, y)) => Point { x, y }) }

fn sketch() -> Drawing { drawn("o... .#.. .... ....") }

test "a quick stroke leaves no gaps, and the eraser takes ink away" {
  diagonal = path([(0.5, 0.5), (3.5, 3.5)])
  expect apply(sketch(), :pen, diagonal) == drawn("@... .#.. ..#. ...#")
  expect apply(sketch(), :eraser, diagonal) == drawn("o... .... .... ....")
}

test "a stroke that leaves the grid stops drawing until it's back" {
  detour = path([(2.5, 0.5), (9.0, 0.5), (9.0, 3.5), (3.5, 3.5)])
  expect apply(sketch(), :pen, detour) == drawn("o.## .#.. .... ...#")
}

test "a loop replaces the circle with the cells whose middles it encloses" {
  square = [(1.0, 1.0), (3.2, 1.0), (3.2, 3.2), (1.0, 3.2)]
  laps = each(path(square), path(square.reversed()), path(square.repeat(2)))
  expect apply(sketch(), :circle(1), laps) == drawn(".... .@o. .oo. ....")
}

test "a tap moves one cell in or out of the circle" {
  expect apply(sketch(), :circle(1), path([(1.2, 1.2), (1.4, 1.3)])) == drawn("o... .@.. .... ....")
  expect apply(sketch(), :circle(1), path([(0.5, 0.5)])) == drawn(".... .#.. .... ....")
}

test "a line that encloses nothing leaves the circle alone" {
  expect apply(sketch(), :circle(1), path([(0.2, 2.2), (3.8, 2.2)])) == sketch()
}

test "a flick off the grid keeps its direction, and doesn't bend toward a corner" {
  expect apply(Drawing.blank(4), :pen, path([(1.5, 0.5), (31.5, 3.5)]))
    == drawn(".### .... .... ....")
  expect apply(Drawing.blank(4), :pen, path([(9.5, 7.5), (2.5, 0.5)]))
    == drawn("..#. ...# .... ....")
}

test "a flick right across the grid draws, though neither of its ends is on it" {
  expect apply(Drawing.blank(4), :pen, path([(-1.5, 2.5), (5.5, 2.5)]))
    == drawn(".... .... #### ....")
}

// It's positive on one side of the line from a to b, and negative on the other.
fn side_of(a: Point, b: Point, point: Point) -> F64 {
  (b.x - a.x) * (point.y - a.y) - (b.y - a.y) * (point.x - a.x)
}

test "a three-cornered loop circles the cells that are on the same side of all its edges" (
  seed: Int,
) {
  var rng = random.new(seed)
  corners =
    List.filled_by(3, _ => Point { x: 19.0 * rng.float() - 2.0, y: 19.0 * rng.float() - 2.0 })
  inside = List.filled_by(225, cell => {
    middle = Point { x: F64(cell % 15) + 0.5, y: F64(cell / 15) + 0.5 }
    [0, 1, 2].count(i => side_of(corners[i], corners[(i + 1) % 3], middle) > 0.0) is 0 | 3
  })

  drawing = random_drawing(15, seed)
  expected = if inside.has(true) { inside.map(it => Stage(Int(it))) } else { drawing.stages }
  expect apply(drawing, :circle(1), corners).stages == expected
}

test "a loop replaces its own surprise alone, and takes its cells from the others" {
  square = path([(1.0, 1.0), (3.2, 1.0), (3.2, 3.2), (1.0, 3.2)])
  expect apply(drawn("o..B o@.. ..cC b..."), :circle(2), square) == drawn("o..# oBb. .bbC ....")
}

test "a tap takes a cell from another surprise, and only uncircles one of its own" {
  tap = path([(0.5, 0.5)])
  expect apply(drawn("@o bc"), :circle(3), tap) == drawn("Co bc")
  expect apply(drawn("Co bc"), :circle(3), tap) == drawn("#o bc")
}
