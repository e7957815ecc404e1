// All that a board shows, as plain data, and where it goes on the canvas.
import ../rules/gesture { Point }
import ../rules/grid { Grid }
import ../rules/mark { Mark }

pub data Scene {
  grid: Grid,
  marks: List<Mark>,
  circled: List<Bool> = [],  // It's empty where the circle is kept secret.
  lasso: List<Point> = [],
  cursor: Int? = none,
}

// The canvas is square, and these are measured in cells.
const border = 0.15

pub fn Scene.inset(self) -> F64 { border }
pub fn Scene.span(self) -> F64 { @inset() + F64(@grid.side) + border }

pub fn Scene.point_under(self, event: PointerEvent) -> Point {
  scale = @span() / event.width
  Point { x: event.x * scale - @inset(), y: event.y * scale - @inset() }
}

pub fn Scene.is_circled(self, cell: Int) -> Bool { @circled.get(cell) == true }
