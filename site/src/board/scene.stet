// All that a board shows, as plain data, and where it goes on the canvas.
import ../rules/clue { Clue }
import ../rules/drawing { Stage, Surprise, uncircled }
import ../rules/gesture { Point }
import ../rules/grid { Grid }
import ../rules/mark { Mark }

pub data Scene {
  grid: Grid,
  marks: List<Mark>,
  stages: List<Stage> = [],  // It's empty where the surprises are kept secret.
  clues: List<Clue> = [],
  faded: List<Int> = [],              // The positions of clues that have nothing more to say.
  broken: List<Int> = [],             // The positions of clues that the marks contradict.
  lit: List<Clue> = [],               // The clues that are being used.
  arriving: List<Int> = [],           // Cells whose marks are growing in.
  growth: F64 = 1.0,                  // How far they've grown, from 0 to 1.
  framed: List<Int> = [],             // Cells that get an orange frame.
  is_finished_picture: Bool = false,  // It has no lines, and its surprises are in color.
  lasso: List<Point> = [],
  lasso_for: Surprise = 1,
  cursor: Int? = none,
}

// The canvas is square, and these are measured in cells.
const border = 0.15
pub const run_spacing = 0.62

// The room above and left of the grid, which has to hold the longest run clue.
pub fn Scene.inset(self) -> F64 {
  longest = @clues
      .map(clue => if clue is :runs(_, lengths) { max(lengths.size, 1) } else { 0 })
      .max()
    else 0
  if longest == 0 { border } else { 2.0 * border + run_spacing * F64(longest) }
}

pub fn Scene.span(self) -> F64 { @inset() + F64(@grid.side) + border }

pub fn Scene.point_under(self, event: PointerEvent) -> Point {
  scale = @span() / event.width
  Point { x: event.x * scale - @inset(), y: event.y * scale - @inset() }
}

pub fn Scene.stage_of(self, cell: Int) -> Stage { @stages.get(cell) else uncircled }
