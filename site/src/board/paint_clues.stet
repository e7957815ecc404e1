// Paints a board's clues, and its surprises' numbers. The pen is scaled so that a cell is 1 wide.
import browser
import math { tau }
import ../rules/clue { letter_of }
import ../rules/drawing { piece_starts }
import ../rules/gesture { Point, middle_of }
import ../rules/grid { Line }
import ../rules/mark { Mark }
import ./colors
import ./paint_cells { segment, stroke }
import ./scene { Scene, run_spacing }

// A number's height, and the radius of the disc that it has while it's broken.
data NumberSize { height: F64, radius: F64 }

const full_number = NumberSize { height: 0.52, radius: 0.32 }

// Two digits are set smaller, so that "11 1" can't be read as "1 11".
const two_digits = NumberSize { height: 0.44, radius: 0.32 }

// Even its disc leaves the cell's corners free for a dot and two letters.
const crowded_number = NumberSize { height: 0.42, radius: 0.23 }

pub fn clues(pen: CanvasRenderingContext2D, scene: Scene) {
  badged = piece_starts(scene.grid, scene.stages)
  for cell in badged { badge(pen, scene, cell) }
  crowded = badged
    + scene.clues
      .filter(clue => clue.kind() == :dot or clue.is_lettered(scene.grid))
      .flat_map(clue => clue.cells(scene.grid))
  for i in 0..scene.clues.size {
    pen.global_alpha = if scene.faded.has(i) { 0.35 } else { 1.0 }
    one_clue(pen, scene, i, crowded)
  }

  pen.global_alpha = 1.0
}

// The crowded cells are those that have a dot, a letter or a badge.
fn one_clue(pen: CanvasRenderingContext2D, scene: Scene, index: Int, crowded: [Int]) {
  (grid, clue, is_broken) = (scene.grid, scene.clues[index], scene.broken.has(index))
  match clue {
    :count(center, total) => {
      color = if scene.marks[center] == :shaded { colors.paper } else { colors.ink }
      size = if crowded.has(center) { crowded_number } else { full_number }
      number(pen, total, middle_of(grid, center), size, color, is_broken)
    }
    :runs(line, lengths) => runs(pen, line, lengths, is_broken)
    :link(first, second) if clue.is_lettered(grid) => {
      tag(pen, scene, index, first)
      tag(pen, scene, index, second)
    }
    :link(first, second) => stitch(pen, middle_of(grid, first), middle_of(grid, second), is_broken)
    :dot(cell, is_shaded) => dot(pen, scene, index, cell, is_shaded)
  }
}

// Outlines the cells that each lit clue is about.
pub fn spotlights(pen: CanvasRenderingContext2D, scene: Scene) {
  for lit in scene.lit {
    middles = lit.cells(scene.grid).map(cell => middle_of(scene.grid, cell))
    (first, last) = (middles[0], middles[middles.size - 1])
    pen.begin_path()
    if lit.is_lettered(scene.grid) {
      outline(pen, first, first)
      outline(pen, last, last)
      segment(pen, first.x, first.y, last.x, last.y)
    } else {
      outline(pen, first, last)
    }

    // Many bold outlines at once would hide the picture.
    stroke(pen, colors.spotlight, if scene.lit.size > 3 { 0.05 } else { 0.11 })
  }
}

fn outline(pen: CanvasRenderingContext2D, a: Point, b: Point) {
  (left, top) = (min(a.x, b.x) - 0.52, min(a.y, b.y) - 0.52)
  pen.rect(left, top, (a.x - b.x).abs() + 1.04, (a.y - b.y).abs() + 1.04)
}

fn number(
  pen: CanvasRenderingContext2D,
  value: Int,
  at: Point,
  size: NumberSize,
  color: Str,
  is_broken: Bool,
) {
  if is_broken { disc(pen, at, size.radius, colors.broken) }
  label(pen, "{value}", at, size.height, if is_broken { colors.paper } else { color })
}

fn runs(pen: CanvasRenderingContext2D, line: Line, lengths: [Int], is_broken: Bool) {
  shown = if lengths.is_empty() { [0].list() } else { lengths.list() }
  for i, length in shown {
    out = -0.12 - run_spacing * (F64(shown.size - i) - 0.5)
    at = match line {
      :row(row) => Point { x: out, y: F64(row) + 0.5 }
      :column(column) => Point { x: F64(column) + 0.5, y: out }
    }

    size = if length > 9 { two_digits } else { full_number }
    number(pen, length, at, size, colors.ink, is_broken)
  }
}

// A stitch across the edge between two cells.
fn stitch(pen: CanvasRenderingContext2D, a: Point, b: Point, is_broken: Bool) {
  (across, down) = (0.38 * (b.x - a.x), 0.38 * (b.y - a.y))
  pen.begin_path()
  segment(pen, a.x + across, a.y + down, b.x - across, b.y - down)
  stroke(pen, colors.paper, 0.21)
  stroke(pen, if is_broken { colors.broken } else { colors.link }, 0.16)
}

// A cell's first letter goes in its top right corner, and its second in the top left.
fn tag(pen: CanvasRenderingContext2D, scene: Scene, index: Int, cell: Int) {
  earlier = scene.clues[..index].filter(clue => clue.is_lettered(scene.grid))
  is_first = not earlier.any(clue => clue.cells(scene.grid).has(cell))
  middle = middle_of(scene.grid, cell)
  at = Point { x: middle.x + if is_first { 0.335 } else { -0.335 }, y: middle.y - 0.335 }
  color = colors.tags[earlier.size % colors.tags.size]
  disc(pen, at, 0.175, if scene.broken.has(index) { colors.broken } else { color })

  // On white, a faded disc is so pale that its letter has to stay fully white.
  pen.save()
  if scene.marks[cell] == :blank { pen.global_alpha = 1.0 }
  label(pen, "{letter_of(scene.grid, scene.clues, index)}", at, 0.28, colors.paper)
  pen.restore()
}

// A surprise's number, on a square in the top left corner of its cell. If a letter has that corner
// it goes in the bottom right, which no clue uses.
fn badge(pen: CanvasRenderingContext2D, scene: Scene, cell: Int) {
  is_taken = scene.clues.count(clue => clue.puts_a_letter_in(scene.grid, cell)) > 1
  width = if scene.clues.is_empty() { 0.6 } else { 0.41 }
  shift = (0.56 - width / 2.0) * if is_taken { 1.0 } else { -1.0 }
  middle = middle_of(scene.grid, cell)
  at = Point { x: middle.x + shift, y: middle.y + shift }
  pen.fill_style = colors.surprise(scene.stages[cell])
  pen.fill_rect(at.x - width / 2.0, at.y - width / 2.0, width, width)
  label(pen, "{scene.stages[cell]}", at, 0.9 * width, colors.paper)
}

// A swatch of the cell's color, in its bottom left corner. It fades by its color, since it would
// pass for the other kind if anything showed through it. For the same reason it has no white rim.
fn dot(pen: CanvasRenderingContext2D, scene: Scene, index: Int, cell: Int, is_shaded: Bool) {
  middle = middle_of(scene.grid, cell)
  at = Point { x: middle.x - 0.305, y: middle.y + 0.305 }
  color = dot_color(scene.broken.has(index), scene.faded.has(index), scene.marks[cell])
  pen.global_alpha = 1.0
  spot(pen, at, 0.15, color)
  if not is_shaded { spot(pen, at, 0.095, colors.paper) }
}

table dot_color(is_broken: Bool, is_faded: Bool, mark: Mark) -> Str {
  true  | _     | _       => colors.broken
  false | _     | :shaded => colors.dot_on_ink
  false | true  | _       => colors.faded_ink
  false | false | _       => colors.ink
}

// A spot with a white rim.
fn disc(pen: CanvasRenderingContext2D, at: Point, radius: F64, color: Str) {
  pen.begin_path()
  pen.arc(at.x, at.y, radius, 0, tau)
  stroke(pen, colors.paper, 0.05)
  spot(pen, at, radius, color)
}

fn spot(pen: CanvasRenderingContext2D, at: Point, radius: F64, color: Str) {
  pen.begin_path()
  pen.arc(at.x, at.y, radius, 0, tau)
  pen.fill_style = color
  pen.fill()
}

// Browsers don't all honor a font that's under a pixel high, so this sets a large one and shrinks
// it.
fn label(pen: CanvasRenderingContext2D, text: Str, at: Point, height: F64, color: Str) {
  pen.save()
  pen.translate(at.x, at.y)
  pen.scale(height / 100.0, height / 100.0)
  pen.font = "700 100px system-ui, sans-serif"
  pen.text_align = :center
  pen.fill_style = color
  pen.fill_text(text, 0, 36)
  pen.restore()
}
