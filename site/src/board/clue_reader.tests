// Reads a board's clues from its pixels, as a person would. It's told nothing about the puzzle but
// the grid's size and margin, and it shares no code with the painting.
import math { tau }
import test_tabs { TestColor }
import ../page_helpers { BoardOnPage }
import ../rules/clue { Clue }
import ../rules/grid { Line }

// A glyph is taken for whichever of these it's most like. They suit DejaVu Sans, which is the
// system's font where the tests run. In Liberation Sans, a few are misread and the tests fail.
const digits = """
  .###. ###.. ####. ####. ..##. ####. .###. ##### .###. .###.
  ##.## .##.. ...## ...## .###. ##... ##... ...## ##.## ##.##
  ##.## .##.. ...## ...## .#.#. ####. ####. ..##. ##.## ##.##
  ##.## .##.. ..##. .###. #..#. ...## ##.## ..##. .###. ##.##
  ##.## .##.. .##.. ...## ##### ...## ##.## .##.. ##.## .####
  ##.## .##.. ##... ...## ...#. ...## ##.## .##.. ##.## ...##
  .###. ##### ##### ####. ...#. ####. .###. .#... .###. .###.
  """

// These have an eighth row, since only its tail tells J from I.
const letters = """
  ..#.. ####. .#### ####. ##### ##### .#### #...# ##### ..### #..## ##...
  .###. ##.## ##... ##.## ##... ##... ##... #...# ##### ..### #.##. ##...
  .#.#. ##.## ##... #...# ##... ##... #.... #...# ##### ..### ###.. ##...
  .#.#. ####. #.... #...# ##### ##### #..## ##### ##### ..### ###.. ##...
  .###. ##.## ##... #...# ##... ##... #...# #...# ##### ..### ####. ##...
  ##.## ##.## ##... ##.## ##... ##... ##.## #...# ##### ..### #.##. ##...
  #...# ####. .#### ####. ##### ##... .#### #...# ##### .#### #..## #####
  ..... ..... ..... ..... ..... ..... ..... ..... ..... ####. ..... .....
  """

// Places are in cells from the grid's corner, across and then down.
data Eye { board: BoardOnPage, corner: F64, cell_width: F64 }

fn Eye.color(self, x: F64, y: F64) -> TestColor {
  @board.tab.color_at(@board.target, @corner + x * @cell_width, @corner + y * @cell_width)
}

const white = TestColor { r: 255, g: 255, b: 255 }

fn contrast(a: TestColor, b: TestColor) -> Int {
  max((a.r - b.r).abs(), max((a.g - b.g).abs(), (a.b - b.b).abs()))
}

// Even a faded clue has to stand out by this much.
fn stands_out(a: TestColor, b: TestColor) -> Bool { contrast(a, b) > 40 }

// Where a glyph may be, and the color behind it.
data Spot { x: F64, y: F64, size: F64, ground: TestColor, is_letter: Bool = false }

// Whether there's ink so many font sizes from the spot's middle, or none if that can't be seen.
fn Eye.ink_at(self, spot: Spot, across: F64, down: F64) -> Bool? {
  (x, y) = (across * spot.size, down * spot.size)

  // A letter's own disc has a white rim.
  if spot.is_letter and x.hypot(y) > 0.148 { return none }
  stands_out(@color(spot.x + x, spot.y + y), spot.ground)
}

const row_heights = [-0.31, -0.2, -0.11, -0.01, 0.1, 0.19, 0.3, 0.48]

// The glyph's position in the font, or none if the spot is empty.
fn Eye.glyph(self, spot: Spot, font: Str) -> Int? {
  rows = font.lines()
  heights = row_heights[..rows.size]
  if not heights.any(down => @ink_at(spot, 0.0, down) == true) { return none }
  columns = List.filled_by(15, i => heights.map(down => @ink_at(spot, 0.05 * F64(i - 7), down)))
  left = try columns.find_where(column => column.has(true))
  width = (try columns.find_last_where(column => column.has(true))) - left + 1
  List.filled_by((rows[0].size + 1) / 6, index => index).min_by(index => {
    var misses = 0
    for i in 0..width {
      for row, seen in columns[left + i] {
        expected = rows[row][6 * index + (10 * i + 5) / (2 * width)] == '#'
        if seen is some(is_ink) and is_ink != expected { misses += 1 }
      }
    }

    misses
  })
}

// A number of one digit or two, in the margin.
fn Eye.number(self, x: F64, y: F64) -> Int? {
  spot = Spot { x, y, size: 0.52, ground: @color(x, y + 0.25) }
  is_wide =
    [-0.41, 0.41].any(across => row_heights[..7].any(down => @ink_at(spot, across, down) == true))
  if not is_wide { return @glyph(spot, digits) }
  [tens, ones] = [-0.15, 0.15].map(
    shift => @glyph(Spot { ..spot, x: x + shift, size: 0.44 }, digits)
  ) else panic("there are two")
  10 * (try tens) + (try ones)
}

// It reads outward from the grid, until there's a gap. A lone 0 means that there are no runs.
fn Eye.runs(self, line: Line) -> Clue? {
  var numbers = List<Int>(), out = -0.43
  while out > 0.3 - @board.inset {
    number = match line {
      :row(row) => @number(out, F64(row) + 0.5)
      :column(column) => @number(F64(column) + 0.5, out)
    }

    numbers.insert(0, number else break)
    out -= 0.62
  }

  if numbers.is_empty() { return none }
  Clue.runs(line, if numbers == [0] { [] } else { numbers })
}

// As in the legend, a white dot is a ring round pure white, and a dark one is a disc of one color
// that isn't pale. Both stand out from their cell. Anything else isn't a dot.
fn Eye.dot_in(self, cell: Int) -> Clue? {
  (x, y) = @middle(cell)
  (edge, middle) = (@color(x - 0.183, y + 0.305), @color(x - 0.305, y + 0.305))
  if not stands_out(edge, @paint(cell)) or not stands_out(edge, white) { return none }
  if contrast(edge, @color(x - 0.427, y + 0.305)) >= 10 { return none }
  if contrast(middle, white) == 0 { return Clue.dot(cell, false) }
  if contrast(middle, edge) < 10 and contrast(middle, white) > 128 {
    Clue.dot(cell, true)
  } else {
    none
  }
}

// A cell's count and its dot, and the stitches on its right and below it.
fn Eye.clues_in(self, cell: Int) -> List<Clue> {
  (x, y) = @middle(cell)
  var clues = List<Clue>()
  if @dot_in(cell) is some(dot) { clues.push(dot) }

  // A count is smaller beside a dot, a letter or a badge.
  size = if clues.is_empty() and @letters_in(cell).is_empty() and @badge_in(cell) is none {
    0.52
  } else {
    0.42
  }

  count = Spot { x, y, size, ground: @color(x + 0.46 * size, y + 0.1 * size) }
  if @glyph(count, digits) is some(total) { clues.push(:count(cell, total)) }
  paint = @paint(cell)
  if stands_out(@color(x + 0.41, y), paint) { clues.push(:link(cell, cell + 1)) }
  if stands_out(@color(x, y + 0.41), paint) { clues.push(:link(cell, cell + @board.side)) }
  clues
}

// The letters in a cell's top corners, with A as 0.
fn Eye.letters_in(self, cell: Int) -> List<Int> {
  (x, y) = @middle(cell)
  paint = @paint(cell)
  [0.335, -0.335].filter_map(shift => {
    ground = @color(x + 0.57 * shift, y - 0.335)
    if contrast(ground, paint) < 10 or is_badge(ground) { return none }
    @glyph(Spot { x: x + shift, y: y - 0.335, size: 0.28, ground, is_letter: true }, letters)
  })
}

fn is_badge(color: TestColor) -> Bool {
  (color.r, color.g, color.b) is (0xe0, 0x4e, 0x39) | (0xa1, 0x42, 0xe0) | (0x1f, 0x9d, 0x45)
}

// The cell's own color, from its bottom right corner, or from beside a badge that's there.
fn Eye.paint(self, cell: Int) -> TestColor {
  (x, y) = @middle(cell)
  if is_badge(@color(x + 0.18, y + 0.18)) { @color(x, y + 0.23) } else { @color(x + 0.3, y + 0.3) }
}

// A surprise's number, on a square in one corner. It's larger on a board that has no clues.
fn Eye.badge_in(self, cell: Int) -> Int? {
  (x, y) = @middle(cell)
  for (inner, shift, size) in [(0.0, -0.26, 0.54), (-0.18, -0.355, 0.37), (0.18, 0.355, 0.37)] {
    ground = @color(x + inner, y + inner)
    if is_badge(ground) {
      return @glyph(Spot { x: x + shift, y: y + shift, size, ground }, digits)
    }
  }

  none
}

// Each cell that has a surprise's number, with that number.
pub fn badges_on(board: BoardOnPage) -> List<(Int, Int)> {
  eye = eye_on(board)
  List
    .filled_by(board.side * board.side, cell => cell)
    .filter_map(cell => (cell, try eye.badge_in(cell)))
}

fn Eye.middle(self, cell: Int) -> (F64, F64) {
  (F64(cell % @board.side) + 0.5, F64(cell / @board.side) + 0.5)
}

fn eye_on(board: BoardOnPage) -> Eye {
  Eye { board, corner: board.pixel(0.0), cell_width: board.pixel(1.0) - board.pixel(0.0) }
}

pub fn dots_on(board: BoardOnPage) -> List<Clue> {
  eye = eye_on(board)
  List.filled_by(board.side * board.side, cell => cell).filter_map(cell => eye.dot_in(cell))
}

// Whether one could go right round the cell's number, on nothing but the cell's own color. A digit
// is too tall for even the smallest of these circles to fit inside it.
pub fn has_clear_number(board: BoardOnPage, cell: Int) -> Bool {
  eye = eye_on(board)
  (x, y) = eye.middle(cell)
  paint = eye.paint(cell)
  angles = List.filled_by(120, step => tau * F64(step) / 120.0)
  List.filled_by(45, step => 0.14 + 0.005 * F64(step)).any(radius => {
    angles.all(it => contrast(eye.color(x + radius * it.cos(), y + radius * it.sin()), paint) < 10)
  })
}

fn clues_on(board: BoardOnPage) -> List<Clue> {
  eye = eye_on(board)
  var clues = List<Clue>(), ends = Map<Int, List<Int>>()
  for i in 0..board.side {
    clues.append([Line.row(i), :column(i)].filter_map(line => eye.runs(line)))
  }

  for cell in 0..board.side * board.side {
    clues.append(eye.clues_in(cell))
    for letter in eye.letters_in(cell) { ends.get_or_insert(letter, []).push(cell) }
  }

  // All the cells that have one letter are linked. One that's alone is linked to itself.
  for _, cells in ends {
    for other in cells[min(1, cells.size - 1)..] { clues.push(:link(cells[0], other)) }
  }

  clues
}

// The clues that the board should show and doesn't, and those that it shows and shouldn't.
pub fn misprints(board: BoardOnPage, clues: [Clue]) -> (List<Clue>, List<Clue>) {
  meant =
    clues.map(clue => if clue is :link(a, b) { Clue.link(min(a, b), max(a, b)) } else { clue })
  seen = clues_on(board)
  (meant.filter(clue => not seen.has(clue)), seen.filter(clue => not meant.has(clue)))
}

// What's red on the board, such as "dot (1,1)", with rows and columns from 1. Each number of a
// line's runs is listed, and so is each end of a lettered link.
pub fn red_on(board: BoardOnPage) -> List<Text> {
  var places = List<(Text, F64, F64)>()
  for i in 0..board.side {
    var out = -0.43
    while out > 0.3 - board.inset {
      places.push(("row {i + 1}", out, F64(i) + 0.76))
      places.push(("column {i + 1}", F64(i) + 0.76, out))
      out -= 0.62
    }
  }

  eye = eye_on(board)
  for cell in 0..board.side * board.side {
    ((x, y), name) = (eye.middle(cell), "({cell / board.side + 1},{cell % board.side + 1})")
    places.push(("count {name}", x + 0.205, y))
    places.push(("dot {name}", x - 0.183, y + 0.305))
    for shift in [0.19, -0.19] { places.push(("letter {name}", x + shift, y - 0.335)) }
    places.push(("stitch right of {name}", x + 0.5, y))
    places.push(("stitch below {name}", x, y + 0.5))
  }

  red = TestColor { r: 0xe0, g: 0x1e, b: 0x1e }
  places.filter(((_, x, y)) => contrast(eye.color(x, y), red) == 0).map(place => place.0).sorted()
}
