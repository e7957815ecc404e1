// The clues that a puzzle can show, and what each one means.
import ./drawing { Drawing }
import ./grid { Grid, Line }
import ./mark { shades }
import ./runs

// A dot simply shows its cell's color. It's for drawings that offer no other way in, and dots.stet
// keeps them to a minimum.
pub type Clue =
  | count(center: Int, total: Int)
  | runs(line: Line, lengths: List<Int>)
  | link(first: Int, second: Int)
  | dot(cell: Int, is_shaded: Bool)

pub type Kind = count | runs | link | dot

pub fn Clue.kind(self) -> Kind {
  match self {
    :count(_, _) => :count
    :runs(_, _) => :runs
    :link(_, _) => :link
    :dot(_, _) => :dot
  }
}

pub fn count_in(drawing: Drawing, center: Int) -> Clue {
  :count(center, drawing.grid.neighborhood(center).count(cell => drawing.shaded[cell]))
}

pub fn runs_in(drawing: Drawing, line: Line) -> Clue {
  :runs(line, runs.lengths_of(drawing.grid.cells_of(line).map(cell => drawing.shaded[cell])))
}

pub fn dot_in(drawing: Drawing, cell: Int) -> Clue { :dot(cell, drawing.shaded[cell]) }

// The cells that a clue says something about.
pub fn Clue.cells(self, grid: Grid) -> List<Int> {
  match self {
    :count(center, _) => grid.neighborhood(center)
    :runs(line, _) => grid.cells_of(line)
    :link(first, second) => [first, second]
    :dot(cell, _) => [cell]
  }
}

// A link between neighbors is drawn as a stitch, and any other as two matching letters.
pub fn Clue.is_lettered(self, grid: Grid) -> Bool {
  self is :link(first, second) and not grid.share_an_edge(first, second)
}

pub const max_lettered_links = 12
pub const letters_per_cell = 2

// Lettered links are named A, B and so on, in the order of the puzzle's clues.
pub fn letter_of(grid: Grid, clues: [Clue], index: Int) -> Char {
  Char('A' + u8(clues[..index].count(clue => clue.is_lettered(grid))))
}

pub fn Clue.puts_a_letter_in(self, grid: Grid, cell: Int) -> Bool {
  @is_lettered(grid) and self is :link(first, second) and (first == cell or second == cell)
}

// There's a letter for each link that needs one, and none has to be drawn on top of another.
pub fn letters_fit(grid: Grid, clues: [Clue]) -> Bool {
  lettered = clues.filter(clue => clue.is_lettered(grid))
  lettered.size <= max_lettered_links
    and grid.cells()
      .all(cell => lettered.count(it => it.puts_a_letter_in(grid, cell)) <= letters_per_cell)
}

pub fn Clue.fits(self, grid: Grid) -> Bool {
  match self {
    :count(cell, _) | :dot(cell, _) => grid.has(cell)
    :runs(line, _) => grid.lines().has(line)
    :link(first, second) => grid.has(first) and grid.has(second) and first != second
  }
}

// What a clue means. The page explains the clues to a player in just these terms.
pub spec fn Clue.describes(self, grid: Grid, picture: [Bool]) -> Bool {
  match self {
    :count(center, total) => grid.block(center).count(cell => shades(picture, cell)) == total
    :runs(line, lengths) =>
      runs.runs_in(grid.along(line).map(cell => shades(picture, cell))) == lengths
    :link(first, second) => shades(picture, first) == shades(picture, second)
    :dot(cell, is_shaded) => shades(picture, cell) == is_shaded
  }
}

pub fn Clue.is_true_of(self, drawing: Drawing) -> Bool {
  claim result == @describes(drawing.grid, drawing.shaded)

  match self {
    :count(center, _) => self == count_in(drawing, center)
    :runs(line, _) => self == runs_in(drawing, line)
    :link(first, second) => drawing.shaded[first] == drawing.shaded[second]
    :dot(cell, _) => self == dot_in(drawing, cell)
  }
}
