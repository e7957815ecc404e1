// What a solver, or a player, has settled about one cell.

pub type Mark = unknown | shaded | blank

pub fn Mark.of(is_shaded: Bool) -> Mark {
  if is_shaded { :shaded } else { :blank }
}

// Whether a cell with this mark could still have this color.
pub fn Mark.allows(self, is_shaded: Bool) -> Bool { self == :unknown or self == Mark.of(is_shaded) }

// In text, "#" is shaded, "." is blank, and anything else is unknown.
pub fn marks_from(text: Str) -> List<Mark> {
  text.bytes.map(symbol => if symbol is '#' | '.' { Mark.of(symbol == '#') } else { Mark.unknown })
}

pub fn text_of(marks: [Mark]) -> Text { marks.map(mark => Text(symbol_for(mark))).join("") }

table symbol_for(mark: Mark) -> Str {
  :shaded  => "#"
  :blank   => "."
  :unknown => "?"
}

// No mark contradicts the picture.
pub spec fn agree(marks: [Mark], picture: [Bool]) -> Bool {
  marks.size == picture.size and every i in 0..marks.size { marks[i].allows(picture[i]) }
}

pub spec fn shades(picture: [Bool], cell: Int) -> Bool {
  0 <= cell < picture.size and picture[cell]
}

pub spec fn mark_at(marks: [Mark], cell: Int) -> Mark {
  if 0 <= cell < marks.size { marks[cell] } else { :blank }
}

// The picture in which every unknown cell is blank.
pub spec fn shading_of(marks: [Mark]) -> [Bool] {
  claim agree(marks, result)

  marks.map(mark => mark == :shaded)
}
