// A sum that isn't tight decides nothing. From any picture that fits it, one can get another by
// flipping any unknown cell, together with a partner that makes up for it.
part of balance

pub spec fn flipped(picture: [Bool], cell: Int) -> [Bool] {
  if 0 <= cell < picture.size { picture.with_item_at(cell, not picture[cell]) } else { picture }
}

pub proof fn flip_is_counted(cells: [Int], picture: [Bool], cell: Int) {
  require are_distinct(cells, picture.size) and 0 <= cell < picture.size
  claim cells.count(it => shades(flipped(picture, cell), it))
    == cells.count(it => shades(picture, it))
      + if not cells.has(cell) { 0 } else if picture[cell] { -1 } else { 1 }
}

pub spec fn Balance.can_differ(self, marks: [Mark], picture: [Bool], cell: Int) -> Bool {
  any other: List<Bool> {
    agree(marks, other) and @holds(other) and shades(other, cell) != shades(picture, cell)
  }
}

pub spec fn has_unknown(cells: [Int], marks: [Mark], picture: [Bool], color: Bool) -> Bool {
  any cell in cells {
    mark_at(marks, cell) == :unknown and shades(picture, cell) == color
  }
}

// A count is as low as the marks allow just when no unknown cell is shaded, and likewise as high.
pub proof fn count_between(cells: [Int], marks: [Mark], picture: [Bool]) {
  require agree(marks, picture)

  spec count = cells.count(it => shades(picture, it))
  claim fewest_shaded(cells, marks) <= count <= most_shaded(cells, marks)
  claim has_unknown(cells, marks, picture, true) == (count != fewest_shaded(cells, marks))
  claim has_unknown(cells, marks, picture, false) == (count != most_shaded(cells, marks))
}

// At its least a sum has no unknown cell that adds to it, and at its most none that fails to.
proof fn Balance.at_its_limits(self, marks: [Mark], picture: [Bool]) {
  require agree(marks, picture) and @holds(picture)

  spec lowest = fewest_shaded(@plus, marks) - most_shaded(@minus, marks)
  spec highest = most_shaded(@plus, marks) - fewest_shaded(@minus, marks)
  claim lowest <= @total <= highest
  claim @total > lowest
    or not (has_unknown(@plus, marks, picture, true) or has_unknown(@minus, marks, picture, false))
  claim @total < highest
    or not (has_unknown(@plus, marks, picture, false) or has_unknown(@minus, marks, picture, true))

  count_between(@minus, marks, picture)
}

pub proof fn Balance.has_a_partner(self, marks: [Mark], picture: [Bool], color: Bool) {
  require @is_tidy(marks.size)
    and agree(marks, picture)
    and @holds(picture)
    and not @is_tight(marks)
  claim has_unknown(@plus, marks, picture, color) or has_unknown(@minus, marks, picture, not color)
}

proof fn Balance.flipping_two(self, marks: [Mark], picture: [Bool], cell: Int, partner: Int) {
  require @is_tidy(marks.size) and agree(marks, picture) and @holds(picture)
  require @has(cell) and @has(partner)
  require mark_at(marks, cell) == :unknown and mark_at(marks, partner) == :unknown
  require (@plus.has(cell) == @plus.has(partner))
    == (shades(picture, cell) != shades(picture, partner))
  claim @can_differ(marks, picture, cell)

  // The other picture has both cells flipped, and the two changes cancel out.
  spec once = flipped(picture, cell)
  spec twice = flipped(once, partner)
  flip_is_counted(@plus, picture, cell)
  flip_is_counted(@minus, picture, cell)
  flip_is_counted(@plus, once, partner)
  flip_is_counted(@minus, once, partner)
  prove agree(marks, twice) and @holds(twice) and shades(twice, cell) != shades(picture, cell)
}

pub proof fn Balance.leaves_the_rest_open(self, marks: [Mark], picture: [Bool], cell: Int) {
  require @is_tidy(marks.size) and agree(marks, picture) and @holds(picture)
  require 0 <= cell < marks.size and marks[cell] == :unknown and not @decides(marks, cell)
  claim @can_differ(marks, picture, cell)

  if @has(cell) {
    spec color = @plus.has(cell) != picture[cell]
    @has_a_partner(marks, picture, color)

    // The partner is on one side of the sum or the other.
    prove every partner in @plus {
      if mark_at(marks, partner) == :unknown and shades(picture, partner) == color {
        @can_differ(marks, picture, cell)
      }
    } by {
      @flipping_two(marks, picture, cell, partner)
    }

    prove every partner in @minus {
      if mark_at(marks, partner) == :unknown and shades(picture, partner) != color {
        @can_differ(marks, picture, cell)
      }
    } by {
      @flipping_two(marks, picture, cell, partner)
    }
  } else {
    // A cell that isn't in the sum can be flipped alone.
    spec other = flipped(picture, cell)
    flip_is_counted(@plus, picture, cell)
    flip_is_counted(@minus, picture, cell)
    prove agree(marks, other) and @holds(other) and shades(other, cell) != shades(picture, cell)
  }
}

spec fn Balance.shortfall(self, picture: [Bool]) -> Int {
  @total - @plus.count(cell => shades(picture, cell)) + @minus.count(cell => shades(picture, cell))
}

// Any total between a sum's limits can be met. Until it is, there's an unknown cell whose flip
// brings the sum one nearer.
proof fn Balance.flip_until_met(self, marks: [Mark], picture: [Bool]) {
  require @is_tidy(marks.size) and agree(marks, picture)
  require fewest_shaded(@plus, marks) - most_shaded(@minus, marks) <= @total
  require @total <= most_shaded(@plus, marks) - fewest_shaded(@minus, marks)
  decreases @shortfall(picture).abs()
  claim @can_be_met(marks)

  if not @holds(picture) {
    // That cell may be on either side of the sum, so each step is taken for both.
    spec is_over = @shortfall(picture) < 0
    count_between(@plus, marks, picture)
    count_between(@minus, marks, picture)
    prove every cell: Int {
      if @has(cell)
          and mark_at(marks, cell) == :unknown
          and shades(picture, cell) == (@plus.has(cell) == is_over) {
        @can_be_met(marks)
      }
    } by {
      flip_is_counted(@plus, picture, cell)
      flip_is_counted(@minus, picture, cell)
      @flip_until_met(marks, flipped(picture, cell))
    }
  }
}
