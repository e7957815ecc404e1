// The bytes of each part of a code. Its writer claims to append them, and its reader claims that if
// they come next, it returns the same value and moves past them.
part of gift

spec fn bit_at(bits: [Bool], i: Int) -> Int {
  if 0 <= i < bits.size and bits[i] { 1 } else { 0 }
}

// The first `count` bits from `start`, with the first as the lowest.
spec fn number_from(bits: [Bool], start: Int, count: Int) -> Int {
  claim 0 <= result <= 255

  end = bits[..(start + count).clamp(0, bits.size)]
  bit_at(end, start)
    + 2 * bit_at(end, start + 1)
    + 4 * bit_at(end, start + 2)
    + 8 * bit_at(end, start + 3)
    + 16 * bit_at(end, start + 4)
    + 32 * bit_at(end, start + 5)
    + 64 * bit_at(end, start + 6)
    + 128 * bit_at(end, start + 7)
}

spec fn bits_bytes(bits: [Bool]) -> [u8] {
  range_list(0, (bits.size + 7) / 8).map(i => u8(number_from(bits, 8 * i, 8)))
}

proof fn bit_reads_back(bits: [Bool], i: Int) {
  require 0 <= i < bits.size
  claim ((bits_bytes(bits)[i / 8] >> (i % 8)) & 1 == 1) == bits[i] by { cases i % 8 }
}

spec fn text_bytes(text: Str) -> [u8] { big_endian_bytes(text.size, 2) + text.bytes }

spec fn are_short(captions: Captions) -> Bool {
  every caption in captions { caption.size <= max_text_size }
}

spec fn captions_bytes(captions: Captions) -> [u8] {
  text_bytes(captions[0]) + text_bytes(captions[1]) + text_bytes(captions[2])
}

spec fn can_be_written(stages: [Stage], is_plain: Bool) -> Bool {
  not is_plain or every stage in stages { stage <= 1 }
}

spec fn stages_bytes(stages: [Stage], is_plain: Bool) -> [u8] {
  ones = bits_bytes(stages.map(stage => stage % 2 == 1))
  if is_plain { ones } else { ones + bits_bytes(stages.map(stage => stage >= 2)) }
}

spec fn drawing_bytes(drawing: Drawing, is_plain: Bool) -> [u8] {
  [u8(drawing.grid.side)] + bits_bytes(drawing.shaded) + stages_bytes(drawing.stages, is_plain)
}

spec fn clue_bytes(grid: Grid, clue: Clue) -> [u8] {
  claim result.size >= 2

  match clue {
    :count(cell, _) => [0, byte_of(cell)]
    :runs(:row(row), _) => [1, byte_of(row)]
    :runs(:column(column), _) => [1, byte_of(grid.side + column)]
    :link(first, second) => [2, byte_of(first), byte_of(second)]
    :dot(cell, _) => [3, byte_of(cell)]
  }
}

spec fn byte_of(number: Int) -> u8 {
  if 0 <= number <= 255 { u8(number) } else { 0 }
}

spec fn clues_bytes(grid: Grid, clues: [Clue]) -> [u8] {
  clues.flat_map(clue => clue_bytes(grid, clue))
}

spec fn body_of(gift: Gift) -> [u8] {
  version = if gift.is_plain() { plain_version } else { full_version }
  [u8(16 * Int(gift.head_start) + version)]
    + drawing_bytes(gift.puzzle.drawing, gift.is_plain())
    + text_bytes(gift.title)
    + text_bytes(gift.message)
    + (if gift.is_plain() { [] } else { captions_bytes(gift.captions) })
    + clues_bytes(gift.puzzle.drawing.grid, gift.puzzle.clues)
}

spec fn Reader.rest(self) -> [u8] { @bytes[@at..] }

spec fn is_about(drawing: Drawing, clue: Clue) -> Bool {
  clue.fits(drawing.grid) and clue.describes(drawing.grid, drawing.shaded)
}

spec fn are_sent(drawing: Drawing, clues: [Clue], bytes: [u8]) -> Bool {
  clues.size <= max_clues
    and (every clue in clues { is_about(drawing, clue) })
    and bytes == clues_bytes(drawing.grid, clues)
}
