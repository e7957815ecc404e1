import ./composer
import ./helpers { drawn, every_kind, every_kind_code, jumbled_drawing, random_drawing, wordless }
import ./recipe { Recipe }

type SmallSide = Int where 1 <= it <= 5

fn tiny() -> Gift {
  clues: List<Clue> = [:dot(0, true), :link(0, 3), :count(1, 2), :runs(:column(1), [1])]
  puzzle = Puzzle.checked(drawn("#. o@"), clues) else panic("it can be solved")
  Gift { puzzle, title: "Hi", message: "é" }
}

// Gives changed bytes a good checksum, as someone who made up a link would.
fn forged(body: [u8]) -> Text {
  var bytes = body.list()
  bytes.put_be32(crc.crc32(0, body))
  codec.base64_url(bytes)
}

const tiny_body: List<u8> = [
  1, 2, 0b1001, 0b1100, 0, 2, 'H', 'i', 0, 2, 0xc3, 0xa9, 3, 0, 2, 0, 3, 0, 1, 1, 3,
]

test "the format stays as it is, so that links which were sent still open" {
  expect tiny().code() == forged(tiny_body)
}

fn tiny_in_order() -> Gift {
  puzzle = Puzzle.checked(drawn("#o bC"), tiny().puzzle.clues) else panic("it can be solved")
  Gift { ..tiny(), puzzle, captions: ["A", "", "C"] }
}

const full_body: List<u8> = [
  2, 2, 0b1001, 0b1010, 0b1100, 0, 2, 'H', 'i', 0, 2, 0xc3, 0xa9, 0, 1, 'A', 0, 0, 0, 1, 'C', 3, 0,
  2, 0, 3, 0, 1, 1, 3,
]

test "the format with several surprises and their captions stays as it is" {
  expect tiny_in_order().code() == forged(full_body)
  expect Gift.from_code(forged(full_body)) == tiny_in_order()
}

test "a head start changes only the first byte, in either format" {
  (gift, body) = each((tiny(), tiny_body), (tiny_in_order(), full_body))
  (head_start, added) = each((HeadStart.half, u8(0x10)), (HeadStart.three_quarters, u8(0x20)))
  code = forged([body[0] + added] + body[1..])
  expect Gift { ..gift, head_start }.code() == code
  expect Gift.from_code(code) == Gift { ..gift, head_start }
}

test "a code with an unknown head start or version is refused" {
  expect Gift.from_code(forged([u8(each(0x31, 0xf1, 0x10, 0x13))] + tiny_body[1..])) is none
}

test "an old link opens with its circle as surprise 1 and no caption, and keeps its code" {
  gift = every_kind()
  expect gift.puzzle.drawing == drawn("##. ... .#@") and gift.captions == ["", "", ""]
  expect gift.head_start == :off and gift.code() == every_kind_code
}

test "each cell's surprise and each caption come back" (side: Side, seed: Int, captions: Captions) {
  drawing = each(jumbled_drawing(side, seed), random_drawing(side, seed))
  dots = drawing.grid.cells().map(cell => clue.dot_in(drawing, cell))
  puzzle = Puzzle.checked(drawing, dots) else panic("every cell is given")
  gift = Gift { ..wordless(puzzle), captions: each(captions, no_captions) }
  expect Gift.from_code(gift.code()) == gift
}

test "a gift comes back from its code unchanged" (
  side: SmallSide,
  recipe: Recipe,
  title: Text,
  message: Text,
  head_start: HeadStart,
) {
  gift = Gift {
    puzzle: composer.compose(random_drawing(side, recipe.seed), recipe),
    title,
    message,
    head_start,
  }

  expect Gift.from_code(gift.code()) == gift
}

test "a gift of the largest size, with the most clues, comes back from its code unchanged" {
  recipe = Recipe { level: :gentle, has_counts: each(true, false), has_runs: false }
  gift = Gift { puzzle: composer.compose(random_drawing(15, 3), recipe), title: "", message: "🎂" }
  expect Gift.from_code(gift.code()) == gift
}

test "a code that's cut short, or has a letter changed, is refused" {
  code = each(tiny(), tiny_in_order()).code()
  at = each(0..code.size)
  expect Gift.from_code(code[..at]) is none
  expect Gift.from_code(code[..at] + (if code[at] == 'A' { "B" } else { "A" }) + code[at + 1..])
    is none
}

test "a made-up code is refused, or else is a real puzzle" (at: u8, byte: u8) {
  var body = each(tiny_body, full_body)
  body[Int(at) % body.size] = byte
  expect Gift.from_code(forged(body))?.puzzle.trace.is_complete() != false
}

test "a code with too few clues, or far too many, is refused" {
  expect Gift.from_code(forged(tiny_body[..14])) is none
  expect Gift.from_code(forged(tiny_body + [u8(0), 1].repeat(max_clues))) is none
}

test "a puzzle with as many clues as any can have still opens, and so do the longest words" {
  drawing = random_drawing(15, 3)
  cells = drawing.grid.cells()
  clues =
    cells.map(cell => clue.dot_in(drawing, cell)) + cells.map(cell => clue.count_in(drawing, cell))
  puzzle = Puzzle.checked(drawing, clues) else panic("every cell is given")
  gift = Gift { puzzle, title: "t".repeat(65_535), message: "é".repeat(32_767) }
  expect Gift.from_code(gift.code()) == gift
  expect Puzzle.checked(drawing, clues + [clues[0]]) is none
}
