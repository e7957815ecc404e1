// A puzzle with its words, and the code that carries them in a link.
//
// The code is base64 of: a version, the grid's side, the shaded and the circled cells as bits, the
// title, the message, the clues, and a checksum. A clue is written as just its kind and its place,
// since what it says can be read off the drawing.
import codec
import crc
import ./clue { Clue, Kind }
import ./drawing { Drawing }
import ./grid { Grid, Side }
import ./puzzle { Puzzle }

// The title is shown from the start, and the message only once the puzzle is solved.
pub data Gift { puzzle: Puzzle, title: Text, message: Text }

pub fn Gift.heading(self) -> Text {
  if @title.is_blank() { "A puzzle for you" } else { @title }
}

const version: u8 = 1

// The composer adds at most one clue for each cell, and half as many spares. This bounds the work
// that a made-up link can ask for.
const max_clues = 2 * grid.max_side * grid.max_side

pub fn Gift.code(self) -> Text {
  drawing = @puzzle.drawing
  var bytes: List<u8> = [version, u8(drawing.grid.side)]
  put_bits(edit bytes, drawing.shaded)
  put_bits(edit bytes, drawing.circled)
  put_text(edit bytes, @title)
  put_text(edit bytes, @message)
  for clue in @puzzle.clues { put_clue(edit bytes, drawing.grid, clue) }
  checksum = crc.crc32(0, bytes)
  bytes.put_be32(checksum)
  codec.base64_url(bytes)
}

fn put_bits(edit bytes: List<u8>, bits: [Bool]) {
  for i, bit in bits {
    if i % 8 == 0 { bytes.push(0) }
    bytes[bytes.size - 1] |= u8(Int(bit) << (i % 8))
  }
}

fn put_text(edit bytes: List<u8>, text: Str) {
  kept = text.first_bytes(Int(u16.max_value()))
  bytes.put_be16(u16(kept.size))
  bytes.extend(kept)
}

fn put_clue(edit bytes: List<u8>, grid: Grid, clue: Clue) {
  bytes.push(u8(Int(clue.kind())))
  match clue {
    :count(cell, _) | :given(cell, _) => bytes.push(u8(cell))
    :runs(line, _) => bytes.push(u8(grid.lines().find(line) else panic("a puzzle's clues fit it")))
    :link(first, second) => bytes.extend([u8(first), u8(second)])
  }
}

// This is none for a code that's damaged, or whose clues don't lead to its drawing.
pub fn Gift.from_code(code: Str) -> Gift? {
  bytes = try codec.from_base64_exact(code, codec.base64_url_safe)
  body = try bytes.slice(0, bytes.size - 4)
  if bytes.be32(body.size) != crc.crc32(0, body) { return none }

  var reader = Reader { bytes: body }
  if reader.byte() != Int(version) { return none }
  drawing = try reader.drawing()
  title = try reader.text()
  message = try reader.text()
  var clues = List<Clue>()
  while reader.at < body.size {
    if clues.size == max_clues { return none }
    clues.push(try reader.clue(drawing))
  }

  Gift { puzzle: try Puzzle.checked(drawing, clues), title, message }
}

type Reader { bytes: List<u8>, at: Int = 0 }

fn Reader.next(edit self, count: Int) -> List<u8>? {
  @at += count
  (try @bytes.slice(@at - count, @at)).list()
}

fn Reader.byte(edit self) -> Int? { Int((try @next(1))[0]) }

fn Reader.text(edit self) -> Text? {
  size = try (try @next(2)).be16(0)
  (try @next(size)).into_text()
}

fn Reader.bits(edit self, count: Int) -> List<Bool>? {
  packed = try @next(count.ceil_div(8))
  List.filled_by(count, i => (packed[i / 8] >> (i % 8)) & 1 == 1)
}

fn Reader.drawing(edit self) -> Drawing? {
  grid = Grid { side: try Side.of(try @byte()) }
  shaded = try @bits(grid.size())
  Drawing { grid, shaded, circled: try @bits(grid.size()) }
}

fn Reader.cell(edit self, grid: Grid) -> Int? {
  cell = try @byte()
  if grid.has(cell) { cell } else { none }
}

fn Reader.clue(edit self, drawing: Drawing) -> Clue? {
  grid = drawing.grid
  match try Kind.all.get(try @byte()) {
    :count => clue.count_in(drawing, try @cell(grid))
    :runs => clue.runs_in(drawing, try grid.lines().get(try @byte()))
    :link => Clue.link(try @cell(grid), try @cell(grid))
    :given => clue.given_in(drawing, try @cell(grid))
  }
}
