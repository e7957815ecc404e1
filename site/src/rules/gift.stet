// A puzzle with its words and its head start, and the code that carries them in a link.
//
// The code is base64 of: a version, the grid's side, the shaded cells and their stages as bits, the
// title, the message, the captions, the clues, and a checksum. A clue is written as just its kind
// and its place, since what it says can be read off the drawing.
//
// A plain code has one bit for a stage, and no captions. It's written whenever it will do, since a
// player's marks are saved under their link's code, and older links are all plain. For the same
// reason the head start is in the top half of the version's byte, which stays 0 if there's none.
import codec
import crc
import ./captions { Captions, no_captions }
import ./clue { Clue, Kind }
import ./drawing { Drawing, Stage }
import ./grid { Grid, Side }
import ./head_start { HeadStart }
import ./puzzle { Puzzle, max_clues }

part proofs/gift

// The title is shown from the start, and the message only once the puzzle is solved.
pub data Gift {
  puzzle: Puzzle,
  title: Text,
  message: Text,
  captions: Captions = no_captions,
  head_start: HeadStart = :off,
}

pub fn Gift.heading(self) -> Text {
  if @title.is_blank() { "A puzzle for you" } else { @title }
}

const plain_version: u8 = 1
const full_version: u8 = 2

fn Gift.is_plain(self) -> Bool {
  @puzzle.drawing.stages.all(stage => stage <= 1) and @captions == no_captions
}

// The page's fields hold far less than this.
const max_text_size = 65_535

// A link opens the very gift that it was made from: the same drawing, surprises, clues, order of
// discovery, words and head start. Every puzzle comes from `Puzzle.checked`, so this covers them
// all.
pub proof fn link_opens_the_same_gift(drawing: Drawing, clues: [Clue], gift: Gift) {
  require Puzzle.checked(drawing, clues) == some(gift.puzzle) and has_short_words(gift)
  claim if Gift.from_code(gift.code()) returns received { received == some(gift) }

  codec.base64_round_trip(sealed(body_of(gift)), codec.base64_url_safe)
}

spec fn has_short_words(gift: Gift) -> Bool {
  gift.title.size <= max_text_size
    and gift.message.size <= max_text_size
    and are_short(gift.captions)
}

spec fn sealed(body: [u8]) -> [u8] { body + big_endian_bytes(Int(crc.crc32_of(0, body)), 4) }

pub fn Gift.code(self) -> Text {
  claim if has_short_words(self) {
    result == codec.base64_encoded(sealed(body_of(self)), codec.base64_url_safe)
  }

  var bytes = @body()
  checksum = crc.crc32(0, bytes)
  bytes.put_be32(checksum)
  codec.base64_url(bytes)
}

fn Gift.body(self) -> List<u8> {
  claim if has_short_words(self) { result == body_of(self) }

  (drawing, is_plain) = (@puzzle.drawing, @is_plain())
  version = if is_plain { plain_version } else { full_version }
  var bytes: List<u8> = [u8(16 * Int(@head_start) + version)]
  put_drawing(edit bytes, drawing, is_plain)
  put_text(edit bytes, @title)
  put_text(edit bytes, @message)
  if not is_plain { put_captions(edit bytes, @captions) }
  spec before = bytes
  for i, clue in @puzzle.clues {
    invariant bytes == before + clues_bytes(drawing.grid, @puzzle.clues[..i])

    put_clue(edit bytes, drawing.grid, clue)
  }

  bytes
}

fn put_drawing(edit bytes: List<u8>, drawing: Drawing, is_plain: Bool) {
  claim bytes == old bytes + drawing_bytes(drawing, is_plain)

  bytes.push(u8(drawing.grid.side))
  put_bits(edit bytes, drawing.shaded)
  put_bits(edit bytes, drawing.stages.map(stage => stage % 2 == 1))
  if not is_plain {
    put_bits(edit bytes, drawing.stages.map(stage => stage >= 2))
  }
}

fn put_bits(edit bytes: List<u8>, bits: [Bool]) {
  claim bytes == old bytes + bits_bytes(bits)

  for i in 0..bits.size.ceil_div(8) {
    invariant bytes == old bytes + bits_bytes(bits)[..i]

    var byte = 0
    for place in 0..8 {
      invariant byte == number_from(bits, 8 * i, place)

      if bits.get(8 * i + place) == true { byte += 1 << place }
    }

    bytes.push(u8(byte))
  }
}

fn put_text(edit bytes: List<u8>, text: Str) {
  claim if text.size <= max_text_size { bytes == old bytes + text_bytes(text) }

  kept = text.first_bytes(max_text_size)
  bytes.put_be16(u16(kept.size))
  bytes.extend(kept)
}

fn put_captions(edit bytes: List<u8>, captions: Captions) {
  claim if are_short(captions) { bytes == old bytes + captions_bytes(captions) }

  put_text(edit bytes, captions[0])
  put_text(edit bytes, captions[1])
  put_text(edit bytes, captions[2])
}

fn put_clue(edit bytes: List<u8>, grid: Grid, clue: Clue) {
  claim if clue.fits(grid) { bytes == old bytes + clue_bytes(grid, clue) }

  bytes.push(u8(Int(clue.kind())))
  match clue {
    :count(cell, _) | :dot(cell, _) => bytes.push(u8(cell))
    :runs(:row(row), _) => bytes.push(u8(row))
    :runs(:column(column), _) => bytes.push(u8(grid.side + column))
    :link(first, second) => bytes.extend([u8(first), u8(second)])
  }
}

// This is none for a code that's damaged, or whose clues don't lead to its drawing.
pub fn Gift.from_code(code: Str) -> Gift? {
  claim every gift: Gift {
    if has_short_words(gift)
        and codec.base64_decoded_strict(code, codec.base64_url_safe)
          == some(sealed(body_of(gift))) {
      result == opened(gift)
    }
  }

  bytes = try codec.from_base64_exact(code, codec.base64_url_safe)
  body = try bytes.slice(0, bytes.size - 4)
  prove every gift: Gift {
    if bytes == sealed(body_of(gift)) { body == body_of(gift) }
  }

  if bytes.be32(body.size) != crc.crc32(0, body) { return none }
  Gift.from_body(body)
}

// The gift, once its puzzle has been checked again.
fn opened(gift: Gift) -> Gift? {
  Gift { ..gift, puzzle: try Puzzle.checked(gift.puzzle.drawing, gift.puzzle.clues) }
}

fn Gift.from_body(body: [u8]) -> Gift? {
  claim every gift: Gift {
    if has_short_words(gift) and body == body_of(gift) { result == opened(gift) }
  }

  var reader = Reader { bytes: body }
  first = try reader.byte()
  (head_start, version) = (try HeadStart.all.get(first / 16), first % 16)
  if version != plain_version and version != full_version { return none }
  is_plain = version == plain_version
  drawing = try reader.drawing(is_plain)
  title = try reader.text()
  message = try reader.text()
  captions = if is_plain { no_captions } else { try reader.captions() }
  clues = try reader.clues(drawing)
  Gift { puzzle: try Puzzle.checked(drawing, clues), title, message, captions, head_start }
}

type Reader { bytes: List<u8>, at: Int = 0 }
  claim 0 <= @at <= @bytes.size

fn Reader.next(edit self, count: Size) -> List<u8>? {
  claim (result is none) == (count > (old self).rest().size)
  claim if result is some(taken) { taken.size == count and (old self).rest() == taken + @rest() }

  taken = (try @bytes.slice(@at, @at + count)).list()
  @at += count
  taken
}

fn Reader.byte(edit self) -> Int? {
  spec ahead = (old self).rest()
  claim if ahead.size > 0 { result == some(Int(ahead[0])) and @rest() == ahead[1..] }

  Int((try @next(1))[0])
}

fn Reader.text(edit self) -> Text? {
  spec ahead = (old self).rest()
  claim every text: Text {
    if text.size <= max_text_size and ahead.starts_with(text_bytes(text)) {
      result == some(text) and ahead == text_bytes(text) + @rest()
    }
  }

  size = try (try @next(2)).be16(0)
  (try @next(size)).into_text()
}

fn Reader.captions(edit self) -> Captions? {
  spec ahead = (old self).rest()
  claim every captions: Captions {
    if are_short(captions) and ahead.starts_with(captions_bytes(captions)) {
      result == some(captions) and ahead == captions_bytes(captions) + @rest()
    }
  }

  [try @text(), try @text(), try @text()]
}

fn Reader.bits(edit self, count: Size) -> List<Bool>? {
  spec ahead = (old self).rest()
  claim every bits: List<Bool> {
    if bits.size == count and ahead.starts_with(bits_bytes(bits)) {
      result == some(bits) and ahead == bits_bytes(bits) + @rest()
    }
  }

  packed = try @next(count.ceil_div(8))
  prove every bits: List<Bool> {
    every i in 0..count {
      if bits.size == count and packed == bits_bytes(bits) {
        ((packed[i / 8] >> (i % 8)) & 1 == 1) == bits[i]
      }
    }
  } by {
    bit_reads_back(bits, i)
  }

  List.filled_by(count, i => (packed[i / 8] >> (i % 8)) & 1 == 1)
}

fn Reader.drawing(edit self, is_plain: Bool) -> Drawing? {
  spec ahead = (old self).rest()
  claim every drawing: Drawing {
    if can_be_written(drawing.stages, is_plain)
        and ahead.starts_with(drawing_bytes(drawing, is_plain)) {
      result == some(drawing) and ahead == drawing_bytes(drawing, is_plain) + @rest()
    }
  }

  grid = Grid { side: try Side.of(try @byte()) }
  shaded = try @bits(grid.size())
  Drawing { grid, shaded, stages: try @stages(grid.size(), is_plain) }
}

fn Reader.stages(edit self, count: Size, is_plain: Bool) -> List<Stage>? {
  spec ahead = (old self).rest()
  claim if result is some(stages) { stages.size == count }
  claim every stages: List<Stage> {
    if stages.size == count
        and can_be_written(stages, is_plain)
        and ahead.starts_with(stages_bytes(stages, is_plain)) {
      result == some(stages) and ahead == stages_bytes(stages, is_plain) + @rest()
    }
  }

  ones = try @bits(count)
  twos = if is_plain { List.filled(count, false) } else { try @bits(count) }
  List.filled_by(count, cell => Stage(Int(ones[cell]) + 2 * Int(twos[cell])))
}

fn Reader.cell(edit self, grid: Grid) -> Int? {
  cell = try @byte()
  if grid.has(cell) { cell } else { none }
}

fn Reader.clue(edit self, drawing: Drawing) -> Clue? {
  spec ahead = (old self).rest()
  claim every clue: Clue {
    if is_about(drawing, clue) and ahead.starts_with(clue_bytes(drawing.grid, clue)) {
      result == some(clue) and ahead == clue_bytes(drawing.grid, clue) + @rest()
    }
  }

  grid = drawing.grid
  match try Kind.all.get(try @byte()) {
    :count => clue.count_in(drawing, try @cell(grid))
    :runs => clue.runs_in(drawing, try grid.lines().get(try @byte()))
    :link => Clue.link(try @cell(grid), try @cell(grid))
    :dot => clue.dot_in(drawing, try @cell(grid))
  }
}

// The clues go on to the end.
fn Reader.clues(edit self, drawing: Drawing) -> List<Clue>? {
  spec ahead = (old self).rest()
  claim every sent: List<Clue> {
    if are_sent(drawing, sent, ahead) { result == some(sent) }
  }

  var clues = List<Clue>()
  while @at < @bytes.size {
    invariant every sent: List<Clue> {
      if are_sent(drawing, sent, ahead) {
        clues.is_prefix_of(sent) and @rest() == clues_bytes(drawing.grid, sent[clues.size..])
      }
    }

    prove every sent: List<Clue> {
      if are_sent(drawing, sent, ahead) {
        clues.size < sent.size
          and @rest()
            == clue_bytes(drawing.grid, sent[clues.size])
              + clues_bytes(drawing.grid, sent[clues.size + 1..])
      }
    }

    if clues.size == max_clues { return none }
    clues.push(try @clue(drawing))
  }

  clues
}
