// The words that go with each surprise.
import ./drawing { Drawing }

// Surprise 1's caption comes first. One that's empty isn't shown.
pub type Captions = [Text; 3]

pub const no_captions: Captions = ["", "", ""]

// An empty surprise's caption stays with the maker.
pub fn to_send(drawing: Drawing, written: Captions) -> Captions {
  claim every at in 0..3 {
    result[at] == if drawing.stages.has(at + 1) { written[at].trim() } else { "" }
  }

  var sent = no_captions
  for at in 0..3 {
    if drawing.stages.has(at + 1) { sent[at] = written[at].trim() }
  }

  sent
}

// Those for the finished picture, in order.
pub fn in_order(drawing: Drawing, captions: Captions) -> List<Text> {
  drawing.surprises()
    .map(surprise => captions[surprise - 1])
    .filter(caption => not caption.is_empty())
}
