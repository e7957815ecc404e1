// The words that go with each surprise, and when they may be shown.
import ./drawing { Drawing, Surprise }
import ./mark { Mark }

// Surprise 1's caption comes first. One that's empty isn't shown.
pub type Captions = [Text; 3]

pub const no_captions: Captions = ["", "", ""]

// An empty surprise's caption stays with the maker.
pub fn to_send(drawing: Drawing, written: Captions) -> Captions {
  claim every at in 0..3 {
    result[at] == if drawing.stages.has(at + 1) { written[at].trim() } else { "" }
  }

  var sent = no_captions
  for at in 0..3 {
    if drawing.stages.has(at + 1) { sent[at] = written[at].trim() }
  }

  sent
}

// Those for the finished picture, in order.
pub fn in_order(drawing: Drawing, captions: Captions) -> List<Text> {
  drawing.surprises()
    .map(surprise => captions[surprise - 1])
    .filter(caption => not caption.is_empty())
}

// Those that a player who hasn't yet solved the puzzle may see, in order.
pub fn earned(drawing: Drawing, captions: Captions, marks: [Mark]) -> List<Text> {
  require marks.size == drawing.shaded.size
  claim result
    == [1, 2, 3]
      .filter(number => captions[number - 1] != "" and is_earned(drawing, marks, number))
      .map(number => captions[number - 1])

  // The harm: a punchline is told while a cell that leads up to it is unmarked, or wrong.
  claim every caption in result {
    any at in 0..3 {
      captions[at] == caption and every cell in 0..marks.size {
        drawing.stages[cell] > at + 1
          or marks[cell] != :unknown and marks[cell].allows(drawing.shaded[cell])
      }
    }
  }

  var shown = List<Text>()
  for surprise in drawing.surprises() {
    caption = captions[surprise - 1]
    if not caption.is_empty() and is_right_through(drawing, marks, surprise) { shown.push(caption) }
  }

  shown
}

// The surprise isn't empty, and its cells and all that come before them are rightly marked.
spec fn is_earned(drawing: Drawing, marks: [Mark], number: Int) -> Bool {
  (any stage in drawing.stages { stage == number }) and every cell, stage in drawing.stages {
    if stage <= number {
      marks.get(cell) == some(if drawing.shaded[cell] { Mark.shaded } else { Mark.blank })
    }
  }
}

fn is_right_through(drawing: Drawing, marks: [Mark], surprise: Surprise) -> Bool {
  drawing.grid.cells().all(cell => {
    drawing.stages[cell] > surprise or marks[cell] == Mark.of(drawing.shaded[cell])
  })
}
