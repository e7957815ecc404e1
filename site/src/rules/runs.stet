// Run lengths, as in a nonogram, and what they force in a line that's partly known.
import ./mark { Mark, agree }

part proofs/runs

// The length of each unbroken run of shaded cells, in order.
pub fn lengths_of(line: [Bool]) -> List<Int> {
  claim result == runs_in(line)

  var lengths = List<Int>(), at = 0
  while at < line.size {
    invariant 0 <= at <= line.size and lengths + runs_in(line[at..]) == runs_in(line)

    length = line[at..].find(false) else (line.size - at)
    if length > 0 { lengths.push(length) }
    at += max(length, 1)
  }

  lengths
}

// What a run clue means.
pub spec fn runs_in(line: [Bool]) -> [Int] {
  decreases line.size

  if line.is_empty() { return [] }
  if not line[0] { return runs_in(line[1..]) }
  length = line.find(false) else line.size
  [length] + runs_in(line[length..])
}

pub spec fn is_finish(line: [Bool], lengths: [Int], marks: [Mark]) -> Bool {
  agree(marks, line) and runs_in(line) == lengths
}

pub spec fn can_be_finished(lengths: [Int], marks: [Mark]) -> Bool {
  any line: List<Bool> { is_finish(line, lengths, marks) }
}

// The line can be finished with this cell in either color.
pub spec fn is_open(lengths: [Int], marks: [Mark], at: Int) -> Bool {
  0 <= at < marks.size
    and can_be_finished(lengths, marks.with_item_at(at, Mark.blank))
    and can_be_finished(lengths, marks.with_item_at(at, Mark.shaded))
}

// Whether the runs can be laid along the line without contradicting a mark.
pub fn can_fit(lengths: [Int], marks: [Mark]) -> Bool {
  claim every line: List<Bool> {
    if agree(marks, line) and runs_in(line) == lengths { result }
  }

  claim if result { can_be_finished(lengths, marks) }

  proof ways_to_fit(lengths, marks)

  length = lengths.first() else return not marks.has(:shaded)
  if not 1 <= length <= marks.size { return false }
  if can_begin_with(length, marks) and can_fit(lengths[1..], marks[min(length + 1, marks.size)..]) {
    return true
  }

  marks[0] != :shaded and can_fit(lengths, marks[1..])
}

fn can_begin_with(length: Int, marks: [Mark]) -> Bool {
  not marks[..length].has(:blank) and (length == marks.size or marks[length] != :shaded)
}

// The color that an unknown cell has to be, if the runs don't fit with the other one.
pub fn forced_color(lengths: [Int], marks: [Mark], at: Int) -> Bool? {
  claim every line: List<Bool> {
    if result is some(color) and agree(marks, line) and runs_in(line) == lengths {
      line[at] == color
    }
  }

  claim (result is none) == is_open(lengths, marks, at)

  var trial = marks.list()
  trial[at] = :blank
  if not can_fit(lengths, trial) { return true }
  trial[at] = :shaded
  if not can_fit(lengths, trial) { return false }
  none
}
