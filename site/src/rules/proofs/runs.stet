// Each way in which `can_fit` says yes has a line to show for it.
part of runs

proof fn ways_to_fit(lengths: [Int], marks: [Mark]) {
  claim if lengths.is_empty() and not marks.has(:shaded) { can_be_finished(lengths, marks) } by {
    fits_with_no_runs(marks)
  }

  claim every rest: List<Bool> {
    if marks.size > 0 and marks[0] != :shaded and is_finish(rest, lengths, marks[1..]) {
      can_be_finished(lengths, marks)
    }
  } by {
    fits_after_gap(lengths, marks, rest)
  }

  claim every rest: List<Bool> {
    if lengths.first() is some(length)
        and 1 <= length <= marks.size
        and can_begin_with(length, marks)
        and is_finish(rest, lengths[1..], marks[min(length + 1, marks.size)..]) {
      can_be_finished(lengths, marks)
    }
  } by {
    fits_after_run(lengths, marks, rest)
  }
}

proof fn fits_with_no_runs(marks: [Mark]) {
  require not marks.has(:shaded)
  claim can_be_finished([], marks)

  spec line = marks.map(_ => false)
  has_no_runs(line)

  // The all-blank line shows it.
  prove is_finish(line, [], marks)
}

proof fn has_no_runs(line: [Bool]) {
  require every is_shaded in line { not is_shaded }
  claim runs_in(line) == []

  if not line.is_empty() { has_no_runs(line[1..]) }
}

proof fn fits_after_gap(lengths: [Int], marks: [Mark], rest: [Bool]) {
  require marks.size > 0 and marks[0] != :shaded and is_finish(rest, lengths, marks[1..])
  claim can_be_finished(lengths, marks)

  spec line = [false] + rest
  prove line[1..] == rest
  prove is_finish(line, lengths, marks)
}

proof fn fits_after_run(lengths: [Int], marks: [Mark], rest: [Bool]) {
  require lengths.size > 0 and 1 <= lengths[0] <= marks.size and can_begin_with(lengths[0], marks)
  require is_finish(rest, lengths[1..], marks[min(lengths[0] + 1, marks.size)..])
  claim can_be_finished(lengths, marks)

  spec length = lengths[0]
  spec run = marks[..length].map(_ => true)
  if length == marks.size {
    prove run.find(false) is none
    prove runs_in(run) == [length]
    prove is_finish(run, lengths, marks)
  } else {
    spec line = run + [false] + rest
    prove line.find(false) == length
    prove line[length..][1..] == rest
    prove runs_in(line[length..]) == runs_in(rest)
    prove runs_in(line) == lengths
    prove agree(marks, line)
    prove is_finish(line, lengths, marks)
  }
}
