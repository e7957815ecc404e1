// How much of the surprise a solve gives away early.
import ./trace { Trace }

// A circled cell is exposed if it's found while any cell outside the circle is still unknown. Cells
// that are found in the same round could come in either order, so a tie counts as exposed.
spec fn is_exposed(circled: [Bool], trace: Trace, cell: Int) -> Bool {
  circled[cell] and trace.found_in[cell] is some(round) and any other in 0..circled.size {
    not circled[other] and not trace.is_known_after(round - 1, other)
  }
}

pub fn exposed_cells(circled: [Bool], trace: Trace) -> List<Int> {
  require circled.size == trace.marks.size
  claim result == range_list(0, circled.size).filter(cell => is_exposed(circled, trace, cell))

  finished = round_that_finishes_rest(circled, trace) else trace.round_count
  prove every cell in 0..circled.size {
    is_exposed(circled, trace, cell) == (circled[cell] and trace.is_known_after(finished, cell))
  }

  var exposed = List<Int>()
  for cell in 0..circled.size {
    invariant exposed == range_list(0, cell).filter(done => is_exposed(circled, trace, done))

    if circled[cell] and trace.is_known_after(finished, cell) { exposed.push(cell) }
  }

  exposed
}

// The round by which all that's outside the circle is known, or none if the solver never gets
// there.
pub fn round_that_finishes_rest(circled: [Bool], trace: Trace) -> Int? {
  require circled.size == trace.marks.size
  claim every round in 0..=trace.round_count {
    (result is some(last) and last <= round)
      == every cell in 0..circled.size { circled[cell] or trace.is_known_after(round, cell) }
  }

  var latest = 0
  for cell in 0..circled.size {
    if not circled[cell] { latest = max(latest, try trace.found_in[cell]) }
  }

  latest
}

// The harm: the maker is told that nothing is exposed, and yet some frame of the time-lapse shows a
// circled cell while there's still a gap in the rest.
pub proof fn no_unreported_glimpse(circled: [Bool], trace: Trace, round: Int, cell: Int, gap: Int) {
  require circled.size == trace.marks.size and 0 <= cell < circled.size and 0 <= gap < circled.size
  require circled[cell] and trace.marks_after(round)[cell] != :unknown
  require not circled[gap] and trace.marks_after(round)[gap] == :unknown
  claim exposed_cells(circled, trace).has(cell)
}
