// How much of the surprises a solve gives away early.
import ./drawing { Drawing, Stage, Surprise }
import ./trace { Trace }

// A circled cell is exposed if it's found while any cell of a lower stage is unknown. Cells that
// are found in the same round could come in either order, so a tie counts as exposed.
spec fn is_exposed(stages: [Stage], trace: Trace, cell: Int) -> Bool {
  stages[cell] > 0 and trace.found_in[cell] is some(round) and any other in 0..stages.size {
    stages[other] < stages[cell] and not trace.is_known_after(round - 1, other)
  }
}

pub fn exposed_cells(stages: [Stage], trace: Trace) -> List<Int> {
  require stages.size == trace.marks.size
  claim result == range_list(0, stages.size).filter(cell => is_exposed(stages, trace, cell))

  finished = [
    0,
    round_that_leads_to(1, stages, trace) else trace.round_count,
    round_that_leads_to(2, stages, trace) else trace.round_count,
    round_that_leads_to(3, stages, trace) else trace.round_count,
  ]

  prove every cell in 0..stages.size {
    is_exposed(stages, trace, cell) == trace.is_known_after(finished[stages[cell]], cell)
  }

  var exposed = List<Int>()
  for cell in 0..stages.size {
    invariant exposed == range_list(0, cell).filter(done => is_exposed(stages, trace, done))

    if trace.is_known_after(finished[stages[cell]], cell) { exposed.push(cell) }
  }

  exposed
}

// Of a surprise's cells, so many are exposed.
pub data Share { surprise: Surprise, exposed: Int, cells: Int }

// One for each surprise that isn't empty, in order.
pub fn by_surprise(drawing: Drawing, trace: Trace) -> List<Share> {
  require drawing.stages.size == trace.marks.size

  spec stages = drawing.stages
  claim result.map(share => share.surprise) == drawing.surprises()
  claim every share in result {
    share.cells == stages.count(stage => stage == share.surprise)
      and share.exposed == range_list(0, stages.size).count(cell => {
        is_exposed(stages, trace, cell) and stages[cell] == share.surprise
      })
  }

  exposed = exposed_cells(drawing.stages, trace)
  drawing.surprises().map(surprise => Share {
    surprise,
    exposed: exposed.count(cell => drawing.stages[cell] == surprise),
    cells: drawing.stages.count(stage => stage == surprise),
  })
}

// The round by which all that should come before the surprise is known, or none if the solver never
// gets there.
pub fn round_that_leads_to(surprise: Surprise, stages: [Stage], trace: Trace) -> Int? {
  require stages.size == trace.marks.size
  claim every round in 0..=trace.round_count {
    (result is some(last) and last <= round) == every cell in 0..stages.size {
      stages[cell] >= surprise or trace.is_known_after(round, cell)
    }
  }

  var latest = 0
  for cell in 0..stages.size {
    if stages[cell] < surprise { latest = max(latest, try trace.found_in[cell]) }
  }

  latest
}

// The harm: the maker is told that nothing is exposed, and yet some frame of the time-lapse shows a
// surprise's cell while there's still a gap in what should come before it.
pub proof fn no_unreported_glimpse(stages: [Stage], trace: Trace, round: Int, cell: Int, gap: Int) {
  require stages.size == trace.marks.size and 0 <= cell < stages.size and 0 <= gap < stages.size
  require trace.marks_after(round)[cell] != :unknown
  require stages[gap] < stages[cell] and trace.marks_after(round)[gap] == :unknown
  claim exposed_cells(stages, trace).has(cell)
}
