// The clues that the composer may choose from.
import ./clue { Clue, letters_per_cell, max_lettered_links }
import ./drawing { Drawing, Stage, Surprise, uncircled }
import ./fact { Fact }
import ./grid { Grid }
import ./mark { Mark }

// `comparisons` has what a count would say together with each chosen count that it overlaps.
// `reach` is the last surprise that the clue could give away early, or 0 if there's none.
pub type Candidate {
  pub readonly clue: Clue,
  pub readonly fact: Fact,
  reach: Stage,
  comparisons: List<Fact> = [],
}

pub fn Candidate.new(drawing: Drawing, clue: Clue) -> Candidate {
  fact = Fact.of(drawing.grid, clue)
  reach = drawing.surprises().last_where(surprise => tells_of(drawing, clue, fact, surprise))
  Candidate { clue, fact, reach: reach else uncircled }
}

// Whether the clue says anything of this surprise or a later one, to someone who knows all the
// rest.
fn tells_of(drawing: Drawing, clue: Clue, fact: Fact, surprise: Surprise) -> Bool {
  is_hidden = drawing.stages.map(stage => stage >= surprise)
  rest = drawing.grid.cells().map(cell => {
    if is_hidden[cell] { Mark.unknown } else { Mark.of(drawing.shaded[cell]) }
  })

  // A count that reaches into a surprise could give it away when it's compared with another.
  peeks = clue.kind() == :count and fact.mentions(is_hidden)
  peeks or not fact.findings(rest).is_empty()
}

// A discreet clue says nothing about the surprises that come after this stage.
pub fn Candidate.is_discreet_in(self, stage: Stage) -> Bool { @reach <= stage }

// Every count and run clue, and a link for each two cells of one color that are side by side.
pub fn nearby_clues(drawing: Drawing) -> List<Clue> {
  grid = drawing.grid
  var clues = grid.cells().map(cell => clue.count_in(drawing, cell))
  clues.append(grid.lines().map(line => clue.runs_in(drawing, line)))
  for cell in grid.cells() {
    for next in [grid.step(cell, 0, 1), grid.step(cell, 1, 0)] {
      if next != cell and drawing.shaded[next] == drawing.shaded[cell] {
        clues.push(:link(cell, next))
      }
    }
  }

  clues
}

// The cells that could be an end of one more lettered link.
pub fn room_for_letters(grid: Grid, clues: [Clue]) -> List<Int> {
  lettered = clues.filter(clue => clue.is_lettered(grid))
  if lettered.size >= max_lettered_links { return [] }
  grid.cells()
    .filter(cell => lettered.count(it => it.puts_a_letter_in(grid, cell)) < letters_per_cell)
}

// Every lettered link that there's still room for.
pub fn distant_links(drawing: Drawing, clues: [Clue]) -> List<Clue> {
  free = room_for_letters(drawing.grid, clues)
  var links = List<Clue>()
  for i, second in free {
    for first in free[..i] {
      link = Clue.link(first, second)
      if link.is_true_of(drawing) and link.is_lettered(drawing.grid) { links.push(link) }
    }
  }

  links
}

pub fn Candidate.meet(edit self, drawing: Drawing, chosen: Clue) {
  if Fact.comparing(drawing.grid, @clue, chosen) is some(fact) { @comparisons.push(fact) }
}

// The cells that this clue would add to the marks.
pub fn Candidate.gains(self, marks: [Mark], may_compare: Bool) -> List<Int> {
  var findings = @fact.findings(marks)
  if may_compare and findings.is_empty() {
    findings = @comparisons.flat_map(fact => fact.findings(marks))
  }

  var cells = findings.map(finding => finding.cell).sorted()
  cells.dedup()
  cells
}
