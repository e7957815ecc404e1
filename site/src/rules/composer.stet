// Chooses the clues for a drawing, so that its surprises emerge last, and in order.
//
// First it leads the solver through the rest with clues that say nothing about any surprise. Then
// it opens each surprise in turn, with clues that say nothing about the later ones, and that can't
// be used until the last cell before it has been found.
import ./clue { Clue }
import ./dots
import ./draft { Draft }
import ./drawing { Drawing, Stage, Surprise, uncircled }
import ./exposure
import ./puzzle { Puzzle }
import ./recipe { Recipe }

const attempts_per_surprise = 4

// Trying a clue takes a whole solve, so only this many are tried for each choice.
const max_trials = 8

pub fn compose(drawing: Drawing, recipe: Recipe) -> Puzzle {
  claim result.drawing == drawing
  claim every dot in result.clues {
    if dot.kind() == :dot {
      not dots.is_needless(drawing, recipe.level, result.clues, dot)
    }
  }

  // Each surprise is one more chance for an attempt to go wrong.
  var best = attempt(drawing, recipe, 0)
  for number in 1..attempts_per_surprise * drawing.surprises().size {
    if best.exposure_in(best.trace) == 0 { break }
    other = attempt(drawing, recipe, number)
    if other.exposure_in(other.trace) < best.exposure_in(best.trace) { best = other }
  }

  Puzzle.checked(drawing, dots.kept_to_a_minimum(best))
    else panic("a draft gets true clues until it's solved")
}

fn attempt(drawing: Drawing, recipe: Recipe, number: Int) -> Draft {
  claim result.drawing == drawing and result.recipe == recipe

  var draft = Draft(drawing, recipe, number)

  // A count that's chosen on its own is used up at once, so there would be none left to compare.
  if recipe.level.may_compare { draft.scatter_counts() }
  lead_through_rest(edit draft)
  if recipe.level.has_spare_clues { draft.scatter_counts() } else { draft.prune() }
  for surprise in drawing.surprises() {
    open(edit draft, surprise)
    if not recipe.level.has_spare_clues { draft.prune() }
  }

  draft
}

fn lead_through_rest(edit draft: Draft) {
  while first_unknown(draft, uncircled) is some(cell) {
    ranked = draft.ranked(candidate => candidate.is_discreet_in(uncircled))
    draft.add(ranked.first() else clue.dot_in(draft.drawing, cell))
  }
}

fn open(edit draft: Draft, surprise: Surprise) {
  while first_unknown(draft, surprise) is some(cell) {
    choice = least_revealing(draft, patient_clues(draft, surprise))
      else least_revealing(draft, draft.ranked(candidate => candidate.is_discreet_in(surprise)))
      else clue.dot_in(draft.drawing, cell)
    draft.add(choice)
  }
}

// The helpful, discreet clues that are of no use until all that comes before the surprise is
// finished, even if counts are compared.
fn patient_clues(draft: Draft, surprise: Surprise) -> List<Clue> {
  stages = draft.drawing.stages
  finished = exposure.round_that_leads_to(surprise, stages, draft.trace)
    else panic("the earlier stages are solved")
  too_soon = draft.trace.marks_after(finished - 1)
  draft.ranked(candidate => {
    candidate.is_discreet_in(surprise)
      and not candidate.gains(too_soon, true).any(cell => stages[cell] >= surprise)
  })
}

// A clue can also speed up an earlier stage, and so expose cells. Only a whole solve shows that.
fn least_revealing(draft: Draft, ranked: [Clue]) -> Clue? {
  already = draft.exposure_in(draft.trace)
  var trials = List<(Int, Clue)>()
  for clue in ranked.first_items(max_trials) {
    exposed = draft.exposure_in(draft.solved_with(copy draft.clues + [clue]))
    if exposed <= already { return clue }
    trials.push((exposed, clue))
  }

  trials.min_by(trial => trial.0)?.1
}

fn first_unknown(draft: Draft, stage: Stage) -> Int? {
  draft.drawing.grid.cells().first_where(cell => {
    draft.trace.marks[cell] == :unknown and draft.drawing.stages[cell] == stage
  })
}
