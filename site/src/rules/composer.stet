// Chooses the clues for a drawing, so that the circled part is the last to emerge.
//
// First it leads the solver through the rest with clues that say nothing about the circle. Then it
// opens the circle with clues that can't be used until the last of the rest has been found.
import ./clue { Clue }
import ./dots
import ./draft { Draft }
import ./drawing { Drawing }
import ./exposure
import ./puzzle { Puzzle }
import ./recipe { Recipe }

const max_attempts = 4

// Trying a clue takes a whole solve, so only this many are tried for each choice.
const max_trials = 8

pub fn compose(drawing: Drawing, recipe: Recipe) -> Puzzle {
  claim result.drawing == drawing
  claim every dot in result.clues {
    if dot.kind() == :given {
      not dots.is_needless(drawing, recipe.level, result.clues, dot)
    }
  }

  var best = attempt(drawing, recipe, 0)
  for number in 1..max_attempts {
    if best.exposure_in(best.trace) == 0 { break }
    other = attempt(drawing, recipe, number)
    if other.exposure_in(other.trace) < best.exposure_in(best.trace) { best = other }
  }

  Puzzle.checked(drawing, dots.kept_to_a_minimum(best))
    else panic("a draft gets true clues until it's solved")
}

fn attempt(drawing: Drawing, recipe: Recipe, number: Int) -> Draft {
  var draft = Draft(drawing, recipe, number)

  // A count that's chosen on its own is used up at once, so there would be none left to compare.
  if recipe.level.may_compare { draft.scatter_counts() }
  lead_through_rest(edit draft)
  if recipe.level.has_spare_clues { draft.scatter_counts() } else { draft.prune() }
  open_circle(edit draft)
  if not recipe.level.has_spare_clues { draft.prune() }
  draft
}

fn lead_through_rest(edit draft: Draft) {
  while first_unknown(draft, is_circled: false) is some(cell) {
    ranked = draft.ranked(candidate => candidate.is_discreet)
    draft.add(ranked.first() else clue.given_in(draft.drawing, cell))
  }
}

fn open_circle(edit draft: Draft) {
  while first_unknown(draft, is_circled: true) is some(cell) {
    choice = least_revealing(draft, patient_clues(draft))
      else least_revealing(draft, draft.ranked(_ => true))
      else clue.given_in(draft.drawing, cell)
    draft.add(choice)
  }
}

// The helpful clues that are of no use before the rest is finished, even if counts are compared.
fn patient_clues(draft: Draft) -> List<Clue> {
  stages = draft.drawing.stages
  finished = exposure.round_that_leads_to(1, stages, draft.trace) else panic("the rest is solved")
  too_soon = draft.trace.marks_after(finished - 1)
  draft.ranked(candidate => not candidate.gains(too_soon, true).any(cell => stages[cell] > 0))
}

// A clue can also speed up the rest, and so expose the circle. Only a whole solve shows that.
fn least_revealing(draft: Draft, ranked: [Clue]) -> Clue? {
  already = draft.exposure_in(draft.trace)
  var trials = List<(Int, Clue)>()
  for clue in ranked.first_items(max_trials) {
    exposed = draft.exposure_in(draft.solved_with(copy draft.clues + [clue]))
    if exposed <= already { return clue }
    trials.push((exposed, clue))
  }

  trials.min_by(trial => trial.0)?.1
}

fn first_unknown(draft: Draft, is_circled: Bool = false) -> Int? {
  draft.drawing.grid.cells().first_where(cell => {
    draft.trace.marks[cell] == :unknown and (draft.drawing.stages[cell] > 0) == is_circled
  })
}
