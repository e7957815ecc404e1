// The panel that shows the puzzle, and reports whether its surprises come last, and in order.
import icons { Icon }
import ../rules/exposure { Share }
import ../rules/puzzle { Puzzle }
import ./studio
import ./time_lapse { TimeLapse }

pub view Preview() {
  <section class="panel" aria-labelledby="preview-title">
    <h2 id="preview-title"><span class="step">"2"</span>"Watch it being solved"</h2>
    <div id="report" role="status" class="for-{studio.drawing.surprises().size}">
      if studio.puzzle is some(puzzle) {
        <Report puzzle={puzzle}/>
      } else if studio.drawing.shaded_count() > 0 {
        <p class="verdict"><span class="spinner"></span>"Choosing clues…"</p>
      }
    </div>
    if studio.latest is some(puzzle) {
      <TimeLapse puzzle={puzzle} key={studio.edition}/>
    } else {
      <div class="placeholder">
        if studio.drawing.shaded_count() == 0 { "Draw something, and its puzzle will appear here." }
      </div>
    }
  </section>
}

fn advice() -> Str {
  if studio.recipe.has_links { "Try other clues." } else { "Allow links, or try other clues." }
}

// This follows every count of exposed cells, which only holds for the solver's own rounds.
const caveat = "That's in the order shown. Someone who follows one thread may get there sooner."

view Report(puzzle: Puzzle) {
  circled = puzzle.drawing.circled_count()
  exposed = exposure.exposed_cells(puzzle.drawing.stages, puzzle.trace).size
  tally = "{exposed} of {circled.with_noun("circled cell", "circled cells")} exposed early."
  shares = exposure.by_surprise(puzzle.drawing, puzzle.trace)
  has_several = shares.size > 1

  if circled == 0 {
    <p class="verdict"><Icon name={icons.lasso}/>"Nothing is circled, so nothing is held back."</p>
  } else if circled == puzzle.drawing.grid.size() and not has_several {
    <p class="verdict"><Icon name={icons.lasso}/>"It's all circled, so nothing can come first."</p>
  } else if exposed == 0 {
    <p class="verdict kept">
      <Icon name={icons.lock}/>
      <span>
        <strong>
          if has_several { "The surprises come in order." } else { "The surprise comes last." }
        </strong>
        " {tally} "
        if has_several { <Shares shares={shares}/> }
        {caveat}
      </span>
    </p>
  } else {
    <p class="verdict spoiled">
      <Icon name={icons.eye}/>
      <span>
        <strong>{tally}</strong>
        " "
        if has_several { <Shares shares={shares}/> }
        "{caveat} See the orange frames. {advice()}"
      </span>
    </p>
  }
}

view Shares(shares: List<Share>) {
  for share in shares key share.surprise {
    <span class="share">
      "Surprise {share.surprise}: {share.exposed} of {share.cells} exposed early. "
    </span>
  }
}
