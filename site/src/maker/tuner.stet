// The panel in which the maker sets the difficulty, the head start, and which kinds of clue to use.
import icons { Icon }
import ../board/glyph { Glyph }
import ../rules/clue { Kind }
import ../rules/head_start { HeadStart }
import ../rules/recipe { Level, Recipe }
import ./studio

table description(level: Level) -> Str {
  :gentle => "One clue at a time, with spare ones to help."
  :steady => "One clue at a time, with few to spare."
  :tricky => "Overlapping counts may have to be compared."
}

fn count_of(kind: Kind) -> Int? {
  studio.puzzle.map(it => it.clues.count(clue => clue.kind() == kind))
}

pub view Tuner() {
  <section class="panel" aria-labelledby="tune-title">
    <h2 id="tune-title"><span class="step">"3"</span>"Set the difficulty"</h2>
    <div class="segmented fill" role="group" aria-label="Difficulty">
      for level in Level.all {
        <button
          aria-pressed={studio.recipe.level == level}
          on.click={studio.follow(Recipe { ..studio.recipe, level })}
        >
          {level.label}
        </button>
      }
    </div>
    <p class="small-print">{description(studio.recipe.level)}</p>
    <HeadStartChoice/>
    <div class="kinds">
      <KindChoice kind={:count} label="Neighborhood counts"/>
      <KindChoice kind={:runs} label="Run lengths"/>
      <KindChoice kind={:link} label="Same-color links"/>
    </div>
    if count_of(:dot) is some(dots) and dots > 0 {
      <p class="small-print" id="dots">
        "{dots.with_noun("cell is", "cells are")} simply given, where no clue would do."
      </p>
    }
    <button on.click={studio.follow(Recipe { ..studio.recipe, seed: studio.recipe.seed + 1 })}>
      <Icon name={icons.shuffle}/>
      "Try other clues"
    </button>
  </section>
}

view HeadStartChoice() {
  <div class="head-start" role="group" aria-labelledby="head-start-title">
    <span id="head-start-title">"Head start"</span>
    <div class="segmented fill">
      for choice in HeadStart.all {
        <button aria-pressed={studio.head_start == choice} on.click={studio.set_head_start(choice)}>
          {choice.label}
        </button>
      }
    </div>
    <p class="small-print" class.chosen={studio.head_start != :off} role="status">
      if studio.head_start != :off and studio.puzzle is some(puzzle) {
        marks = studio.head_start.marks(puzzle)
        "The player starts with {marks.count(mark => mark != :unknown)} of {marks.size} cells marked."
      }
    </p>
  </div>
}

view KindChoice(kind: Kind, label: Str) {
  <label>
    <input
      type="checkbox"
      aria-label={label}
      checked={studio.recipe.allows(kind)}
      disabled={studio.recipe.toggled(kind) is none}
      on.change={studio.follow(studio.recipe.toggled(kind) else return)}
    />
    <Glyph kind={kind}/>
    <span>{label}</span>
    <span class="number muted">
      if count_of(kind) is some(count) { "{count}" }
    </span>
  </label>
}
