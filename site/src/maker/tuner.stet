// The panel in which the maker sets the difficulty, and which kinds of clue to use.
import icons { Icon }
import ../board/glyph { Glyph }
import ../rules/clue { Kind }
import ../rules/recipe { Level, Recipe }
import ./studio

table description(level: Level) -> Str {
  :gentle => "One clue at a time, with spare ones to help."
  :steady => "One clue at a time, with few to spare."
  :tricky => "Overlapping counts may have to be compared."
}

fn count_of(kind: Kind) -> Int? {
  studio.puzzle.map(it => it.clues.count(clue => clue.kind() == kind))
}

pub view Tuner() {
  <section class="panel" aria-labelledby="tune-title">
    <h2 id="tune-title"><span class="step">"3"</span>"Set the difficulty"</h2>
    <div class="segmented fill" role="group" aria-label="Difficulty">
      for level in Level.all {
        <button
          aria-pressed={studio.recipe.level == level}
          on.click={studio.follow(Recipe { ..studio.recipe, level })}
        >
          {level.label}
        </button>
      }
    </div>
    <p class="caption">{description(studio.recipe.level)}</p>
    <div class="kinds">
      <KindChoice kind={:count} label="Neighborhood counts"/>
      <KindChoice kind={:runs} label="Run lengths"/>
      <KindChoice kind={:link} label="Same-color links"/>
    </div>
    if count_of(:given) is some(givens) and givens > 0 {
      <p class="caption" id="givens">
        "{givens.with_noun("cell is", "cells are")} simply given, where no clue would do."
      </p>
    }
    <button on.click={studio.follow(Recipe { ..studio.recipe, seed: studio.recipe.seed + 1 })}>
      <Icon name={icons.shuffle}/>
      "Try other clues"
    </button>
  </section>
}

view KindChoice(kind: Kind, label: Str) {
  <label>
    <input
      type="checkbox"
      aria-label={label}
      checked={studio.recipe.allows(kind)}
      disabled={studio.recipe.toggled(kind) is none}
      on.change={studio.follow(studio.recipe.toggled(kind) else return)}
    />
    <Glyph kind={kind}/>
    <span>{label}</span>
    <span class="number muted">
      if count_of(kind) is some(count) { "{count}" }
    </span>
  </label>
}
