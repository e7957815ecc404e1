// The maker's work in progress.
import worker
import extra/undo
import ../rules/drawing { Drawing }
import ../rules/puzzle { Puzzle }
import ../rules/recipe { Recipe }
import ../rules/composer
import ../rules/samples { Sample }

pub var drawing = Sample.cake.drawing()
pub var history = undo.History<Drawing>.new()
pub var recipe = Recipe {}
pub var title = ""
pub var message = Text(Sample.cake.message)

// The latest puzzle to be composed, which lags a moment behind the drawing and the recipe.
pub var latest: Puzzle? = none
var latest_recipe = Recipe {}
pub var edition = 0

// Only this one is fit to report on or to share.
pub live puzzle = if @latest?.drawing == @drawing and @latest_recipe == @recipe {
  @latest
} else {
  none
}

pub fn compose() {
  if @puzzle is not none { return }
  if @drawing.shaded_count() == 0 {
    @latest = none
    return
  }

  // Stopping a worker is costly, so this waits for a gap between strokes.
  if @latest is not none { await sleep(200ms) }
  (picture, choices) = (@drawing, @recipe)
  @latest = await worker.run(() => composer.compose(picture, choices))
    else composer.compose(picture, choices)
  @latest_recipe = choices
  @edition += 1
}

// Every change to the drawing comes through here, from something that the maker did.
pub fn redraw(changed: Drawing) {
  if changed == @drawing { return }
  @history.record(@drawing)
  @drawing = changed
}

pub fn go_back() { @history.undo(edit @drawing) }
pub fn go_forward() { @history.redo(edit @drawing) }
pub fn follow(changed: Recipe) { @recipe = changed }
pub fn set_title(typed: Str) { @title = typed }
pub fn set_message(typed: Str) { @message = typed }

// A sample's message goes with its picture, but one that the maker wrote is kept.
pub fn start_from(start: Drawing, suggested_message: Str) {
  redraw(start)
  if @message.is_empty() or Sample.all.any(sample => sample.message == @message) {
    @message = suggested_message
  }
}
