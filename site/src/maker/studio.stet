// The maker's work in progress, which is kept in the browser, and the puzzle that's made from it.
import json { Json }
import storage
import worker
import ../board/undo_keys { Direction }
import ../rules/captions { Captions, no_captions }
import ../rules/composer
import ../rules/drawing { Drawing, Surprise }
import ../rules/head_start { HeadStart }
import ../rules/history { History }
import ../rules/puzzle { Puzzle }
import ../rules/recipe { Recipe }
import ../rules/samples { Sample }

data Work {
  drawing: Text = "",
  history: History = History {},
  recipe: Recipe = Recipe {},
  title: Text = "",
  message: Text? = none,
  captions: [Text?; 3] = [none, none, none],
  head_start: HeadStart = :off,
}

Work is Json

// :unsent outlasts a crash of the browser. Earlier versions of the page saved in :local, so that's
// where the work comes from until it's next changed.
live older_work = storage.slot("work", Work {})
live work = storage.slot("work", @older_work.value, area: :unsent)

pub live drawing = Drawing.parse(@work.value.drawing) else Sample.cake.drawing()
pub live can_undo = @work.value.history.can_undo()
pub live can_redo = @work.value.history.can_redo()
pub live recipe = @work.value.recipe
pub live head_start = @work.value.head_start
pub live title = @work.value.title

// A sample's words only go with its own picture, and never replace those that the maker wrote.
live sample = Sample.all.first_where(it => it.drawing() == @drawing)
pub live message = @work.value.message else Text(@sample?.message else "")
pub live captions: Captions = [caption_at(0), caption_at(1), caption_at(2)]

fn caption_at(at: Int) -> Text {
  @work.value.captions[at] else (@sample?.captions() else no_captions)[at]
}

// Every change to the drawing comes through here, or through Undo and Redo.
pub fn redraw(changed: Drawing) {
  if changed == @drawing { return }
  @work.change(it => it.history.change(edit it.drawing, changed.to_text()))
}

pub fn travel(direction: Direction) {
  match direction {
    :back => @work.change(it => it.history.undo(edit it.drawing))
    :forward => @work.change(it => it.history.redo(edit it.drawing))
  }
}

pub fn follow(changed: Recipe) { @work.change(it => it.recipe = changed) }
pub fn set_head_start(chosen: HeadStart) { @work.change(it => it.head_start = chosen) }
pub fn set_title(typed: Str) { @work.change(it => it.title = typed) }
pub fn set_message(typed: Str) { @work.change(it => it.message = Text(typed)) }

pub fn set_caption(surprise: Surprise, typed: Str) {
  @work.change(it => it.captions[surprise - 1] = Text(typed))
}

// The latest puzzle to be composed, which lags a moment behind the drawing and the recipe.
pub var latest: Puzzle? = none
pub var edition = 0
var latest_recipe = Recipe {}

// Only this one is fit to report on or to share.
pub live puzzle = if @latest?.drawing == @drawing and @latest_recipe == @recipe {
  @latest
} else {
  none
}

pub fn compose() {
  if @puzzle is not none { return }
  if @drawing.shaded_count() == 0 {
    @latest = none
    return
  }

  // Stopping a worker is costly, so this waits for a gap between strokes.
  if @latest is not none { await sleep(200ms) }
  (picture, choices) = (@drawing, @recipe)
  @latest = await worker.run(() => composer.compose(picture, choices))
    else composer.compose(picture, choices)
  @latest_recipe = choices
  @edition += 1
}
