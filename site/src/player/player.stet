// The screen that a puzzle's link opens.
import crc
import icons { Icon }
import storage
import extra/undo
import widgets/dialog
import ../board/sheet { SheetDialog }
import ../board/undo_keys { Direction }
import ../rules/captions
import ../rules/gift { Gift }
import ../rules/mark { Mark }
import ../rules/play
import ./desk { Desk }
import ./reveal { Reveal }

// Each link has its own marks.
fn storage_key(gift: Gift) -> Text { "marks-{crc.crc32(0, gift.code())}" }

pub view Player(gift: Gift) {
  var history = undo.History<List<Mark>>.new()
  var is_printing = false

  live first_marks = gift.head_start.marks(gift.puzzle)

  // As with the maker's work, :unsent outlasts a crash, and earlier versions saved in :local.
  live older = storage.slot(storage_key(gift), "")
  live saved = storage.slot(
    storage_key(gift),
    @older.value,
    area: :unsent,
    on.outside_change: @history.clear(),
  )
  live marks = if @saved.value.size == gift.puzzle.drawing.grid.size() {
    mark.marks_from(@saved.value)
  } else {
    @first_marks
  }

  fn change(changed: List<Mark>) {
    if changed == @marks { return }
    @history.record(@marks)
    @saved.set(mark.text_of(changed))
  }

  fn travel(direction: Direction) {
    var shown = copy @marks
    match direction {
      :back => @history.undo(edit shown)
      :forward => @history.redo(edit shown)
    }

    @saved.set(mark.text_of(shown))
  }

  fn go_back_to_head_start() { change(@first_marks) }

  // Unlike "Solve it again", this loses unfinished work. It's a function of its own so that a claim
  // in app.stet can require the player's yes before it.
  fn start_over() { go_back_to_head_start() }

  action ask_to_start_over() {
    skip if running

    if @marks == @first_marks { return }
    agrees = await dialog.confirm(
      "Clear all your marks?",
      accept: "Clear them",
      decline: "Keep them",
      is_destructive: true,
    )
    if agrees { start_over() }
  }

  <main class="player" on.keydown={travel(undo_keys.direction_of(event) else return)}>
    <title>{gift.heading()}</title>
    <header>
      <h1>{gift.heading()}</h1>
      <nav class="row">
        <button class="link" on.click={@is_printing = true}>"Solve it on paper"</button>
        <a href="#">"Make your own"</a>
      </nav>
    </header>
    if play.is_solved(gift.puzzle, @marks) {
      <Reveal gift={gift} on.again={go_back_to_head_start()}/>
    } else {
      <Desk
        puzzle={gift.puzzle}
        marks={@marks}
        captions={captions.earned(gift.puzzle.drawing, gift.captions, @marks)}
        on.mark={change(value)}
      >
        <button
          class="ghost icon"
          aria-label="Undo"
          disabled={not @history.can_undo()}
          on.click={travel(:back)}
        >
          <Icon name={icons.undo_2}/>
        </button>
        <button class="ghost icon" aria-label="Start over" on.click={ask_to_start_over()}>
          <Icon name={icons.trash_2}/>
        </button>
      </Desk>
    }
    if @is_printing {
      <SheetDialog gift={gift} offers_answer={false} on.close={@is_printing = false}/>
    }
    <dialog.ConfirmDialog/>
  </main>
}
