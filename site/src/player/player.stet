// The screen that a puzzle's link opens.
import icons { Icon }
import extra/undo
import ../board/sheet { SheetDialog }
import ../rules/gift { Gift }
import ../rules/mark { Mark }
import ../rules/play
import ./desk { Desk }
import ./reveal { Reveal }

pub view Player(gift: Gift) {
  var marks = gift.puzzle.trace.marks_after(0)
  var history = undo.History<List<Mark>>.new()
  var is_printing = false

  fn change(changed: List<Mark>) {
    if changed == @marks { return }
    @history.record(@marks)
    @marks = changed
  }

  fn start_over() { change(gift.puzzle.trace.marks_after(0)) }

  <main class="player">
    <title>{gift.heading()}</title>
    <header>
      <h1>{gift.heading()}</h1>
      <nav class="row">
        <button class="link" on.click={@is_printing = true}>"Solve it on paper"</button>
        <a href="#">"Make your own"</a>
      </nav>
    </header>
    if play.is_solved(gift.puzzle, @marks) {
      <Reveal gift={gift} on.again={start_over()}/>
    } else {
      <Desk puzzle={gift.puzzle} marks={@marks} on.mark={change(value)}>
        <button
          class="ghost icon"
          aria-label="Undo"
          disabled={not @history.can_undo()}
          on.click={@history.undo(edit @marks)}
        >
          <Icon name={icons.undo_2}/>
        </button>
        <button class="ghost icon" aria-label="Start over" on.click={start_over()}>
          <Icon name={icons.trash_2}/>
        </button>
      </Desk>
    }
    if @is_printing {
      <SheetDialog gift={gift} offers_answer={false} on.close={@is_printing = false}/>
    }
  </main>
}
