// A puzzle on paper. While this dialog is open, it's printed in place of the page.
import icons { Icon }
import widgets/dialog
import ../rules/captions
import ../rules/gift { Gift }
import ../rules/mark { Mark }
import ./board { Board }
import ./legend { Legend }
import ./scene { Scene }

pub view SheetDialog(gift: Gift, offers_answer: Bool, on.close) {
  var has_answer = false

  grid = gift.puzzle.drawing.grid

  <dialog.Dialog class="sheets" aria-label="Printable sheet" on.close={on.close()}>
    <div class="toolbar sheet-controls">
      if offers_answer {
        <label>
          <input type="checkbox" checked={edit @has_answer}/>"Add a page with the answer"
        </label>
      }
      <button class="ghost end" on.click={on.close()}>"Close"</button>
      <button class="primary" autofocus on.click={Window.print()}>
        <Icon name={icons.printer}/>"Print"
      </button>
    </div>
    <article class="paper light">
      <h1>{gift.heading()}</h1>
      <p>"Shade cells to find the hidden picture. You never have to guess."</p>
      <p>"Shade lightly, so that you can still read the numbers."</p>
      <Board
        scene={Scene {
          grid,
          marks: List.filled(grid.size(), Mark.blank),
          clues: copy gift.puzzle.clues,
        }}
        is_for_paper={true}
        role="img"
        aria-label="The puzzle on paper"
      />
      <Legend puzzle={gift.puzzle}/>
    </article>
    if @has_answer {
      <article class="paper light">
        <h1>"The answer"</h1>
        <Board
          scene={Scene { grid, marks: copy gift.puzzle.trace.marks }}
          is_for_paper={true}
          role="img"
          aria-label="The answer on paper"
        />
        for at, caption in captions.in_order(gift.puzzle.drawing, gift.captions) key at {
          <p class="caption">{caption}</p>
        }
        <p class="message">{gift.message}</p>
      </article>
    }
  </dialog.Dialog>
}
