// The screen that a puzzle's link opens.
import icons { Icon }
import extra/undo
import ../board/legend { Legend }
import ../board/scene { Scene }
import ../board/touch_board { Drag, TouchBoard }
import ../rules/gesture
import ../rules/gift { Gift }
import ../rules/mark { Mark }
import ../rules/play { Standing }
import ../rules/puzzle { Puzzle }
import ./reveal { Reveal }

pub view Player(gift: Gift) {
  var marks = gift.puzzle.trace.marks_after(0)
  var history = undo.History<List<Mark>>.new()
  var brush = Mark.shaded
  var drag: Drag? = none

  live shown = if @drag is some(held) { after(held) } else { @marks }

  fn after(held: Drag) -> List<Mark> {
    used = Mark.of((@brush == :shaded) != held.is_reversed)
    play.brushed(@marks, used, gesture.cells_along(gift.puzzle.drawing.grid, held.path))
  }

  fn change(changed: List<Mark>) {
    if changed == @marks { return }
    @history.record(@marks)
    @marks = changed
  }

  fn start_over() { change(gift.puzzle.trace.marks_after(0)) }

  <main class="player">
    <title>{gift.heading()}</title>
    <header>
      <h1>{gift.heading()}</h1>
      <a href="#">"Make your own"</a>
    </header>
    if play.is_solved(gift.puzzle, @marks) {
      <Reveal gift={gift} on.again={start_over()}/>
    } else {
      <div class="table">
        <section class="panel" aria-label="The grid">
          <div class="toolbar">
            <div class="segmented" role="group" aria-label="Brush">
              <button aria-pressed={@brush == :shaded} on.click={@brush = :shaded}>
                <span class="swatch dark-swatch"></span>"Shade"
              </button>
              <button aria-pressed={@brush == :blank} on.click={@brush = :blank}>
                <span class="swatch"></span>"Blank"
              </button>
            </div>
            <button
              class="ghost icon end"
              aria-label="Undo"
              disabled={not @history.can_undo()}
              on.click={@history.undo(edit @marks)}
            >
              <Icon name={icons.undo_2}/>
            </button>
            <button class="ghost icon" aria-label="Start over" on.click={start_over()}>
              <Icon name={icons.trash_2}/>
            </button>
          </div>
          <TouchBoard
            scene={scene_of(gift.puzzle, @shown)}
            label="The puzzle"
            drag={edit @drag}
            on.finish={change(after(value))}
          />
        </section>
        <section class="panel">
          <h2>"There's a picture hidden here"</h2>
          <p>"Work out which cells are shaded. You never have to guess."</p>
          <Legend puzzle={gift.puzzle}/>
          <p class="caption">
            "Tap or drag to mark cells, and again to clear them. Right-click or Shift uses the other brush. "
            "A clue turns red if your marks break it."
          </p>
          <p class="caption" id="marked">
            "{@marks.count(mark => mark != :unknown)} of {@marks.size} cells marked"
          </p>
        </section>
      </div>
    }
  </main>
}

// The circle is left out, since even its outline would be a hint.
fn scene_of(puzzle: Puzzle, marks: [Mark]) -> Scene {
  positions = List.filled_by(puzzle.clues.size, index => index)
  standings = positions.map(index => play.standing(puzzle, index, marks))
  Scene {
    grid: puzzle.drawing.grid,
    marks,
    clues: puzzle.clues,
    faded: positions.filter(index => standings[index] == :used_up),
    broken: positions.filter(index => standings[index] == :broken),
  }
}
