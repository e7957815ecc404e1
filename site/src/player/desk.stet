// Where a player works: the board, its brushes, the hints and the instructions.
import icons { Icon }
import ../board/legend { Legend }
import ../board/scene { Scene }
import ../board/touch_board { Drag }
import ../rules/gesture
import ../rules/hint { Hint, next_hint }
import ../rules/mark { Mark }
import ../rules/play
import ../rules/puzzle { Puzzle }
import ../rules/speech
import ./in_view { BoardInView }

// The captions are those that the marks have earned. The children are more buttons for the toolbar.
pub view Desk(
  puzzle: Puzzle,
  marks: List<Mark>,
  captions: List<Text>,
  on.mark: List<Mark>,
  children: view(),
) {
  var brush = Mark.shaded
  var drag: Drag? = none
  var asked_about: Hint? = none
  var hints_asked = 0

  // A hint stays up while the player fills its cells in, and goes once the next one is another.
  live hint = match (@asked_about, next_hint(puzzle, marks)) {
    (some(asked), some(next)) if next.is_part_of(asked) => some(next)
    else => none
  }

  live scene = scene_of(puzzle, if @drag is some(held) { after(held) } else { marks }, @hint)

  fn after(held: Drag) -> List<Mark> {
    used = Mark.of((@brush == :shaded) != held.is_reversed)
    play.brushed(marks, used, gesture.cells_along(puzzle.drawing.grid, held.path))
  }

  fn ask_for_hint() {
    @asked_about = next_hint(puzzle, marks)
    @hints_asked += 1
  }

  // Without this, a hint that was asked for once would come back whenever it applied again.
  task forget_hint {
    run while @hint is none

    @asked_about = none
  }

  <div class="desk">
    <section class="panel" aria-label="The grid">
      <div class="toolbar tools">
        <div class="segmented" role="group" aria-label="Brush">
          <button aria-pressed={@brush == :shaded} on.click={@brush = :shaded}>
            <span class="swatch dark-swatch"></span>"Shade"
          </button>
          <button aria-pressed={@brush == :blank} on.click={@brush = :blank}>
            <span class="swatch"></span>"Blank"
          </button>
        </div>
        <button class="ghost end" on.click={ask_for_hint()}>
          <Icon name={icons.lightbulb}/>"Hint"
        </button>
        children()
      </div>
      <BoardInView
        scene={@scene}
        hints_asked={@hints_asked}
        drag={edit @drag}
        on.finish={on.mark(after(value))}
      />
    </section>
    <div class="notes">
      // It's the same for every puzzle while it's empty, and so it gives nothing away.
      <div
        class="earned-captions"
        class.cover={not captions.is_empty()}
        role="status"
        aria-atomic="false"
      >
        for at, caption in captions key at { <p class="caption">{caption}</p> }
      </div>
      <p class="sr-only hint-speech" role="status">
        if @hint is some(hint) { {speech.of_hint(puzzle.drawing.grid, hint)} }
      </p>
      if @hint is some(hint) {
        <section class="panel hint cover" aria-label="Your hint">
          <p>{hint.explanation()}</p>
          <button on.click={on.mark(hint.followed(marks))}>
            if hint is :mistake(_) { "Clear it" } else { "Mark it for me" }
          </button>
        </section>
      }
      <Instructions puzzle={puzzle} marks={marks}/>
    </div>
  </div>
}

view Instructions(puzzle: Puzzle, marks: [Mark]) {
  <section class="panel">
    <h2>"There's a picture hidden here"</h2>
    <p>"Work out which cells are shaded. You never have to guess."</p>
    <Legend puzzle={puzzle}/>
    <p class="small-print">
      "Tap or drag to mark cells, and again to clear them. Right-click or Shift uses the other "
      "brush. The arrow keys move about, and Space marks a cell. A clue turns red if your marks "
      "break it."
    </p>
    <p class="small-print">
      "{marks.count(mark => mark != :unknown)} of {marks.size} cells marked"
    </p>
  </section>
}

// The surprises are left out, since even an outline would give something away.
fn scene_of(puzzle: Puzzle, marks: [Mark], hint: Hint?) -> Scene {
  positions = List.filled_by(puzzle.clues.size, index => index)
  standings = positions.map(index => play.standing(puzzle, index, marks))
  Scene {
    grid: puzzle.drawing.grid,
    marks,
    clues: puzzle.clues,
    faded: positions.filter(index => standings[index] == :used_up),
    broken: positions.filter(index => standings[index] == :broken),
    lit: if hint is some(:deduction(clues, _)) { clues } else { [] },
    framed: hint?.cells() else [],
  }
}
