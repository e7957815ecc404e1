// Replays the solver's rounds on a board, above a chart of what each round finds.
import icons { Icon }
import ../board/board { Board }
import ../board/scene { Scene }
import ../rules/drawing { uncircled }
import ../rules/exposure
import ../rules/puzzle { Puzzle }
import ../rules/tally

// A round that finds more stays on the screen for longer.
fn milliseconds_for(scene: Scene) -> F64 { 200.0 + 20.0 * F64(scene.arriving.size) }

pub view TimeLapse(puzzle: Puzzle) {
  var is_playing = not Window.matches_media("(prefers-reduced-motion: reduce)")
  var round = if @is_playing { 0 } else { puzzle.trace.round_count }
  var growth = 1.0

  live last_round = puzzle.trace.round_count
  live surprises = puzzle.drawing.surprises()
  live exposed = exposure.exposed_cells(puzzle.drawing.stages, puzzle.trace)
  live still = frame_of(puzzle, @round, @exposed)
  live found = tally.found_by(puzzle, @round)
  live total = tally.found_by(puzzle, @last_round)

  task play {
    run while @is_playing

    if @round == @last_round { @round = 0 }
    var last_frame = await Window.next_frame()
    while @round < @last_round or @growth < 1.0 {
      if @growth >= 1.0 {
        @round += 1
        @growth = 0.0
      }

      // A hidden tab gets no frames, and so the replay waits for it.
      now = await Window.next_frame()
      @growth = min(@growth + (now - last_frame) / milliseconds_for(@still), 1.0)
      last_frame = now
    }

    @is_playing = false
  }

  fn stop_at(chosen: Int) {
    @is_playing = false
    @round = chosen
    @growth = 1.0
  }

  <Board
    scene={Scene { ..@still, growth: min(2.0 * @growth, 1.0) }}
    role="img"
    aria-label="The time-lapse"
  />
  <p class="small-print" id="progress">
    <span>"Round {@round} of {@last_round}"</span>
    <span class="rest">"Outside {@found[uncircled]}/{@total[uncircled]}"</span>
    for surprise in @surprises {
      name = if @surprises.size > 1 { "Surprise {surprise}:" } else { "Circled" }
      <span class="circled surprise-{surprise}">
        "{name} {@found[surprise]}/{@total[surprise]}"
      </span>
    }
    if @surprises.is_empty() { <span class="circled surprise-1">"Circled 0/0"</span> }
  </p>
  <div class="toolbar">
    <button
      class="icon"
      aria-label={if @is_playing { "Pause" } else { "Play" }}
      on.click={if @is_playing { stop_at(@round) } else { @is_playing = true }}
    >
      <Icon name={if @is_playing { icons.pause } else { icons.play }}/>
    </button>
    <div class="timeline">
      <Chart puzzle={puzzle} round={@round}/>
      <input
        type="range"
        aria-label="Round"
        min="0"
        max={@last_round}
        value={@round}
        on.input={stop_at(value)}
      />
    </div>
  </div>
}

fn frame_of(puzzle: Puzzle, round: Int, exposed: [Int]) -> Scene {
  trace = puzzle.trace
  used = trace.moves.filter(move => move.round == round).flat_map(move => move.clues)
  Scene {
    grid: puzzle.drawing.grid,
    marks: trace.marks_after(round),
    stages: puzzle.drawing.stages,
    clues: puzzle.clues,
    lit: if round < trace.round_count { used.map(index => puzzle.clues[index]) } else { [] },
    arriving: puzzle.drawing.grid.cells().filter(cell => trace.found_in[cell] == round),
    framed: exposed.filter(cell => trace.is_known_after(round, cell)),
  }
}

// One bar for each round. A bar's height goes by the square root of its cells, since the first
// round would otherwise flatten all the others.
view Chart(puzzle: Puzzle, round: Int) {
  live rounds = tally.found_in_each_round(puzzle)
  live most = @rounds.map(found => found.sum()).max() else 1

  <div class="chart" aria-hidden="true">
    for done, found in @rounds key done {
      height = 100.0 * (F64(found.sum()) / F64(@most)).sqrt()
      <div class.ahead={done >= round} style.height="{height.round()}%">
        for surprise in puzzle.drawing.surprises().reversed() {
          <div class="circled surprise-{surprise}" style.flex-grow={found[surprise]}></div>
        }
        <div class="rest" style.flex-grow={found[uncircled]}></div>
      </div>
    }
  </div>
}
