// What a player sees at the end: the picture without its clues, and the maker's message.
import ../board/board { Board }
import ../board/scene { Scene }
import ../rules/gift { Gift }

const confetti_count = 48

pub view Reveal(gift: Gift, on.again) {
  drawing = gift.puzzle.drawing
  scene = Scene {
    grid: drawing.grid,
    marks: gift.puzzle.trace.marks,
    stages: drawing.stages,
    is_framed: true,
  }

  <section class="reveal">
    <div class="photo">
      <Board scene={scene} role="img" aria-label="The finished picture"/>
      <h2 tabindex="-1" autofocus>
        if gift.message.is_blank() { "Solved!" } else { {gift.message} }
      </h2>
    </div>
    <button on.click={on.again()}>"Solve it again"</button>
    <div class="confetti" aria-hidden="true">
      // Multiplying by primes scatters the pieces without any dice.
      for i in 0..confetti_count {
        <i
          style.left="{i * 37 % 100}%"
          style.animation-delay="{i * 53 % 90 * 14}ms"
          style.background-color="hsl({i * 67 % 360} 80% 60%)"
        ></i>
      }
    </div>
  </section>
}
