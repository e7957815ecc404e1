// What a player sees at the end: the picture without its clues, the captions and the message.
import ../board/board { Board }
import ../board/scene { Scene }
import ../rules/captions
import ../rules/gift { Gift }

const confetti_count = 48

pub view Reveal(gift: Gift, on.again) {
  drawing = gift.puzzle.drawing
  scene = Scene {
    grid: drawing.grid,
    marks: gift.puzzle.trace.marks,
    stages: drawing.stages,
    is_finished_picture: true,
  }

  <section class="reveal">
    <div class="photo">
      <Board scene={scene} role="img" aria-label="The finished picture"/>

      // The captions are in the heading so that a screen reader is told them, before the message.
      <h2 tabindex="-1" autofocus>
        for at, caption in captions.in_order(drawing, gift.captions) key at {
          <span class="caption">{caption}</span>
        }
        <span>
          if gift.message.is_blank() { "Solved!" } else { {gift.message} }
        </span>
      </h2>
    </div>
    <button on.click={on.again()}>"Solve it again"</button>
    <div class="confetti" aria-hidden="true">
      // Multiplying by primes scatters the pieces without any dice.
      for i in 0..confetti_count {
        <i
          style.left="{i * 37 % 100}%"
          style.animation-delay="{i * 53 % 90 * 14}ms"
          style.background-color="hsl({i * 67 % 360} 80% 60%)"
        ></i>
      }
    </div>
  </section>
}
