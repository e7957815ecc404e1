// The screen on which a puzzle is made.
import widgets/toasts
import ../board/undo_keys
import ../rules/drawing { Drawing }
import ../rules/samples { Sample }
import ./editor { Editor }
import ./preview { Preview }
import ./sender { Sender }
import ./studio
import ./tuner { Tuner }

pub view Maker() {
  task keep_composing {
    restart on studio.drawing, studio.recipe

    await studio.compose()
  }

  <main class="maker" on.keydown={studio.travel(undo_keys.direction_of(event) else return)}>
    <title>"A Drawing Worth Deducing"</title>
    <header>
      <hgroup>
        <h1>"A Drawing Worth " <em>"Deducing"</em></h1>
        <p>"Turn a small drawing into a shading puzzle that saves its surprise for last."</p>
      </hgroup>
      <div class="toolbar" role="group" aria-label="Start from">
        <span class="small-print">"Start from"</span>
        <button class="small" on.click={studio.redraw(Drawing.blank(studio.drawing.grid.side))}>
          "Blank page"
        </button>
        for sample in Sample.all {
          <button class="small" on.click={studio.redraw(sample.drawing())}>{sample.label}</button>
        }
      </div>
    </header>
    <div class="panels">
      <Editor/>
      <Preview/>
      <div class="side-panels"><Tuner/><Sender/></div>
    </div>
    <toasts.ToastList/>
  </main>
}
