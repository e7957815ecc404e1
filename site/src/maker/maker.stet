// The screen on which a puzzle is made.
import ./editor { Editor }
import ./preview { Preview }
import ./tuner { Tuner }

pub view Maker() {
  <main class="maker">
    <h1>"A Drawing Worth Deducing"</h1>
    <div class="panels"><Editor/><Preview/><div class="side-panels"><Tuner/></div></div>
  </main>
}
