import ./maker/editor { Editor }
import ./maker/preview { Preview }
import ./maker/tuner { Tuner }

view Page() {
  <main class="maker">
    <h1>"A Drawing Worth Deducing"</h1>
    <div class="panels"><Editor/><Preview/><div class="side-panels"><Tuner/></div></div>
  </main>
}
