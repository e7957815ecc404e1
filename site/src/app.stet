import ./maker/editor { Editor }
import ./maker/preview { Preview }

view Page() {
  <main class="maker">
    <h1>"A Drawing Worth Deducing"</h1>
    <div class="panels"><Editor/><Preview/></div>
  </main>
}
