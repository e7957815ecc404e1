import ./maker/editor { Editor }

view Page() {
  <main class="maker">
    <h1>"A Drawing Worth Deducing"</h1>
    <div class="panels"><Editor/></div>
  </main>
}
