// A puzzle's link ends in "#play=" and its code. Any other address opens the maker's screen.
import router
import site
import widgets/dialog
import ./maker/maker { Maker }
import ./player/player { Player }
import ./rules/gift { Gift }

// A link to a puzzle has to work wherever the site's folder is put.
const config = site.Config { base: "./" }

// Start over clears nothing until the player agrees.
claim before Player.start_over() { dialog.confirm returned true }

live code = router.fragment().strip_prefix("play=").map(rest => Text(rest))
live opened = Gift.from_code(@code else "")

view Page() {
  if @opened is some(gift) {
    <Player gift={gift} key={@code}/>
  } else if @code is not none {
    <main class="flow narrow">
      <h1>"This link is damaged"</h1>
      <p>
        "Part of it may have been cut off on its way to you. Ask whoever sent it to send it again."
      </p>
      <p><a href="#">"Make a puzzle of your own"</a></p>
    </main>
  } else {
    <Maker/>
  }
}
