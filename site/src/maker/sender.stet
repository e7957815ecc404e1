// The panel in which the maker adds some words, and gets the puzzle's link.
import browser
import icons { Icon }
import router
import widgets/toasts
import ../board/sheet { SheetDialog }
import ../rules/captions
import ../rules/drawing { all_surprises }
import ../rules/gift { Gift }
import ./studio

live gift = studio.puzzle.map(puzzle => {
  Gift {
    puzzle,
    title: studio.title.trim(),
    message: studio.message.trim(),
    captions: captions.to_send(puzzle.drawing, studio.captions),
    head_start: studio.head_start,
  }
})

live link = @gift.map(it => "{@page_address}#play={it.code()}")

var page_address = Text(window.location.href.cut('#').0)

action copy_link() {
  skip if running

  copied = @link else return
  if await Clipboard.write(copied) {
    toasts.show("The link is copied. It has the whole puzzle in it.", kind: :success)
  } else {
    toasts.show("This browser wouldn't copy it. Select the link and copy it by hand.", kind: :error)
  }
}

pub view Sender() {
  var is_printing = false

  <section class="panel" aria-labelledby="send-title">
    <h2 id="send-title"><span class="step">"4"</span>"Give it away"</h2>
    <label>
      "Title"
      <input
        placeholder="A puzzle for you"
        maxlength="60"
        value={studio.title}
        on.input={studio.set_title(value)}
      />
    </label>
    <CaptionFields/>
    <label>
      "Message, shown once it's solved"
      <textarea
        aria-label="Message"
        maxlength="160"
        rows="2"
        value={studio.message}
        on.input={studio.set_message(value)}
      ></textarea>
    </label>
    <div class="toolbar">
      <input aria-label="Link" readonly value={@link else ""}/>
      <button class="primary" disabled={@link is none} on.click={copy_link()}>
        <Icon name={icons.link}/>"Copy link"
      </button>
    </div>
    <div class="toolbar even">
      <button disabled={@gift is none} on.click={router.push("#play={(@gift else return).code()}")}>
        <Icon name={icons.puzzle}/>"Play it"
      </button>
      <button disabled={@gift is none} on.click={@is_printing = true}>
        <Icon name={icons.printer}/>"Print a sheet"
      </button>
    </div>
  </section>
  if @is_printing and @gift is some(gift) {
    <SheetDialog gift={gift} offers_answer={true} on.close={@is_printing = false}/>
  }
}

view CaptionFields() {
  <div class="caption-fields" role="group" aria-labelledby="captions-title">
    <span id="captions-title">"Captions, shown as each is found"</span>
    for surprise in all_surprises {
      is_empty = not studio.drawing.stages.has(surprise)
      <label class="surprise-{surprise}">
        <span class="part-swatch"></span>
        "{surprise}"
        <input
          aria-label="Caption for surprise {surprise}"
          maxlength="60"
          value={studio.captions[surprise - 1]}
          on.input={studio.set_caption(surprise, value)}
        />
        if is_empty and not studio.captions[surprise - 1].is_blank() {
          <small>"Surprise {surprise} is empty, so this isn't sent."</small>
        }
      </label>
    }
  </div>
}
