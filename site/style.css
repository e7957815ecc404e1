/* Each part of the page has a sheet in styles/, which holds all of that part's layouts. A query
   can't be given a name, so the sheets write these out:

   narrow   At most 48rem (768 pixels) wide, which is too little for a board with a panel beside it.
   short    At most 32rem (512 pixels) high, as a phone is when it's held sideways.
   touch    `pointer: coarse`, for which Stet's look makes every control larger.
   phone    A touch screen that's narrow or short.

   The layouts that go by these are for screens, and a page that's printed gets the widest. */

@import "stet/look";
@import "./styles/shared.css";
@import "./styles/maker.css";
@import "./styles/player.css";
@import "./styles/in_view.css";
@import "./styles/reveal.css";
@import "./styles/sheet.css";

@palette { color: #d2432f; gray: warm; buttons: ink }
