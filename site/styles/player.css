/* The player's screen, until the puzzle is solved. Its notes are the captions, the hint and the
   instructions. Just one of the first three layouts applies, and the fourth adds to the third. */

.player { max-width: 72rem; overflow-wrap: anywhere; }
.player > header { align-items: baseline; gap: 0 1rem; margin-bottom: 0.8rem; }
.player nav { gap: 1.25rem; }

/* 1. Neither narrow nor a phone: the notes are at the right of the board.

   The board is as large as it can be while all of it stays in the window, with its header and its
   tools. That's when its panel's width is 9.5rem less than the window's height. */
@media print, (width > 48rem) and ((height > 32rem) or (not (pointer: coarse))) {
  .desk {
    display: grid;
    grid-template-columns: minmax(0, max(22rem, 100dvh - 9.5rem)) 21rem;
    justify-content: center;
    align-items: start;
    gap: 1rem;
  }

  .notes { display: flex; flex-direction: column; align-self: stretch; gap: 1rem; }
}

/* 2. Narrow, with no touch screen: the notes are below the board, which has the whole width. A note
   can only stick within its parent, so that's the desk. */
@media screen and (max-width: 48rem) and (not (pointer: coarse)) {
  .desk { display: flex; flex-direction: column; gap: 1rem; }
  .notes { display: contents; }
}

/* 3. A phone: the notes are below the board, which also fits the height. The title may take much of
   the window, so here a note's parent is the whole screen. */
@media screen and (pointer: coarse) and ((max-width: 48rem) or (max-height: 32rem)) {
  .player:has(.desk) { display: flex; flex-direction: column; gap: 1rem; }
  .desk, .notes { display: contents; }
  .zoom-frame { width: min(100%, var(--phone-board)); margin-inline: auto; }

  /* With the gap, this leaves as much under the header as the other layouts do. */
  .player:has(.desk) > header { margin-bottom: -0.2rem; }
}

/* 4. A sideways phone with room to spare: the board is taken out of that column, and put at its
   left. The board is about as wide as the window is high, so 35rem and 8/5 together leave the
   column at least 13rem for its words. */
@media screen and (pointer: coarse) and (max-height: 32rem)
  and (min-width: 35rem) and (min-aspect-ratio: 8/5) {
  .player:has(.desk) {
    --panel-width: calc(var(--phone-board) + 2 * 1.1rem);
    position: relative;
    padding-inline: calc(var(--panel-width) + 1rem) 0.5rem;

    /* The panel takes up no room of its own, so this keeps some for it, its tools and its Zoom. */
    min-height: calc(var(--phone-board) + 8rem);
  }

  .desk > .panel {
    position: absolute;
    inset: 0.25rem auto auto 0.5rem;
    gap: 0.4rem;
    width: var(--panel-width);
    padding: 0.3rem 1.1rem 0.6rem;
  }
}

/* The brushes */

.swatch {
  width: 0.95em;
  height: 0.95em;
  border: 1.5px solid #888;
  border-radius: 3px;
  background: #fff;
}
.dark-swatch { background: #23253d; }

/* Zoom */

.zoom-frame > div { position: relative; }
.zoom-frame.zoomed { aspect-ratio: 1; overflow: auto; overscroll-behavior-x: contain; }

/* Zoom enlarges a board even if its cells were big enough already. */
.zoom-frame.zoomed > div { width: 125%; }
.zoom-switch label { flex: none; }

/* The switch is for a narrow or short window, but it stays for as long as it's on. */
@media (width > 48rem) and (height > 32rem) {
  .zoom-switch:not(:has(:checked)) { display: none; }
}

/* How the captions and a hint look. in_view.css says where they go. */

.earned-captions:has(p) {
  padding: 0.6rem 1.1rem;
  border-radius: 14px;
  background: var(--foreground);
  color: var(--background);
  font: italic 500 1.2rem/1.25 var(--font-heading);
}

.earned-captions p { margin: 0.2rem 0; }

/* A short phone has little height to spare for them. */
@media screen and (pointer: coarse) and (max-height: 32rem) {
  .earned-captions:has(p) { padding-inline: 0.6rem; font-size: 1rem; }
}

.hint { background: light-dark(#ffeec7, #4a3610); }
.hint button { background: var(--card); }
