@import "stet/look";

@palette { color: #d2432f; gray: warm; buttons: ink }

:root {
  --font-heading: "Iowan Old Style", "Palatino Linotype", Palatino, Georgia, "Liberation Serif", serif;
  --radius: 10px;
  --surprise: light-dark(#d2432f, #ff8570);
}

@media screen {
  html, body { background: light-dark(#f7f1e5, #100e0c); }
}

canvas { display: block; width: 100%; aspect-ratio: 1; border-radius: 4px; }
canvas.touchable { cursor: crosshair; touch-action: none; user-select: none; }
canvas.touchable.scrolls { touch-action: manipulation; }

.panel {
  display: flex;
  flex-direction: column;
  gap: 0.7rem;
  min-width: 0;
  padding: 1rem 1.1rem;
  border-radius: 14px;
  background: light-dark(#fff, #201d19);
  box-shadow: 0 1px 2px rgb(60 40 10 / 0.1), 0 8px 24px -12px rgb(60 40 10 / 0.25);
}

.panel h2 { display: flex; align-items: center; gap: 0.55rem; margin: 0; font-size: 1.2rem; }
.panel p { margin: 0; }

.step {
  display: grid;
  flex: none;
  place-items: center;
  width: 1.6rem;
  height: 1.6rem;
  border-radius: 50%;
  background: var(--foreground);
  color: var(--background);
  font: 700 0.85rem var(--font-sans);
}

.toolbar { display: flex; align-items: center; gap: 0.4rem; }
.toolbar .end { margin-inline-start: auto; }
.toolbar select { width: auto; }
.small-print { color: var(--muted-foreground); font-size: 0.85rem; }

/* The maker's screen */

/* Its width is limited by the window's height, so that both boards fit without scrolling. */
.maker { max-width: max(72rem, 200dvh - 13.7rem); margin: auto; padding: 1rem 1.25rem; }
.maker > header {
  display: flex;
  flex-wrap: wrap;
  align-items: center;
  justify-content: space-between;
  gap: 0.5rem 1rem;
  margin-bottom: 0.9rem;
}
.maker > header p { margin: 0; }
.maker > header .toolbar { flex-wrap: wrap; }
h1 em { color: var(--surprise); }
.panels { display: grid; grid-template-columns: 1fr 1fr 19.5rem; gap: 1rem; }
.toolbar input { flex: 1; min-width: 0; }
.toolbar.even > * { flex: 1; }
.panel textarea { min-height: 3.6rem; resize: none; }

.caption-fields { display: grid; gap: 0.3rem; font-size: 0.875rem; font-weight: 500; }
.caption-fields label { grid-template-columns: auto auto 1fr; align-items: center; gap: 0 0.4rem; }
.caption-fields :is(input, small) { grid-column: 3; }

.panel > .toolbar:first-of-type { min-height: 2.5rem; }

/* It has room for four lines, and for each of several surprises, so that the time-lapse doesn't jump
   whenever clues are chosen. */
#report { display: grid; min-height: 4.6rem; }
#report.for-2 { min-height: 6.7rem; }
#report.for-3 { min-height: 7.8rem; }
.share { display: block; }

.verdict {
  display: flex;
  align-items: center;
  gap: 0.5rem;
  padding: 0.15rem 0.7rem;
  border-radius: 8px;
  background: var(--muted);
  font-size: 0.88rem;
  line-height: 1.2;
}

.verdict svg { flex: none; }
.verdict.kept { background: light-dark(#e2f4e8, #1d3a2b); color: light-dark(#14582f, #a8e6bf); }
.verdict.spoiled { background: light-dark(#ffeec7, #4a3610); color: light-dark(#6b4200, #ffd98a); }

.placeholder {
  display: grid;
  place-items: center;
  aspect-ratio: 1;
  padding: 2rem;
  border: 2px dashed var(--border);
  border-radius: 8px;
  color: var(--muted-foreground);
  text-align: center;
}

/* The surprises have much the same colors here as on a board. */
.surprise-1 { --part: var(--surprise); }
.surprise-2 { --part: light-dark(#a142e0, #cf94f7); }
.surprise-3 { --part: light-dark(#1f9d45, #5fd183); }
.part-swatch { flex: none; width: 0.7em; height: 0.7em; background: var(--part); }

/* The time-lapse */

.rest { --part: var(--foreground); }

#progress { display: flex; gap: 0 0.9rem; font-variant-numeric: tabular-nums; }
#progress :first-child { margin-inline-end: auto; }

/* Several surprises' figures have fixed places, so that the slider stays put as they grow. */
#progress:has(.circled + .circled) { display: grid; grid-template-columns: 1fr 1fr; }

#progress :is(.rest, .circled)::before {
  content: "";
  display: inline-block;
  width: 0.6em;
  height: 0.6em;
  margin-inline-end: 0.35em;
  background: var(--part);
}

.timeline { flex: 1; min-width: 0; }
.timeline input { display: block; width: 100%; height: 1rem; min-height: 0; margin: 0; }
.chart { display: flex; align-items: end; gap: 1px; height: 1.75rem; margin-inline: 0.5rem; }
.chart > div { display: flex; flex: 1; flex-direction: column; }
.chart > .ahead { opacity: 0.28; }
.chart :is(.rest, .circled) { background: var(--part); }

/* The difficulty */

.side-panels { display: grid; gap: 1rem; }
.segmented.fill { display: flex; width: 100%; }
.segmented.fill > * { flex: 1; }
.head-start { display: grid; gap: 0.3rem; }
#head-start-title { font-size: 0.875rem; font-weight: 500; }

/* It keeps its room while clues are chosen, so that the controls below it stay put. */
.head-start .chosen { min-height: 2lh; }
.kinds { display: grid; gap: 0.35rem; }
.kinds label {
  display: flex;
  align-items: center;
  gap: 0.55rem;
  font-size: 0.88rem;
  font-weight: 400;
}
.kinds .number { margin-inline-start: auto; }
.clue-glyph {
  flex: none;
  width: 1.9rem;
  height: 1.9rem;
  border-radius: 2px;
  outline: 1px solid #fff;
  background: #fff;
  color: #23253d;
}
.clue-glyph text {
  fill: currentColor;
  stroke: none;
  font: 700 9px var(--font-sans);
  text-anchor: middle;
}

/* The player's screen */

.player { max-width: 72rem; margin: auto; padding: 1rem 1.25rem; overflow-wrap: anywhere; }
.player > header {
  display: flex;
  flex-wrap: wrap;
  align-items: baseline;
  justify-content: space-between;
  gap: 0 1rem;
  margin-bottom: 0.8rem;
}

/* The board is as large as it can be while all of it stays in the window. */
.desk {
  display: grid;
  grid-template-columns: minmax(0, max(22rem, 100dvh - 9.5rem)) 21rem;
  justify-content: center;
  align-items: start;
  gap: 1rem;
}

.zoom-frame > div { position: relative; }
.zoom-frame.zoomed { aspect-ratio: 1; overflow: auto; overscroll-behavior-x: contain; }

/* Zoom enlarges a board even if its cells were big enough already. */
.zoom-frame.zoomed > div { width: 125%; }
#sought-cell { position: absolute; scroll-margin: 0.5rem; pointer-events: none; }
.zoom-switch label { flex: none; }

/* The switch is for small screens, but it stays for as long as it's on. */
.zoom-switch:not(:has(:checked)) { display: none; }

@media (max-width: 48rem), (max-height: 32rem) {
  .zoom-switch:not(:has(:checked)) { display: flex; }
}

/* A caption comes after the board and keeps room for a scroll bar, so that it never moves the board.
   It sticks to the window's edge if its own place is out of view. */
@media (pointer: fine) { html:has(.desk) { scrollbar-gutter: stable; } }
.desk > .side-panels { display: flex; flex-direction: column; align-self: stretch; }
.earned-captions { position: sticky; inset-block: 0.5rem; z-index: 1; }
.earned-captions:not(:has(p)) { position: absolute; }

.earned-captions:has(p) {
  padding: 0.6rem 1.1rem;
  border-radius: 14px;
  background: var(--foreground);
  color: var(--background);
  font: italic 500 1.2rem/1.25 var(--font-heading);
}

.earned-captions p { margin: 0.2rem 0; }

.hint { background: light-dark(#ffeec7, #4a3610); }
.hint button { background: var(--card); }
.player nav { gap: 1.25rem; }
.maker > header button, .reveal > button {
  background: var(--card);
  box-shadow: 0 1px 2px rgb(60 40 10 / 0.18);
}
.swatch {
  width: 0.95em;
  height: 0.95em;
  border: 1.5px solid #888;
  border-radius: 3px;
  background: #fff;
}
.dark-swatch { background: #23253d; }
.legend {
  display: grid;
  gap: 0.7rem;
  margin: 0;
  padding: 0;
  font-size: 0.92rem;
  line-height: 1.35;
}
.legend li { display: flex; gap: 0.7rem; margin: 0; }
.legend .clue-glyph { width: 2.5rem; height: 2.5rem; }

.reveal { display: grid; justify-items: center; gap: 1.5rem; padding-top: 0.5rem; }

.photo {
  width: min(100%, max(18rem, 100dvh - 19rem));
  padding: 1.5rem;
  background: #fff;
  box-shadow: 0 18px 40px -14px rgb(60 40 10 / 0.45);
  rotate: -1.5deg;
}

.photo h2 {
  margin: 1.1rem 0 0;
  outline: none;
  color: #23253d;
  font: italic 500 1.55rem/1.25 var(--font-heading);
  text-align: center;
  white-space: pre-line;
}
.photo h2 span { display: block; }
.photo .caption { margin-bottom: 0.4rem; font-size: 1.15rem; }
.confetti { position: fixed; inset: 0; overflow: hidden; pointer-events: none; }
.confetti i { position: absolute; top: -2rem; width: 0.7rem; height: 0.7rem; }

@media (prefers-reduced-motion: no-preference) {
  .photo { animation: arrive 0.7s cubic-bezier(0.2, 1.4, 0.4, 1); }
  .confetti i { animation: fall 2.8s ease-in; }
}

@keyframes arrive { from { rotate: 0deg; scale: 1.12; } }
@keyframes fall { to { translate: 3rem 115dvh; rotate: 700deg; } }

/* The printable sheet */

.paper { background: #fff; color: #000; overflow-wrap: anywhere; }
.paper h1 { margin: 0 0 0.3rem; font-size: 2rem; text-align: center; }
.paper > p { margin: 0; text-align: center; }
.paper canvas { width: min(100%, 16cm); margin: 0.8rem auto 1rem; }
.paper .legend { max-width: 16cm; margin: auto; gap: 0.4rem; }
.paper .legend li { align-items: center; }
.paper .caption { margin-bottom: 0.3rem; font: italic 1.15rem var(--font-heading); }
.paper .message { font: italic 1.5rem var(--font-heading); white-space: pre-line; }

@media screen {
  dialog.sheets { width: min(42rem, 100vw - 1rem); max-width: none; background: var(--muted); }
  .sheet-controls { flex-wrap: wrap; }
  .paper { margin-top: 1rem; padding: 5%; box-shadow: 0 1px 4px rgb(0 0 0 / 0.2); }
  .paper canvas { max-width: 48dvh; }
}

@media print {
  /* The maker's screen shows the answer, so none of it may be left behind the sheet. */
  main:has(.sheets) :not(:has(.sheets), .sheets, .sheets *) { display: none; }
  dialog.sheets { display: block; }
  .sheet-controls { display: none; }
  .paper + .paper { break-before: page; }
}

/* Narrow screens */

@media screen and (max-width: 72rem) {
  .panels { grid-template-columns: 1fr 1fr; }
  .panels > .side-panels { grid-column: 1 / -1; grid-template-columns: subgrid; }
}

@media screen and (max-width: 48rem) {
  .panels { grid-template-columns: minmax(0, 1fr); }
  .desk { display: flex; flex-direction: column; align-items: stretch; }
  .desk > .side-panels { display: contents; }
  html:has(.earned-captions p):not(:has(.hint)) { scroll-padding-bottom: 7rem; }
  .maker, .player { padding-inline: 0.5rem; }
  .panel { padding-inline: 0.6rem; }
  main > header { padding-inline: 0.6rem; }
}

/* Phones, which have a touch screen and so larger buttons */

@media screen and (pointer: coarse) {
  /* Where a board's tools wouldn't fit in a row, each has its icon above its name. */
  .tools { container-type: inline-size; flex-wrap: wrap; gap: 0.15rem; }

  @container (max-width: 23.5rem) {
    .tools button:not(.icon) {
      flex-direction: column;
      gap: 0.1rem;
      min-width: 2.75rem;
      padding: 0 0.4rem;
      font-size: 0.75rem;
      line-height: 1;
    }
  }

  /* A hint takes the captions' place, and sticks as they did. */
  .hint { position: sticky; inset-block: 0.5rem; z-index: 1; }
  .desk:has(.hint) .earned-captions:has(p) { position: static; order: 1; z-index: auto; }
  .hint ~ .panel { order: 1; }

  /* Scrolling back to the board brings its tools too, and so the hint's own place beside them. */
  #whole-board { scroll-margin-top: 4.5rem; }

  @media (max-width: 48rem), (max-height: 32rem) {
    /* A board leaves just room for its tools in the window. */
    main { --board: calc(100dvh - 4rem); }
    .zoom-frame, .panels .panel :is(canvas, .placeholder) {
      width: min(100%, var(--board));
      margin-inline: auto;
    }

    .segmented.fill > * { gap: 0.25rem; padding-inline: 0.2rem; font-size: 0.875rem; }

    /* A caption or a hint can only stick within its parent, so that's the whole screen. */
    .player:has(.desk) { display: flex; flex-direction: column; gap: 1rem; }
    .player:has(.desk) > header { margin-bottom: -0.2rem; }
    .desk, .desk > .side-panels { display: contents; }

    /* The finished picture is tilted, and arrives larger than it ends. */
    .player:has(.reveal) { overflow-x: clip; }

    /* Two of the maker's boards side by side would be too small. */
    @media (max-aspect-ratio: 9/5) {
      .panels { grid-template-columns: minmax(0, 1fr); }
    }

    @media (orientation: landscape) {
      .photo { width: min(100%, 76dvh + 3rem); }
      .paper canvas { max-width: 76dvh; }
    }

    /* With room beside the player's board, it has the window's height and all else goes there. */
    @media (min-width: 35rem) and (min-aspect-ratio: 8/5) {
      .player:has(.desk) {
        position: relative;
        min-height: calc(var(--board) + 8rem);
        padding-inline: calc(var(--board) + 3.2rem) 0.5rem;
      }

      .desk > .panel {
        position: absolute;
        inset: 0.25rem auto auto 0.5rem;
        gap: 0.4rem;
        width: calc(var(--board) + 2.2rem);
        padding: 0.3rem 1.1rem 0.6rem;
      }

      .photo { display: flex; align-items: center; gap: 1.5rem; width: auto; }
      .photo canvas { flex: none; width: 76dvh; }
      .photo h2 { margin: 0; }
    }
  }

  @media (max-height: 32rem) {
    .earned-captions:has(p) { padding-inline: 0.6rem; font-size: 1rem; }
  }
}
