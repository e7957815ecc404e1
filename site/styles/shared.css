/* What both screens have: the page, boards, panels, toolbars and legends. */

:root {
  --font-heading: "Iowan Old Style", "Palatino Linotype", Palatino, Georgia, "Liberation Serif", serif;
  --radius: 10px;
  --surprise: light-dark(#d2432f, #ff8570);

  /* On a phone, a board is at most the window's height, less the room for its tools. */
  --phone-board: calc(100dvh - 4rem);

  /* On a sideways phone every board has at least three quarters of the window's height. This is
     just over that, for those that share it with their words: the finished picture and the
     sheet. */
  --sideways-board: 76dvh;
}

@media screen {
  html, body { background: light-dark(#f7f1e5, #100e0c); }
}

main > header { display: flex; flex-wrap: wrap; justify-content: space-between; }
.maker, .player { margin: auto; padding: 1rem 1.25rem; }
.small-print { color: var(--muted-foreground); font-size: 0.85rem; }

/* These buttons are on the page itself, and not in a panel. */
.maker > header button, .reveal > button {
  background: var(--card);
  box-shadow: 0 1px 2px rgb(60 40 10 / 0.18);
}

/* Boards */

canvas { display: block; width: 100%; aspect-ratio: 1; border-radius: 4px; }
canvas.touchable { cursor: crosshair; touch-action: none; user-select: none; }
canvas.touchable.scrolls { touch-action: manipulation; }

/* Panels */

.panel {
  display: flex;
  flex-direction: column;
  gap: 0.7rem;
  min-width: 0;
  padding: 1rem 1.1rem;
  border-radius: 14px;
  background: light-dark(#fff, #201d19);
  box-shadow: 0 1px 2px rgb(60 40 10 / 0.1), 0 8px 24px -12px rgb(60 40 10 / 0.25);
}

.panel h2 { display: flex; align-items: center; gap: 0.55rem; margin: 0; font-size: 1.2rem; }
.panel p { margin: 0; }

/* A narrow window gives most of its margins to the board. */
@media screen and (max-width: 48rem) {
  .maker, .player { padding-inline: 0.5rem; }
  .panel, main > header { padding-inline: 0.6rem; }
}

/* Toolbars */

.toolbar { display: flex; align-items: center; gap: 0.4rem; }
.toolbar .end { margin-inline-start: auto; }
.toolbar select { width: auto; }
.toolbar input { flex: 1; min-width: 0; }
.toolbar.even > * { flex: 1; }
.panel > .toolbar:first-of-type { min-height: 2.5rem; }

/* On a touch screen, a board's tools need 23.5rem to fit in a row. With less, each has its icon
   above its name. */
@media screen and (pointer: coarse) {
  .tools { container-type: inline-size; flex-wrap: wrap; gap: 0.15rem; }

  @container (max-width: 23.5rem) {
    .tools button:not(.icon) {
      flex-direction: column;
      gap: 0.1rem;
      min-width: 2.75rem;
      padding: 0 0.4rem;
      font-size: 0.75rem;
      line-height: 1;
    }
  }
}

/* Pictures of the kinds of clue */

.clue-glyph {
  flex: none;
  width: 1.9rem;
  height: 1.9rem;
  border-radius: 2px;
  outline: 1px solid #fff;
  background: #fff;
  color: #23253d;
}
.clue-glyph text {
  fill: currentColor;
  stroke: none;
  font: 700 9px var(--font-sans);
  text-anchor: middle;
}

.legend {
  display: grid;
  gap: 0.7rem;
  margin: 0;
  padding: 0;
  font-size: 0.92rem;
  line-height: 1.35;
}
.legend li { display: flex; gap: 0.7rem; margin: 0; }
.legend .clue-glyph { width: 2.5rem; height: 2.5rem; }
