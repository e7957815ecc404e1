/* The maker's screen. It has three columns, two or one, and a later layout here takes over from an
   earlier. */

/* Three columns, in a window over 72rem wide: the drawing, the time-lapse and the two side panels.

   The screen's width is limited by the window's height, so that both boards fit without scrolling.
   The header, the report and the slider leave the time-lapse all but 21.05rem of that height.
   Beside the boards and the side panels, the margins, gaps and padding come to 8.9rem. */
.maker {
  --tallest-board: calc(100dvh - 21.05rem);
  --side-width: 19.5rem;
  max-width: max(72rem, 2 * var(--tallest-board) + var(--side-width) + 8.9rem);
}

.panels { display: grid; grid-template-columns: 1fr 1fr var(--side-width); gap: 1rem; }
.side-panels { display: grid; gap: 1rem; }

/* Two columns, where a third would leave the boards too small. The side panels go below them. */
@media screen and (max-width: 72rem) {
  .panels { grid-template-columns: 1fr 1fr; }
  .side-panels { grid-column: 1 / -1; grid-template-columns: subgrid; }
}

/* One column, in a narrow window. A short phone gets it too, unless it's wider than 9/5 of its
   height. Only then do two boards side by side each have three quarters of that height. */
@media screen and (max-width: 48rem),
  screen and (pointer: coarse) and (max-height: 32rem) and (max-aspect-ratio: 9/5) {
  .panels { grid-template-columns: minmax(0, 1fr); }
}

/* In any of them, a phone's boards fit its height. */
@media screen and (pointer: coarse) and ((max-width: 48rem) or (max-height: 32rem)) {
  .panels .panel :is(canvas, .placeholder) {
    width: min(100%, var(--phone-board));
    margin-inline: auto;
  }
}

/* The header */

.maker > header { align-items: center; gap: 0.5rem 1rem; margin-bottom: 0.9rem; }
.maker > header p { margin: 0; }
.maker > header .toolbar { flex-wrap: wrap; }
h1 em { color: var(--surprise); }

/* What several panels have */

.step {
  display: grid;
  flex: none;
  place-items: center;
  width: 1.6rem;
  height: 1.6rem;
  border-radius: 50%;
  background: var(--foreground);
  color: var(--background);
  font: 700 0.85rem var(--font-sans);
}

/* The surprises have much the same colors here as on a board. */
.surprise-1 { --part: var(--surprise); }
.surprise-2 { --part: light-dark(#a142e0, #cf94f7); }
.surprise-3 { --part: light-dark(#1f9d45, #5fd183); }
.part-swatch { flex: none; width: 0.7em; height: 0.7em; background: var(--part); }

.segmented.fill { display: flex; width: 100%; }
.segmented.fill > * { flex: 1; }

/* A phone's larger buttons would be too wide for three in a row. */
@media screen and (pointer: coarse) and ((max-width: 48rem) or (max-height: 32rem)) {
  .segmented.fill > * { gap: 0.25rem; padding-inline: 0.2rem; font-size: 0.875rem; }
}

/* The report */

/* It has room for four lines, and for each of several surprises, so that the time-lapse doesn't
   jump whenever clues are chosen. */
#report { display: grid; min-height: 4.6rem; }
#report.for-2 { min-height: 6.7rem; }
#report.for-3 { min-height: 7.8rem; }
.share { display: block; }

.verdict {
  display: flex;
  align-items: center;
  gap: 0.5rem;
  padding: 0.15rem 0.7rem;
  border-radius: 8px;
  background: var(--muted);
  font-size: 0.88rem;
  line-height: 1.2;
}

.verdict svg { flex: none; }
.verdict.kept { background: light-dark(#e2f4e8, #1d3a2b); color: light-dark(#14582f, #a8e6bf); }
.verdict.spoiled { background: light-dark(#ffeec7, #4a3610); color: light-dark(#6b4200, #ffd98a); }

/* The time-lapse */

.placeholder {
  display: grid;
  place-items: center;
  aspect-ratio: 1;
  padding: 2rem;
  border: 2px dashed var(--border);
  border-radius: 8px;
  color: var(--muted-foreground);
  text-align: center;
}

.rest { --part: var(--foreground); }

#progress { display: flex; gap: 0 0.9rem; font-variant-numeric: tabular-nums; }
#progress :first-child { margin-inline-end: auto; }

/* Several surprises' figures have fixed places, so that the slider stays put as they grow. */
#progress:has(.circled + .circled) { display: grid; grid-template-columns: 1fr 1fr; }

#progress :is(.rest, .circled)::before {
  content: "";
  display: inline-block;
  width: 0.6em;
  height: 0.6em;
  margin-inline-end: 0.35em;
  background: var(--part);
}

.timeline { flex: 1; min-width: 0; }
.timeline input { display: block; width: 100%; height: 1rem; min-height: 0; margin: 0; }
.chart { display: flex; align-items: end; gap: 1px; height: 1.75rem; margin-inline: 0.5rem; }
.chart > div { display: flex; flex: 1; flex-direction: column; }
.chart > .ahead { opacity: 0.28; }
.chart :is(.rest, .circled) { background: var(--part); }

/* The difficulty */

.head-start { display: grid; gap: 0.3rem; }
#head-start-title { font-size: 0.875rem; font-weight: 500; }

/* It keeps its room while clues are chosen, so that the controls below it stay put. */
.head-start .chosen { min-height: 2lh; }
.kinds { display: grid; gap: 0.35rem; }
.kinds label {
  display: flex;
  align-items: center;
  gap: 0.55rem;
  font-size: 0.88rem;
  font-weight: 400;
}
.kinds .number { margin-inline-start: auto; }

/* The words that are sent */

.panel textarea { min-height: 3.6rem; resize: none; }

.caption-fields { display: grid; gap: 0.3rem; font-size: 0.875rem; font-weight: 500; }
.caption-fields label { grid-template-columns: auto auto 1fr; align-items: center; gap: 0 0.4rem; }
.caption-fields :is(input, small) { grid-column: 3; }
