/* The printable sheet, which is previewed in a dialog. */

.paper { background: #fff; color: #000; overflow-wrap: anywhere; }
.paper h1 { margin: 0 0 0.3rem; font-size: 2rem; text-align: center; }
.paper > p { margin: 0; text-align: center; }
.paper canvas { width: min(100%, 16cm); margin: 0.8rem auto 1rem; }
.paper .legend { max-width: 16cm; margin: auto; gap: 0.4rem; }
.paper .legend li { align-items: center; }
.paper .caption { margin-bottom: 0.3rem; font: italic 1.15rem var(--font-heading); }
.paper .message { font: italic 1.5rem var(--font-heading); white-space: pre-line; }

/* The preview's board has under half the height, so that its heading and its legend show too. */
@media screen {
  dialog.sheets { width: min(42rem, 100vw - 1rem); max-width: none; background: var(--muted); }
  .sheet-controls { flex-wrap: wrap; }
  .paper { margin-top: 1rem; padding: 5%; box-shadow: 0 1px 4px rgb(0 0 0 / 0.2); }
  .paper canvas { max-width: 48dvh; }
}

/* On a sideways phone that would be too small. */
@media screen and (pointer: coarse) and ((max-width: 48rem) or (max-height: 32rem))
  and (orientation: landscape) {
  .paper canvas { max-width: var(--sideways-board); }
}

@media print {
  /* The maker's screen shows the answer, so none of it may be left behind the sheet. */
  main:has(.sheets) :not(:has(.sheets), .sheets, .sheets *) { display: none; }
  dialog.sheets { display: block; }
  .sheet-controls { display: none; }
  .paper + .paper { break-before: page; }
}
