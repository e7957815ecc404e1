/* The finished picture, which is a tilted photo with its words. It has three layouts, and a later
   one here takes over from an earlier. */

.reveal { display: grid; justify-items: center; gap: 1.5rem; padding-top: 0.5rem; }

.photo {
  --photo-margin: 1.5rem;
  padding: var(--photo-margin);
  background: #fff;
  box-shadow: 0 18px 40px -14px rgb(60 40 10 / 0.45);
  rotate: -1.5deg;
}

.photo h2 {
  margin: 1.1rem 0 0;
  outline: none;
  color: #23253d;
  font: italic 500 1.55rem/1.25 var(--font-heading);
  text-align: center;
  white-space: pre-line;
}
.photo h2 span { display: block; }
.photo .caption { margin-bottom: 0.4rem; font-size: 1.15rem; }

/* 1. The words are under the picture. Those, the header and the button get 19rem of the height. */
.photo { width: min(100%, max(18rem, 100dvh - 19rem)); }

/* 2. On a sideways phone that would leave the picture too small, so the rest has to be scrolled
   to. */
@media screen and (pointer: coarse) and ((max-width: 48rem) or (max-height: 32rem))
  and (orientation: landscape) {
  .photo { width: min(100%, var(--sideways-board) + 2 * var(--photo-margin)); }
}

/* 3. With room to spare, as for the board in player.css, the words are beside the picture. */
@media screen and (pointer: coarse) and (max-height: 32rem)
  and (min-width: 35rem) and (min-aspect-ratio: 8/5) {
  .photo { display: flex; align-items: center; gap: 1.5rem; width: auto; }
  .photo canvas { flex: none; width: var(--sideways-board); }
  .photo h2 { margin: 0; }
}

/* Its arrival */

.confetti { position: fixed; inset: 0; overflow: hidden; pointer-events: none; }
.confetti i { position: absolute; top: -2rem; width: 0.7rem; height: 0.7rem; }

@media (prefers-reduced-motion: no-preference) {
  .photo { animation: arrive 0.7s cubic-bezier(0.2, 1.4, 0.4, 1); }
  .confetti i { animation: fall 2.8s ease-in; }
}

@keyframes arrive { from { rotate: 0deg; scale: 1.12; } }
@keyframes fall { to { translate: 3rem 115dvh; rotate: 700deg; } }

/* The photo is tilted, and arrives larger than it ends, which would widen a phone's page. */
@media screen and (pointer: coarse) and ((max-width: 48rem) or (max-height: 32rem)) {
  .player:has(.reveal) { overflow-x: clip; }
}
