/* src/player/in_view.stet keeps the player's cursor and hints in view. This has just the part of
   that job which code can't do, since it happens while the player or the browser is scrolling. */

/* The captions stick to the window's edge if their own place is out of view. */
.earned-captions.cover { position: sticky; inset-block: 0.5rem; z-index: 1; }

/* They never move the board. They come after it, take up no gap while there are none, and have room
   kept for the scroll bar that they might bring. */
.earned-captions:not(.cover) { position: absolute; }
@media (pointer: fine) { html:has(.desk) { scrollbar-gutter: stable; } }

/* On a touch screen a hint takes the captions' place, and sticks as they did. */
@media screen and (pointer: coarse) {
  .hint { position: sticky; inset-block: 0.5rem; z-index: 1; }
  .desk:has(.hint) .earned-captions.cover { position: static; order: 1; z-index: auto; }
  .hint ~ .panel { order: 1; }
}

/* When Tab moves the focus, the browser scrolls to it without asking in_view.stet, and could leave
   it behind the captions. A style can't measure those, so 7rem allows for three lines of them. It's
   also the least that in_view.stet keeps clear here. */
@media screen and (max-width: 48rem) {
  html:has(.earned-captions.cover):not(:has(.hint)) { scroll-padding-bottom: 7rem; }
}

/* These are the boxes that in_view.stet scrolls to, and only a style can give one a margin for
   that. The board's brings its tools too, and so the hint's own place beside them. */
#sought-cell { position: absolute; scroll-margin: 0.5rem; pointer-events: none; }
@media screen and (pointer: coarse) { #whole-board { scroll-margin-top: 4.5rem; } }
