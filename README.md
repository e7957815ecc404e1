# A Drawing Worth Deducing

Turn a small black-and-white drawing into a shading puzzle that saves its surprise for last. It's a
web page written in Stet, with no server. Stet's pages are experimental, and this one has only been
tried in Chromium.

1. **Draw** on a grid of up to 15 × 15, and **circle** the part that gives the joke away.
2. **Watch** a time-lapse of it being solved, under a report of how many circled cells come early.
3. **Set the difficulty,** choose which kinds of clue to use, or try another set of clues.
4. **Give it away** as a link, which has hints and ends with your message, or as a printed sheet.

The boards also take the arrow keys, Space and Shift+Space. Your drawing and a player's marks are
kept in the browser.

    stet run --watch    # serves it at http://127.0.0.1:8080 (needs Node 22.15 or later)
    stet test           # runs the tests, most of the page's in Chromium
    stet prove          # proves the claims
    stet release        # writes the site to site/dist, to host in any folder

## The clues

| Clue | What it says |
|-|-|
| A number in a cell | How many cells are shaded in the 3 × 3 block around it, including its own |
| Numbers beside a line | The lengths of that row's or column's shaded runs, in order |
| A stitch, or a letter | The two cells are the same color |
| A dot | The cell's own color. It's only used when no other allowed clue will do |

The composer first leads the solver through the rest, with clues that say nothing about the circle.
Then it looks for a way into the circle that needs the last cell to be found.

## What "early" means

The brief leaves this open, so here is what the page does. Its solver works in rounds, and never
guesses. In each round it makes every deduction that follows from one clue and what it already
knew. If there's none, it compares overlapping counts, which only Tricky puzzles need. A circled
cell is **exposed** if it's found before, or in the same round as, the last cell outside the circle.

That's an expected order. Someone who guesses, or follows one thread and neglects the others, can
get into the circle sooner.

## The rules, and how they're checked

**Proved,** for calls that return:

- **The solution is the drawing.** Every puzzle has exactly one picture that fits its clues, and
  that's its drawing, cell for cell. The solver gets there by forced moves alone. This holds for a
  puzzle that's opened from a link too (`puzzle.stet`, `solver.stet`).
- **The drawing is never altered.** The composer's puzzle has the very drawing and circle that it
  was given. Circling never changes the ink, and the pen never moves the circle (`composer.stet`,
  `gesture.stet`).
- **The count of exposed cells is exact** for the solver's recorded rounds. A circled cell that's
  known in any frame while the rest has a gap is always counted (`exposure.stet`).
- **A player is judged fairly.** A puzzle counts as solved exactly when its shading matches the
  drawing. No clue is called broken while the marks are all right, and a cell that a hint calls
  wrong is wrong (`play.stet`, `hint.stet`).

**Only tested:**

- Which cells make up a block, a row or a column. The proofs take those as given.
- That the composer always finishes. Its clues are checked on every call, and it would stop with an
  error before it showed a bad puzzle.
- That the surprise does come last. It does for each sample at each level, and for the random
  drawings that were tried. With a kind of clue turned off it often doesn't, and the report says so.
- That the solver finds each cell in the earliest round it can, against trying every 3 × 3 picture.
- That Gentle and Steady never need counts to be compared, and that hints follow from a player's
  marks and keep to the solver's order.
- That a link brings back the same puzzle and words, and that a damaged one is refused.
- All that the page shows. Tests read the cells, some clues and the orange frames back from the
  canvas, and compare the report with the time-lapse's own frames.

## Limits

- A link holds the drawing and the message. They aren't readable at a glance, but aren't encrypted.
- A screen reader is told the cell under the cursor and its mark, but not the clues.
- Composing usually takes under a second, in a worker. Tricky on 15 × 15 noise with no links took
  about four.

## The code

site/src/rules has the rules, with no page in them. board paints a canvas and takes strokes, and
maker and player are the two screens.

It uses Stet's look, icons, dialog, toasts, shortcuts and extra/undo. It leaves extra/gestures and
extra/zoomable, since a drag here draws and mustn't pan, and widgets/tabs, since the tools and
levels are toggles with no panels of their own.
