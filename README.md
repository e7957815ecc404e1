# A Drawing Worth Deducing

This web page turns your own small black-and-white drawing into a shading puzzle, such as one for a
friend's birthday. You circle the part that gives away the joke, and the page chooses clues that lead
a solver through the rest first. You can watch a time-lapse of it being solved, set the difficulty,
and give it away as a link or as a printed sheet.

It's written in Stet, and has no server. Stet's pages are experimental, and this one has only been
tried in Chromium.

## Try it

You need Stet, and Node 22.15 or later. Start the page from this folder:

    stet run --watch

1. Open http://127.0.0.1:8080. On a first visit it shows a cake with its "40" circled, and reports
   "The surprise comes last. 0 of 35 circled cells exposed early."
2. Under "Head start", choose **Half**. It says "The player starts with 52 of 169 cells marked."
3. Type `For Sam` as the title, and press **Copy link**. It says "The link is copied. It has the whole
   puzzle in it."
4. Open that link in a new tab. The puzzle is headed "For Sam", and its instructions end with "52 of
   169 cells marked".
5. Solve it, or press **Hint** and **Mark it for me** until it's done. The finished picture says "Forty
   looks good on you. Happy birthday!"

That link only works on your own machine. To make links that you can send, run `stet release`, and
host site/dist in any folder. `stet prove` proves the claims, and `stet test --scripts` runs the tests,
which need Chromium and Python.

## What is proved

These rules must always hold, and they're proved for every input. The proofs are about the answers
that the code in site/src/rules gives. It's only tested that an answer always comes, and that the
page gives each rule the right input and then shows, speaks, sends or saves its answer.

- **The solution is the drawing.** Every puzzle has exactly one picture that fits its clues, and
  that's its drawing, cell for cell. This holds for a puzzle that's opened from a link too
  (`puzzle.stet`).
- **The drawing is never altered.** The composer, which chooses the clues, returns the very drawing
  and surprises that it was given. Circling never changes the ink, and the pen never moves a
  surprise. Circling one surprise only moves cells into it, or uncircles its own (`composer.stet`,
  `gesture.stet`).
- **The solver misses nothing, and never guesses.** It works in rounds. A round finds a cell exactly
  when all the pictures that fit one clue and the marks so far agree on it. If there's no such cell,
  it does the same for each two counts (`deduction.stet`, `solver.stet`, `puzzle.stet`).
- **The count of exposed cells is exact,** in all and for each surprise. A circled cell is *exposed* if
  it's found before, or in the same round as, the last cell that's uncircled or in a lower-numbered
  surprise. So it includes any that the time-lapse shows while an earlier part is unfinished. The
  figures under each frame are exact too (`exposure.stet`, `tally.stet`).
- **A link opens what the maker saw.** A puzzle's code reads back as the same drawing, surprises,
  clues, rounds, title, captions, message and head start. That's for words of up to 65,535 bytes,
  far more than the fields hold (`gift.stet`).
- **A head start never marks a circled cell, earns a caption or solves the puzzle,** and all of its
  marks are right. It gives as many of the time-lapse's first rounds as fit in the chosen share of the
  grid, find no circled cell and still leave a shaded cell to find. That may be no rounds, and None
  marks nothing (`head_start.stet`).
- **A caption waits for its surprise.** Until the puzzle is solved, it shows exactly while every
  uncircled cell, and every cell of its surprise and the lower-numbered ones, is rightly marked. That
  includes blank cells. An empty surprise's caption isn't shown or put in a link (`captions.stet`).
- **A player is judged fairly.** A puzzle counts as solved exactly when its shading matches the
  drawing. A clue is judged broken exactly when no way of filling in the unmarked cells could meet
  it, and so never while the marks are all right (`play.stet`).
- **A hint is right.** If any mark is wrong, it names a wrong one. Otherwise it gives unmarked cells
  their colors in the drawing. Those follow from the one or two clues that it names and the player's
  own marks, and no cell of an earlier round is still unmarked. There's a hint until every cell is
  marked rightly (`hint.stet`).
- **The pen, the eraser and a player's brush change only the cells on their path.** The path joins
  the middles of the cells in which the pointer was seen, and reaches half a cell to each side. The
  pen and the eraser miss no cell in which it was seen (`stroke.stet`, `gesture.stet`, `play.stet`).
- **The maker's Undo and Redo lose no drawing.** A change leaves the old drawing one step back. It
  only drops what could have been redone, and steps beyond the last 1,000 (`history.stet`).
- **Start over clears the marks only after a yes.** That's proved of the function that does its
  clearing, by Stet's experimental model of a page (site/src/app.stet). That the button clears them
  in no other way is only tested.
- **A screen reader gets a cell's own clues.** Those are all that are in it or beside its row or
  column, and no others (`speech.stet`).
- **No dot could simply go.** Without any one of a composed puzzle's dots, the level's solver gets
  stuck or exposes more (`composer.stet`, `dots.stet`).
- **Clues point to the right cells.** A block is the cells within one row and one column of its
  center, and a line is one whole row or column, in order (`grid.stet`). No two links have the same
  letter (`puzzle.stet`).

It's **checked on every call** that the composer's clues are true, can be solved and have room for
their letters. The page would stop with an error before it showed a bad puzzle, and the same check
refuses a made-up link. So a proof about "every puzzle" is about those that passed. The check is
proved to accept any set of up to 450 clues that meets those three conditions.

## What is only tested

Everything else is only tested, including the rules in the next section. These tests matter most.

- **The surprise does come last,** for each sample at each level, and nearly always for a circle in
  one piece. It usually doesn't for scattered cells or with links turned off, and often doesn't with
  another kind of clue off. The report then says so.
- **Several surprises come in order** in at least 97 of 100 random drawings at each level. That's with
  every kind of clue, and each surprise in one piece of four cells or more, with both colors. Where
  most drawings have one that's tiny or all one color, it's at least 90.
- **The composer always finishes,** passes its check and keeps to the chosen kinds of clue. Nothing
  panics, and only Tricky needs counts to be compared. Checksums notice if a saved drawing would get
  other clues, and so another link.
- **The clues that are drawn and spoken are the proved ones.** Tests read every number, letter, stitch
  and dot back from the pixels of the sheet, the player's board and the time-lapse. They know the
  shapes of DejaVu Sans, so they may fail where the system's font is another. Others turn a screen
  reader's words back into clues, but no real screen reader has been tried.
- **The page passes on what the rules say.** The link has the maker's latest puzzle, and opens with as
  many marks as its maker was told. The report agrees with the time-lapse's own frames, and a damaged
  link is refused.
- **Pointing works as it should.** Tests check which cell the pointer is in, that a quick stroke has
  no gaps, which cells a loop encloses, and which buttons draw.
- **The layouts fit.** Tests measure phones in 22 sizes with the longest words, on Chromium's simulated
  touch screen. No real phone has been tried.
- **Work outlasts a crash.** Tests only check that it's saved in the area that Stet restores.
  test/lost_canvas.py really crashes Chromium's graphics, and compares every pixel of each board.
- **Slow models agree** with the solver's rounds on grids of every size, and with head starts, red
  clues and the choice of dots on small ones, in case a claim says the wrong thing.

## The other rules

### Drawing

- A grid has up to 15 × 15 cells, and up to three surprises, numbered in the order of the joke.
- Circle starts on surprise 1. A loop replaces the chosen surprise alone, and takes its cells from
  the others. A tap puts a cell in it, or uncircles one that's already in it. An empty surprise is
  skipped, and none is renumbered. Undo, saving and resizing keep each cell's surprise.
- The maker's boards give each surprise its own color, and put its number on each of its pieces. On
  the drawing, a screen reader is told a cell's surprise.
- With two or more surprises, the report gives the total exposed and then each one's count, and the
  time-lapse's figures and chart show each apart. A lone surprise gets the same clues and report
  whatever its number.
- SPEC.md leaves "early" open, and the report goes by the solver's order. Someone who guesses, or
  follows one thread and neglects the others, can get into a surprise sooner. The report says so
  wherever it gives a count, and gives no second figure.
- Each surprise may have a caption of up to 60 characters. An empty surprise's caption is kept for
  the maker. The finished picture and the sheet's answer page have the other captions in order, and
  then the message. The sheet's puzzle page has none.
- A sample's message and captions go when its ink or even just its circles change, since "Forty"
  would be wrong on a 30. Words that the maker wrote stay.
- The head start is None, Half or Three quarters, and is None at first. It's saved, and stays when
  the drawing changes. With any but None, the maker is told how many cells the player starts with. It
  affects neither the clues nor the sheet.

### Clues

| Clue | What it says |
|-|-|
| A number in a cell | How many cells are shaded in the 3 × 3 block around it, including its own |
| Numbers beside a line | The lengths of that row's or column's shaded runs, in order |
| A stitch, or a letter | The two cells are the same color |
| A dot | The cell's own color |

- The composer first leads the solver through the rest, with clues that say nothing about any
  surprise. Then it takes each surprise in turn, and looks for a way in that needs the last cell
  before it, with clues that say nothing about the later ones.
- A dot is the last resort. It stays only if no one allowed clue in its place would let the level's
  solver finish with no more exposed.
- A puzzle has at most twelve lettered links, and two letters in a cell. No letters are held back for
  the surprises, so the rest may use them all.
- On every board and on paper, a white dot is a ring round pure white and a dark one is solid,
  whatever the cell's mark. On a shaded cell a dark dot is gray, so that it shows. No dot or letter
  overlaps a number, since a count that shares its cell with one is set smaller.

### Playing

- A clue is red exactly while it's broken. A board that has the focus takes the arrow keys, Space and
  Shift+Space, on either screen.
- A head start's marks, both shaded and blank, are ordinary ones that the player may change or clear.
  They count toward a caption, and aren't a step of Undo.
- A caption appears wholly in view without moving the board, and a screen reader is told it. On a
  touch screen, the captions give up their place while there's a hint. Until the puzzle is solved,
  nothing else shows where the surprises are, or how many.
- On any touch screen, zoomed or not, each tap on Hint leaves a framed cell, the hint's words and its
  button all in view and uncovered. The page scrolls for that, and to show as much of the board as it
  can.
- Zoom makes cells at least 36 pixels wide. Its switch is there in any window that's at most 768
  pixels wide or 512 high, and is off again after a reload. While it's on, a finger's drag moves the
  board and marks nothing, and a tap marks one cell. The keyboard's cursor stays in view, and a hint
  brings a framed cell into view.
- Start over goes back to the head start, or to no marks if there's none, and doesn't ask if the
  marks are just those. Escape keeps the marks, and Undo takes a clearing back. "Solve it again" goes
  back there too, and never asks.
- A screen reader is told the row, column and mark of the cell under the cursor, and then its clues,
  or that it has none. It's told each link's other cell, and which clues are broken. A hint says where
  its clues and its framed cells are. It's told nothing that a sighted player can't see.

### Phones

A phone here has a touch screen, is at least 320 pixels each way, and is small enough to have the
Zoom switch.

- Neither screen is wider than the window, and every control is whole. Where a board's tools wouldn't
  fit in a row, each has its icon above its name.
- With Zoom off, no board is taller than the window, run lengths included. Sideways, each has at
  least three quarters of its height. That goes for the finished picture and the sheet's preview too.
  A swipe beside a board scrolls the page.
- Sideways, where there's room, the player's board is at the left, and the title, captions, hint and
  instructions are beside it. The finished picture's words are then beside it too.

### What is kept

- The maker's work and a player's marks are kept in the browser, even if it crashes. Each link has
  its own marks, and each head start its own link.
- Every change to the drawing is a step of the maker's Undo, even one by a sample or a smaller grid.
  Those steps are saved, and every tab shares them. They don't cover the title, captions, message or
  settings.
- Older links and saved work still open, with their players' marks and their steps of Undo. One from
  before surprises had numbers has its circle as surprise 1, and one from before head starts has
  None. An older link's head start follows today's rule, but marks that its player has saved stay.
- If the browser restarts its graphics, every board comes back by itself, as it was.

## Limits

- A link holds the drawing, the captions and the message. They aren't readable at a glance, but
  aren't encrypted.
- Some orders can't be had. A link never changes color, so an all-black surprise may have no way on
  to an all-white one that's far off. The report then counts what's exposed.
- With links alone, the three levels may give the same puzzle.
- Swapping several clues at once isn't tried, so another puzzle for the same drawing may have fewer
  dots.
- Composing usually takes under a second, in a worker. The slowest that's been found takes about
  33 seconds, which is accepted. It's Tricky with links off, on 15 × 15 of noise with scattered circled
  cells. Several surprises get more attempts, so a large Tricky puzzle can take several seconds where
  they can't be put in order.
- Solving needs only the shading, so a player may finish without marking a surprise that has no ink.
- A double click on the last cell can land on "Solve it again". Undo takes that back.
- While Zoom is on, the run lengths scroll with the board, so they may be out of view. While it's
  off, a pinch on the board marks cells.
- Chromium gives a board any touch within about 10 pixels of it. So on an upright phone, only the
  outer half of the narrow strip beside a board scrolls the page.
- A board takes keys only once it has the focus.
- The notice for "Copy link" can cover "Print a sheet".
- The sheet's puzzle fits upright A4 or Letter paper. On A5, or sideways, it runs onto a second page.
  A message of many lines can run the answer onto another page.
- The browser counts an emoji as two or more of a title's or a caption's 60 characters.
- Words are laid out left to right, whatever their script.
- The page ships no font, so its boards use the system's.
- Forced colors hide the chart and the swatches.

## The code

| Where | What it has |
|-|-|
| site/src/rules | The rules, with no page in them. Their lemmas are in its proofs folder |
| site/src/board | The canvas, which is painted and takes strokes, and the printed sheet |
| site/src/maker, site/src/player | The two screens |
| site/styles | A style sheet for each part, with its layouts. Begin at site/style.css |

A file's tests are beside it. Those that cross both screens are at the top of site/src, by subject.
Shared helpers are in the three files whose names end in `helpers.tests`. The slow models, the clue
reader and the clue listener are kept apart from the code that they check, and should stay so.

The page uses Stet's look, icons, dialog, toasts, shortcuts and, for the player, extra/undo. The maker
has a history of its own, since that one can't be saved. It leaves extra/gestures and extra/zoomable,
since a drag here usually draws, and extra/zoomable would take the arrow keys and double taps from
the board. It also leaves widgets/toasts for captions, since those last as long as the marks do, and
widgets/tabs, since the tools, levels and head starts are toggles with no panels of their own.
