# A Drawing Worth Deducing

Turn a small black-and-white drawing into a shading puzzle that saves its surprise for last. It's a
web page written in Stet, with no server. Stet's pages are experimental, and this one has only been
tried in Chromium.

1. **Draw** on a grid of up to 15 × 15, and **circle** up to three surprises, in the order of the joke.
2. **Watch** a time-lapse of it being solved, under a report of how many circled cells come early.
3. **Set the difficulty** and any head start, choose the kinds of clue, or try another set of clues.
4. **Give it away** as a link, which has hints, your captions and your message, or as a printed sheet.

A board that has the focus also takes the arrow keys, Space and Shift+Space. Your drawing and a
player's marks are kept in the browser, even if it crashes. So are your last 1,000 steps of Undo, which
every tab shares, and which lead back to a drawing that a sample or a smaller grid has replaced. A
sample's message and captions go when its ink or its circles change, since "Forty" would be wrong on
a 30. Those that you wrote stay.

    stet run --watch    # serves it at http://127.0.0.1:8080 (needs Node 22.15 or later)
    stet test           # runs the tests, most of the page's in Chromium
    stet prove          # proves the claims
    stet release        # writes the site to site/dist, to host in any folder

## Surprises and captions

- **Circle works on surprise 1, 2 or 3,** and starts on 1. A loop replaces that surprise alone, and
  takes its cells from the others. A tap puts a cell in it, or uncircles one that's already in it. An
  empty surprise is skipped, and none is renumbered. Undo, saving and resizing keep each cell's
  surprise.
- **The maker's boards** give each surprise its own color, and put its number on each of its pieces.
  On the drawing, a screen reader is told a cell's surprise.
- **With two or more,** the report gives the total exposed and then each one's count, and the
  time-lapse's figures and chart show each apart. With one, whatever its number, the clues and the
  report are those of a plain circle.
- **Each may have a caption** of up to 60 characters. An empty surprise's caption is kept for the
  maker, but isn't sent or printed. The finished picture and the sheet's answer page have all the
  captions in order, and then the message. The sheet's puzzle page has none.
- **Older links and saved work,** with their steps of Undo, open with their circle as surprise 1.
  Their players keep their marks.

## A head start

- **The maker chooses None, Half or Three quarters.** It's None at first and for older saved work.
  It's saved, and stays when the drawing changes. With any but None, the maker is told how many cells
  the player starts with.
- **The link opens with the time-lapse's first rounds marked,** both shaded and blank. It gives as
  many whole rounds as fit in that share of the grid's cells, which may be none.
- **It never solves the puzzle.** Solving needs only the shading, so a head start stops before the
  round that finds the last shaded cell, even if that round would fit. Otherwise a sparse drawing's
  link would open on the finished picture, and "Solve it again" would lead straight back there.
- **It never marks a circled cell,** and so never earns a caption. It stops before the first round
  that finds one, exposed or not. That may leave nothing marked, or only the surprises unmarked. A
  link that was sent before this rule follows it too, but keeps any marks that its player has saved.
- **Its marks are ordinary ones,** which the player may change or clear. They aren't a step of Undo.
  They count toward a caption, along with the player's own.
- **It changes neither the clues nor the sheet.** Each choice has its own link, and so its own
  player's marks. With None, the link is the one from before there were head starts.

## The clues

| Clue | What it says |
|-|-|
| A number in a cell | How many cells are shaded in the 3 × 3 block around it, including its own |
| Numbers beside a line | The lengths of that row's or column's shaded runs, in order |
| A stitch, or a letter | The two cells are the same color |
| A dot | The cell's own color. It's only used when no other allowed clue will do |

The composer first leads the solver through the rest, with clues that say nothing about any surprise.
Then it takes each surprise in turn, and looks for a way in that needs the last cell before it, with
clues that say nothing about the later ones. Last, it goes back over its dots. One stays only if,
without it, the level's solver would get stuck or expose more cells in all, and no other allowed clue
will do. That means no one clue in that dot's place, by the level's solver, with no more exposed. A
puzzle has at most twelve lettered links, and two letters in a cell. No letters are held back for the
surprises, so the rest may use them all.

On every board and on paper, a white dot is a ring round pure white and a dark one is solid, whatever
the cell's mark. On a shaded cell a dark dot is gray, so that it shows. No dot or letter overlaps a
number, since a count that shares its cell with one is set smaller.

If the browser restarts its graphics, every board comes back by itself, as it was.

## Playing

- **A clue is red** exactly when no way of filling in the unmarked cells could meet it.
- **A screen reader** is told the row, column and mark of the cell under the cursor, and then every
  clue there: its count, its row's and its column's run lengths, each link with the other cell's row
  and column, and its dot's color. It's told which of those are broken, or that there's no clue. A
  hint says where its clues and its framed cells are. It's told nothing that a sighted player can't
  see.
- **A caption shows** exactly while the player has rightly marked every uncircled cell, and every
  cell of its surprise and the lower-numbered ones. Blank cells have to be marked too, and other
  marks don't matter. It appears wholly in view without moving the board, unless a hint has its
  place on a touch screen, and a screen reader is told it. Until the puzzle is solved, nothing else
  shows where the surprises are, or how many. Solving still needs only the shading.
- **On a phone there's a Zoom switch,** for cells of at least 36 pixels. While it's on, a finger's
  drag moves the board and marks nothing, and a tap marks one cell. The keyboard's cursor stays in
  view, and a hint brings a framed cell into view. The switch is there in any window that's at most
  768 pixels wide or 512 high, and is off again after a reload.
- **Start over asks first,** and clears nothing until the player agrees. Escape keeps the marks, and
  Undo takes a clearing back. It goes back to the head start, or to no marks if there's none, and
  asks nothing if the marks are just those. "Solve it again" goes back there too, and never asks.

## On a phone

A phone here has a touch screen, is at least 320 pixels each way, and is small enough to have the
Zoom switch.

- **Neither screen is wider than the window,** and every control is whole. Where a board's tools
  wouldn't fit in a row, each has its icon above its name.
- **With Zoom off, no board is taller than the window,** run lengths included. Sideways, each has at
  least three quarters of its height. That goes for the finished picture and the sheet's preview too.
  A swipe beside a board scrolls the page.
- **Sideways, where there's room,** the player's board is at the left, and the title, captions, hint
  and instructions are beside it. So are the finished picture's words.
- **After each tap on Hint,** with Zoom on or off, a framed cell, the hint's words and its button are
  all in view and uncovered. The page scrolls for that, and to show as much of the board as it can.
  The captions give up their place until the hint has gone. This goes for a larger touch screen too.

## What "early" means

The brief leaves this open, so here is what the page does. Its solver works in rounds, and never
guesses. In each round it makes every deduction that follows from one clue and what it already
knew. If there's none, it compares overlapping counts, which only Tricky puzzles need. A circled
cell is **exposed** if it's found before, or in the same round as, the last cell that's uncircled or
in any lower-numbered surprise.

That's an expected order. Someone who guesses, or follows one thread and neglects the others, can
get into a surprise sooner. The report says so wherever it gives a count, and gives no second figure.

## The rules, and how they're checked

**Proved.** The files are in site/src/rules. These proofs are about the answers that the rules give.
It's only tested that an answer always comes, and that the page gives each rule the right input and
then shows, speaks, sends or saves its answer.

- **The solution is the drawing.** Every puzzle has exactly one picture that fits its clues, and
  that's its drawing, cell for cell. This holds for a puzzle that's opened from a link too
  (`puzzle.stet`).
- **Blocks and lines are what they seem.** A block is the cells within one row and one column of its
  center, and a line is one whole row or column, in order (`grid.stet`).
- **The solver misses nothing, and never guesses.** A round finds a cell exactly when all the
  pictures that fit one clue and the marks so far agree on it. If there's no such cell, it does the
  same for each two counts (`deduction.stet`, `solver.stet`, `puzzle.stet`).
- **The count of exposed cells is exact** for those rounds, in all and for each surprise. It includes
  every circled cell that the time-lapse shows while the rest or an earlier surprise is unfinished.
  The figures under each frame are exact too (`exposure.stet`, `tally.stet`).
- **The drawing is never altered.** The composer's puzzle has the very drawing and surprises that it
  was given. Circling never changes the ink, and the pen never moves a surprise. Circling one
  surprise only moves cells into it, or uncircles its own (`composer.stet`, `gesture.stet`).
- **A caption waits for its surprise.** Until the puzzle is solved, it shows exactly while that
  surprise and all that comes before it are rightly marked. An empty surprise's caption isn't shown
  or put in a link (`captions.stet`).
- **No dot could simply go.** Without any one of a composed puzzle's dots, the level's solver gets
  stuck or exposes more (`composer.stet`, `dots.stet`).
- **The pen, the eraser and a player's brush change only the cells on their path.** The path joins
  the middles of the cells in which the pointer was seen, and reaches half a cell to each side. The
  pen and the eraser miss no cell in which it was seen (`stroke.stet`, `gesture.stet`, `play.stet`).
- **A link opens what the maker saw.** A puzzle's code reads back as the same drawing, surprises,
  clues, rounds, title, captions, message and head start. That's for words of up to 65,535 bytes,
  far more than the fields hold (`gift.stet`).
- **A head start never marks a circled cell or earns a caption,** and every one of its marks is right.
  It gives as many of the time-lapse's first rounds as fit in the chosen share, find no circled cell
  and still leave a shaded cell to find, so it never solves the puzzle. None marks nothing
  (`head_start.stet`).
- **A player is judged fairly.** A puzzle counts as solved exactly when its shading matches the
  drawing. A clue is judged broken exactly when no way of filling in the unmarked cells could meet
  it, and so never while the marks are all right (`play.stet`).
- **A screen reader gets a cell's own clues:** all that are in it or beside its row or column, and no
  others (`speech.stet`). Their wording is only tested.
- **Start over clears the marks only after a yes.** That's proved of the code that does its clearing,
  by Stet's experimental model of a page (site/src/app.stet). That the button clears them in no other
  way is only tested. "Solve it again" clears them without asking.
- **A hint is right.** If any mark is wrong, it names a wrong one. Otherwise it gives unmarked cells
  their colors in the drawing. Those follow from the one or two clues that it names and the player's
  own marks, and no cell of an earlier round is still unmarked. There's a hint until every cell is
  marked rightly (`hint.stet`).
- **No two links have the same letter** (`puzzle.stet`).
- **The maker's Undo and Redo lose no drawing.** A change leaves the old drawing one step back. It
  only drops what could have been redone, and steps beyond the last 1,000 (`history.stet`). Undo
  doesn't cover the title, captions, message or settings.

**Checked on every call:** that the composer's clues are true, can be solved and have room for their
letters. It would stop with an error before it showed a bad puzzle, and the same check refuses a
made-up link. So a proof about "every puzzle" is about those that passed. The check is proved to
accept any set of up to 450 clues that meets those three conditions.

**Only tested:**

- That the composer always finishes, passes that check and keeps to the chosen kinds of clue, and
  that nothing panics.
- That no other allowed clue could take a dot's place, against trying every one. Swapping several
  clues at once isn't tried, so another puzzle for the same drawing may have fewer dots.
- That the surprise does come last. It does for each sample at each level, and nearly always for a
  circle in one piece. It usually doesn't for scattered cells or with links turned off, and often
  doesn't with another kind of clue off. The report then says so.
- That several surprises come in order. With every kind of clue and each in one piece, they do in at
  least 97 of 100 random drawings at each level, if each has both colors and four cells or more. Where
  most drawings have one that's tiny or all one color, it's at least 90.
- That a lone surprise has the clues and the link that it had before there could be several, against
  checksums from that page. That older links, marks and saved work still open.
- That a link opens with as many cells marked as its maker was told, and that Start over and "Solve it
  again" go back to them. That a head start is saved, isn't printed or undone, and with None leaves
  the link as it was.
- That a caption appears in view and doesn't move the board, in five sizes of window with no touch
  screen. The captions of the finished picture and the answer page, and the sample's.
- All that's said of phones: the screens' width, the boards' height, a swipe beside one, and that a
  caption or a hint is in view. Tests measure those in 22 sizes from 320 × 320 up, with the longest
  words. They and Zoom's use Chromium's simulated touch screen, and no real phone has been tried.
- That each kind of board comes back after Chromium's graphics process is crashed, by comparing every
  pixel. That's test/lost_canvas.py, which `stet test --scripts` runs, and which needs Python.
- That Gentle and Steady never need counts to be compared.
- That each kind of clue is red, and is spoken of as broken, just when it's judged so. For random
  marks on a 3 × 3 puzzle, that's compared with trying every picture.
- That a screen reader is told the clues that are drawn, and nothing more. Tests walk the board by
  the arrow keys, and turn the words back into clues. They read the page's status lines, and no real
  screen reader has been tried.
- Which cell the pointer is in, that a quick stroke has no gaps, which cells a loop encloses, and
  which buttons draw.
- That resizing and saving keep the drawing, and that every change to it is a step of Undo. The
  tests of a crash only check that work is saved in the area that Stet restores.
- That the page puts the maker's latest puzzle in the link, and that a damaged link is refused.
- **That the clues which are drawn are the proved ones.** Tests read every number, letter, stitch and
  dot back from the pixels of the sheet, the player's board and the time-lapse. One puzzle has 450
  clues, with every count, length of run and letter, and is read faded too. Each dot is read on each
  mark, and each count is checked to be clear of a dot and two letters. The reader knows the shapes
  of DejaVu Sans, so those tests may fail where the system's font is another.
- All else that the page shows, including a hint's words, the chart and the legend. Tests read the
  cells and the orange frames back from the canvas, and compare the report with the time-lapse's own
  frames.

The solver's rounds are also tested against a slow model on grids of every size, and head starts on
small ones, in case their claims say the wrong thing.

## Limits

- A link holds the drawing, the captions and the message. They aren't readable at a glance, but
  aren't encrypted.
- Some orders can't be had. A link never changes color, so an all-black surprise may have no way on
  to an all-white one that's far off. The report then counts what's exposed.
- As with the title, the browser counts an emoji as two or more of a caption's 60 characters.
- While Zoom is on, the run lengths scroll with the board, so they may be out of view.
- With links alone, the three levels may give the same puzzle.
- The page ships no font, so its boards use the system's.
- Composing usually takes under a second, in a worker. The slowest that's been found takes about
  33 seconds: Tricky with links off, on 15 × 15 of noise with scattered circled cells. That's accepted.
  Several surprises get more attempts, so where they can't be put in order, as with links off, a large
  Tricky puzzle can take several seconds. A checkerboard took twice as long with three surprises as
  with the same cells in one.
- The sheet's puzzle fits upright A4 or Letter paper. On A5, or sideways, it runs onto a second page.
- A message of many lines can run the answer onto another page.
- Words are laid out left to right, whatever their script.
- A sample's words also go when only its circles change.
- Solving needs only the shading, so a player may finish without marking a surprise that has no ink.
- With Zoom off, a pinch on the board marks cells.
- A board takes keys only once it has the focus.
- The notice for "Copy link" can cover "Print a sheet".
- Forced colors hide the chart and the swatches.
- A double click on the last cell can land on "Solve it again". Undo takes that back.
- Chromium gives a board any touch within about 10 pixels of it. So on an upright phone, only the
  outer half of the narrow strip beside a board scrolls the page.

## The code

site/src/rules has the rules, with no page in them, and its proofs folder has their lemmas. board
paints a canvas and takes strokes, and maker and player are the two screens.

It uses Stet's look, icons, dialog, toasts, shortcuts and, for the player, extra/undo. The maker has
a history of its own, since that one can't be saved. It leaves extra/gestures and extra/zoomable,
since a drag here usually draws. Zoom scrolls as any box does, where extra/zoomable would take the
arrow keys and double taps from the board. It also leaves widgets/toasts for captions, since those
last as long as the marks do, and widgets/tabs, since the tools, levels and head starts are toggles
with no panels of their own.
