# Reviews

## 2027-01-09, after the head start (89429f1)

Three bugs, all of layout. No wrong answer, panic or lost work was found. Cells are (row, column),
from 1. A phone here is Chromium's mobile emulation with touch, and no real one was tried.

### Bugs, worst first

**1. On a touch phone under 390 pixels wide, Start over is off the screen, and a caption can be too.**

- Input: open Cake's link on a 360 × 640 phone. In a test, that's `add_touch_screen()` and
  `resize(360, 740)` before `visit("/")`, and then "Play it".
- Right: the page fits the screen, as the test "both screens fit a phone" asks at that width with no
  touch screen. README.md also says that a caption "appears in view".
- Seen: the page is 390 wide. Start over spans 346 to 390, so none of its bin shows, and nothing
  suggests panning sideways to it. At 375 it's cut off too, and at 320 so is Undo. The maker's screen
  is 385 wide, and cuts off Redo.
- Also seen: play Nest at Steady on a 360 × 560 phone. Rightly mark all but surprise 2, and end with a
  tap on (8,2). "Someone new is on the way." starts 562 pixels down, so none of it shows. At 390 × 560
  it's in view.

**2. With Zoom on, two long captions can hide the cell that a hint frames.**

- Input: on Cake at Steady, loop rows 1 to 4 as surprise 1, the 4 as surprise 2 and the 0 as surprise
  3. Give the first two the captions "ONLY THREE CANDLES? WE RAN OUT OF ROOM FOR ALL THE OTHERS." and
  "YOU DON'T LOOK A DAY OVER FOUR, WHATEVER YOUR KNEES MAY SAY". On a 360 × 560 or 375 × 553 phone,
  rightly mark all but the 0, switch Zoom on, and tap Hint from the top of the page.
- Right: "a hint brings a framed cell into view" (README.md).
- Seen: that cell is wholly behind the captions, until the player scrolls. With the same words in
  lower case, or at 390 × 600, about a third of it is.

**3. A message of nine lines doesn't fit on Letter paper.**

- Input: open Nest, and type nine short lines as the message, such as a verse and who it's from. Print
  a sheet on upright Letter, with "Add a page with the answer".
- Right: two pages, since "The sheet fits upright A4 or Letter paper" (README.md).
- Seen: three, with the end of the message alone on the last. Eight lines fit, and eleven fit on A4.

### For the owner to decide

- **A head start can give the joke away, and the maker isn't told.** README.md allows this. On Cake at
  Steady, loop rows 5 to 13 and choose Three quarters. The report says "The surprise comes last. 0 of
  117 circled cells exposed early", but the link opens with 74 of those marked, and with most of the
  40 on show. Or loop rows 1 to 4 as surprise 1, and rows 6 to 12 of columns 3 to 11 as surprise 2.
  The link then opens with surprise 1 finished and its caption showing, under "The surprises come in
  order."
- **Changing only the circle drops a sample's words.** On Nest, choose Circle and tap (4,1). Both
  captions and the message are emptied, with no notice. README.md says that they go when the picture
  changes, and here the ink is the same.
- **A second click can skip the ending.** At 1024 × 768, "Solve it again" appears where Cake's (11,10)
  was. A double click on that cell as the last one goes straight back to the start. Undo recovers it.
  A single tap is safe.
- **Composing can be slower than README.md's 25 seconds.** This takes 33, at Tricky with links off
  after one "Try other clues". Nothing took a minute.

      #@o..#..#@.#@#. #@#.#@####..@.. #o#..#@#..#@.## #...#.#####...# #...o.###@o@@@o
      #@#o.#....o.##@ @.oo@...@#oo.o. ##...@##@..#..# @#.#@.o#....#.# .#....@.@.o@.o@
      .@..o.##@#.o... .#.##.o..@#@.#@ .o###@@#o....o@ o#o#..o@...#o.# @.@..o.@.o.o.#@

### What else was tried

All of it was on the built site in Chromium, served from a subfolder, and nothing else went wrong.

- 400 random drawings of up to 15 × 15, with up to three surprises, at random levels and kinds of clue.
  Each link had the very drawing and only the chosen kinds, and opened with as many marks as its maker
  was told. That count was also right for every sample, at each level and head start.
- For 120 of those, a solver written for this review agreed on the one answer, the number of rounds,
  the exposed count, and each cell of the head start as it's painted.
- Two tabs on one link, Back to a page that the browser had kept, killing the browser and reopening
  it, storage that's full or blocked, and another drawing while one is being composed.
- Hints from a mistake to the end, Start over twice, "Solve it again" and Undo, a stroke that leaves
  the canvas, and links that are cut short or have something added.
- Emoji, markup and an input method in the title, and printing a long title in dark mode.

## 2027-01-09, a second look (51d487f)

Three more bugs, all in what's shown. No wrong answer, panic or lost work was found. The first
review's bugs weren't tried again, since no code has changed. Phones were emulated, as before.

### Bugs, worst first

**1. On a small phone held sideways, most of the board is off the screen, and a swipe to reach it
marks cells.**

- Input: open Cake's link at Steady on a 667 × 375 or 740 × 360 phone, and swipe up from the bottom of
  the screen. Or, on a fresh link, take three hints with "Mark it for me", and tap Hint again.
- Right: the player can see the grid or easily get to the rest of it, and Hint shows something.
  style.css means the board to be "as large as it can be while all of it stays in the window", and at
  844 × 390 it's 317 pixels high.
- Seen: at 667 × 375 the board is 632 high, and under four of its 13 rows show. The swipe scrolls
  nothing, and shades four cells. Past the toolbar, only a strip of 18 pixels at each side scrolls the
  page. The Zoom switch, which would free the finger, is under the board, 788 pixels down. The fourth
  hint seems to do nothing, since its frames start 728 pixels down and its words 843. The maker's
  board is as large, and the same swipe draws on it.

**2. The board goes blank when the browser restarts its graphics process.**

- Input: open Cake's link in Chromium with an accelerated canvas, and send `Browser.crashGpuProcess`
  by the DevTools protocol. This stands for a driver's reset, or a phone that takes its memory back.
  With no GPU, start Chromium with `--use-angle=swiftshader --enable-unsafe-swiftshader
  --ignore-gpu-blocklist --enable-gpu-rasterization`.
- Right: the puzzle is shown again, as the rest of the page is. The canvas did get `contextrestored`.
- Seen: six seconds later there's an empty white panel, with no grid or clue. A click on it brings the
  board back.

**3. Words in a right-to-left script have their last punctuation at the wrong end.**

- Input: on Cake, type `מזל טוב!` as the message, and add the answer page to the sheet. Or solve the
  link with the message `מזל טוב! את בת 40.`
- Right: the "!" or "." comes at the left, where a Hebrew sentence ends.
- Seen: it's at the right, before the first word. A title that goes on in English, such as
  `יום הולדת שמח, Sam!`, has its two parts in the wrong order too.

### For the owner to decide

- **On a short upright phone, a hint's words are off the screen.** At 375 × 553 and 360 × 560, Hint
  frames its cells, but its reason and "Mark it for me" are below the fold, and nothing points there.
- **With Zoom off, a pinch marks cells.** At 390 × 664, spreading two fingers on the board enlarged
  nothing and shaded four cells. With Zoom on, it enlarges the page and marks none.
- **A surprise with no ink can be skipped.** On Cake at Steady, loop rows 1 to 4 of columns 1 to 3. The
  report says "The surprise comes last", but a player who follows the hints gets the finished picture
  with none of those 12 cells marked, since solving needs only the shading.
- **The notice for "Copy link" covers "Print a sheet",** at 1400 × 900, 1920 × 950 and 390 × 664. A
  click meant for the button lands on the notice, which can then stay for as long as the pointer does.
- **The arrow keys and Space do nothing on a link that's just been opened,** until the board is clicked
  or tabbed to. The instructions don't say so.
- **In forced colors (Windows' high contrast), the time-lapse's chart is invisible,** and so are the
  swatches beside its figures and the captions. The boards are fine.

### What else was tried

All of it was on the built site in Chromium, and nothing else went wrong.

- Undo's keys after the focused button has gone, and behind the sheet's dialog. 260 steps of a
  player's Undo. Shrinking the grid twice by the keyboard, growing it, and undoing all that.
- The worker's file missing, going offline after loading, an address with a query, and odd percent
  signs in a link. Opened from a file, the page says that it needs a server.
- Nine plain shapes at each level with Three quarters, such as a heart that's circled exactly, a lone
  cell, a frame, and all but one cell. None had a cell exposed. A time-lapse of 209 rounds.
- All 60 of Cake's hints with Zoom on, upright and sideways, each of which came into view. A long
  press, and "Play it" from the bottom of a phone's page.
- Typing in the middle of the title with 1,000 steps of Undo saved, and a stroke of 600 points on a
  15 × 15 Tricky puzzle, both with the processor slowed six times.
- Printing with all four kinds of clue and a long title in capitals, from a scrolled dialog, with a
  notice up, and from a phone. With the default margins, each took one page.
