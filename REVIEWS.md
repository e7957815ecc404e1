# Reviews

## 2027-01-09, after the head start (89429f1)

Three bugs, all of layout. No wrong answer, panic or lost work was found. Cells are (row, column),
from 1. A phone here is Chromium's mobile emulation with touch, and no real one was tried.

### Bugs, worst first

**1. On a touch phone under 390 pixels wide, Start over is off the screen, and a caption can be too.**

- Input: open Cake's link on a 360 × 640 phone. In a test, that's `add_touch_screen()` and
  `resize(360, 740)` before `visit("/")`, and then "Play it".
- Right: the page fits the screen, as the test "both screens fit a phone" asks at that width with no
  touch screen. README.md also says that a caption "appears in view".
- Seen: the page is 390 wide. Start over spans 346 to 390, so none of its bin shows, and nothing
  suggests panning sideways to it. At 375 it's cut off too, and at 320 so is Undo. The maker's screen
  is 385 wide, and cuts off Redo.
- Also seen: play Nest at Steady on a 360 × 560 phone. Rightly mark all but surprise 2, and end with a
  tap on (8,2). "Someone new is on the way." starts 562 pixels down, so none of it shows. At 390 × 560
  it's in view.

**2. With Zoom on, two long captions can hide the cell that a hint frames.**

- Input: on Cake at Steady, loop rows 1 to 4 as surprise 1, the 4 as surprise 2 and the 0 as surprise
  3. Give the first two the captions "ONLY THREE CANDLES? WE RAN OUT OF ROOM FOR ALL THE OTHERS." and
  "YOU DON'T LOOK A DAY OVER FOUR, WHATEVER YOUR KNEES MAY SAY". On a 360 × 560 or 375 × 553 phone,
  rightly mark all but the 0, switch Zoom on, and tap Hint from the top of the page.
- Right: "a hint brings a framed cell into view" (README.md).
- Seen: that cell is wholly behind the captions, until the player scrolls. With the same words in
  lower case, or at 390 × 600, about a third of it is.

**3. A message of nine lines doesn't fit on Letter paper.**

- Input: open Nest, and type nine short lines as the message, such as a verse and who it's from. Print
  a sheet on upright Letter, with "Add a page with the answer".
- Right: two pages, since "The sheet fits upright A4 or Letter paper" (README.md).
- Seen: three, with the end of the message alone on the last. Eight lines fit, and eleven fit on A4.

### For the owner to decide

- **A head start can give the joke away, and the maker isn't told.** README.md allows this. On Cake at
  Steady, loop rows 5 to 13 and choose Three quarters. The report says "The surprise comes last. 0 of
  117 circled cells exposed early", but the link opens with 74 of those marked, and with most of the
  40 on show. Or loop rows 1 to 4 as surprise 1, and rows 6 to 12 of columns 3 to 11 as surprise 2.
  The link then opens with surprise 1 finished and its caption showing, under "The surprises come in
  order."
- **Changing only the circle drops a sample's words.** On Nest, choose Circle and tap (4,1). Both
  captions and the message are emptied, with no notice. README.md says that they go when the picture
  changes, and here the ink is the same.
- **A second click can skip the ending.** At 1024 × 768, "Solve it again" appears where Cake's (11,10)
  was. A double click on that cell as the last one goes straight back to the start. Undo recovers it.
  A single tap is safe.
- **Composing can be slower than README.md's 25 seconds.** This takes 33, at Tricky with links off
  after one "Try other clues". Nothing took a minute.

      #@o..#..#@.#@#. #@#.#@####..@.. #o#..#@#..#@.## #...#.#####...# #...o.###@o@@@o
      #@#o.#....o.##@ @.oo@...@#oo.o. ##...@##@..#..# @#.#@.o#....#.# .#....@.@.o@.o@
      .@..o.##@#.o... .#.##.o..@#@.#@ .o###@@#o....o@ o#o#..o@...#o.# @.@..o.@.o.o.#@

### What else was tried

All of it was on the built site in Chromium, served from a subfolder, and nothing else went wrong.

- 400 random drawings of up to 15 × 15, with up to three surprises, at random levels and kinds of clue.
  Each link had the very drawing and only the chosen kinds, and opened with as many marks as its maker
  was told. That count was also right for every sample, at each level and head start.
- For 120 of those, a solver written for this review agreed on the one answer, the number of rounds,
  the exposed count, and each cell of the head start as it's painted.
- Two tabs on one link, Back to a page that the browser had kept, killing the browser and reopening
  it, storage that's full or blocked, and another drawing while one is being composed.
- Hints from a mistake to the end, Start over twice, "Solve it again" and Undo, a stroke that leaves
  the canvas, and links that are cut short or have something added.
- Emoji, markup and an input method in the title, and printing a long title in dark mode.
