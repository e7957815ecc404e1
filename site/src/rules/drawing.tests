import ./helpers { drawn, jumbled_drawing, random_drawing }

test "each symbol says whether its cell is shaded, and which surprise it's in" {
  drawing = drawn(".# o@")
  expect drawing.shaded == [false, true, false, true]
  expect drawing.stages == [0, 0, 1, 1]
  expect drawn("bB cC") == Drawing { ..drawing, stages: [2, 2, 3, 3] }
}

test "a drawing's text reads back the same" (side: Side, seed: Int) {
  drawing = each(random_drawing(side, seed), jumbled_drawing(side, seed))
  expect Drawing.parse(drawing.to_text()) == drawing
}

test "text that isn't a square of the symbols is refused" {
  expect Drawing.parse(each("", "..", ".. .", ".. .x", ".. .. ..")) is none
}

test "resizing keeps the picture and its circle in the middle" {
  small = drawn("#.. .@. ..o")
  expect small.resized(5) == drawn("..... .#... ..@.. ...o. .....")
  expect small.resized(5).resized(3) == small
  expect small.resized(1) == drawn("@")
}

test "a larger grid adds only blank cells, and going back loses nothing" (
  a: Side,
  b: Side,
  seed: Int,
) {
  small = each(random_drawing(min(a, b), seed), jumbled_drawing(min(a, b), seed))
  large = small.resized(max(a, b))
  expect large.shaded_count() == small.shaded_count()
  expect large.circled_count() == small.circled_count()
  expect large.resized(min(a, b)) == small
}

test "an empty surprise is skipped, and none is renumbered" {
  expect drawn("C. .o").surprises() == [1, 3]
  expect drawn("C.. .B. ..o").resized(1).surprises() == [2]
}

test "each piece of each surprise starts at its first cell, and a corner doesn't join two" {
  drawing = drawn("o.oB ooo. .b.o bb.c")
  expect piece_starts(drawing.grid, drawing.stages) == [0, 3, 9, 11, 15]
}
