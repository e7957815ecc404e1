import ./helpers { drawn, random_drawing }

test "each symbol says whether its cell is shaded, and whether it's circled" {
  drawing = drawn(".# o@")
  expect drawing.shaded == [false, true, false, true]
  expect drawing.circled == [false, false, true, true]
}

test "a drawing's text reads back the same" (side: Side, seed: Int) {
  drawing = random_drawing(side, seed)
  expect Drawing.parse(drawing.to_text()) == drawing
}

test "text that isn't a square of the four symbols is refused" {
  expect Drawing.parse(each("", "..", ".. .", ".. .x", ".. .. ..")) is none
}

test "resizing keeps the picture and its circle in the middle" {
  small = drawn("#.. .@. ..o")
  expect small.resized(5) == drawn("..... .#... ..@.. ...o. .....")
  expect small.resized(5).resized(3) == small
  expect small.resized(1) == drawn("@")
}

test "a larger grid adds only blank cells, and going back loses nothing" (
  a: Side,
  b: Side,
  seed: Int,
) {
  small = random_drawing(min(a, b), seed)
  large = small.resized(max(a, b))
  expect large.shaded_count() == small.shaded_count()
  expect large.circled_count() == small.circled_count()
  expect large.resized(min(a, b)) == small
}
