import ./helpers { drawn }

test "only the captions of surprises that have cells are sent, and none changes its number" {
  expect to_send(drawn("#o .C"), [" One ", "Unused", "Three"]) == ["One", "", "Three"]
}

test "the finished picture skips a surprise that's empty, or that has no caption" {
  expect in_order(drawn("Co .b"), ["One", "", "Three"]) == ["One", "Three"]
  expect in_order(drawn("C. .b"), ["Unused", "Two", "Three"]) == ["Two", "Three"]
}
