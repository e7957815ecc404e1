import ./helpers { drawn }

test "only the captions of surprises that have cells are sent, and none changes its number" {
  expect to_send(drawn("#o .C"), [" One ", "Unused", "Three"]) == ["One", "", "Three"]
}
