import ./helpers { drawn }
import ./mark { marks_from }

test "only the captions of surprises that have cells are sent, and none changes its number" {
  expect to_send(drawn("#o .C"), [" One ", "Unused", "Three"]) == ["One", "", "Three"]
}

test "the finished picture skips a surprise that's empty, or that has no caption" {
  expect in_order(drawn("Co .b"), ["One", "", "Three"]) == ["One", "Three"]
  expect in_order(drawn("C. .b"), ["Unused", "Two", "Three"]) == ["Two", "Three"]
}

fn earned_by(drawing: Str, marks: Str) -> List<Text> {
  earned(drawn(drawing), ["One", "Two", "Three"], marks_from(marks))
}

test "a caption needs right marks on the rest, on its surprise and on the earlier ones" {
  expect earned_by(".@ bC", ".#??") == ["One"]
  expect earned_by(".@ bC", ".#.?") == ["One", "Two"]
  expect earned_by(".@ bC", each("?#.?", "##.?", ".?.#", "...#", "????")) == []
}

test "marks on a later surprise don't matter, and a blank cell has to be marked" {
  expect earned_by(".@ bC", each(".##.", ".#?#")) == ["One"]
}

test "an empty surprise earns nothing, and holds nothing up" {
  expect earned_by(".# bC", ".#??") == []
  expect earned_by(".# bC", ".#.?") == ["Two"]
}
