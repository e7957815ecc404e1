import ./clue { Clue }
import ./helpers { drawn }
import ./mark { marks_from, text_of }

fn diagonal() -> Puzzle {
  clues: List<Clue> = [:dot(0, true), :link(0, 3), :count(1, 2), :runs(:column(1), [1])]
  Puzzle.checked(drawn("#. .@"), clues) else panic("it can be solved")
}

test "a puzzle is solved by the right shading, with or without the blanks" {
  expect is_solved(diagonal(), marks_from(each("#..#", "#??#")))
  expect not is_solved(diagonal(), marks_from(each("#..?", "##.#", "????", "#..")))
}

test "a stroke sweeps over marked cells, unless it starts on its own mark" {
  marks = marks_from(".?#.?#")
  expect text_of(brushed(marks, :shaded, [1, 2, 3, 4])) == ".##.##"
  expect text_of(brushed(marks, :shaded, [0, 1, 2, 3])) == "###.?#"
  expect text_of(brushed(marks, :shaded, [2, 3, 4, 5])) == ".??.??"
  expect brushed(marks, :blank, []) == marks
}

fn standings(text: Str) -> List<Standing> {
  List.filled_by(4, index => standing(diagonal(), index, marks_from(text)))
}

test "a clue is broken as soon as it can't be met, and used up once its cells are all marked" {
  expect standings("????") == [:open, :open, :open, :open]
  expect standings("#??#") == [:used_up, :used_up, :open, :open]
  expect standings("#.?.") == [:used_up, :broken, :open, :broken]
  expect standings(".###") == [:broken, :broken, :broken, :broken]
}

test "a wrong mark that no one clue contradicts isn't given away" {
  expect not standings("?#??").has(:broken)
}
