test "a mouse's Back and Forward buttons don't draw" { expect not can_draw(each(3, 4)) }

test "of all the buttons that a browser can report, just the left and the right draw" {
  expect List.filled_by(32, button => button).filter(button => can_draw(button)) == [0, 2]
}
