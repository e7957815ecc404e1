test "a mouse's Back and Forward buttons don't draw" { expect not can_draw(each(3, 4)) }
