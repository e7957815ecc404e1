// Where things go in a window that has a mouse. phone.tests has the same for a phone.
import test_tabs { css }
import ./page_helpers { are_side_by_side, is_above, maker_layout, open_still, player_layout }

with test_tabs

test "the maker's difficulty is beside the two boards in a wide window, and else below them" {
  tab = open_still("/")
  tab.resize(1280, 800)
  wide = maker_layout(tab)
  expect are_side_by_side(wide.drawing, wide.time_lapse)
  expect are_side_by_side(wide.time_lapse, wide.difficulty)
  tab.resize(1024, 768)
  medium = maker_layout(tab)
  expect are_side_by_side(medium.drawing, medium.time_lapse)
  expect is_above(medium.drawing, medium.difficulty)
  expect is_above(medium.time_lapse, medium.difficulty)
}

test "the player's board grows with the window's height, and has the instructions at its right" {
  (width, height, board_width) = each((1280, 800, 613.0), (1024, 768, 581.0))
  tab = open_still("/")
  tab.resize(width, height)
  tab.click("Play it")
  layout = player_layout(tab)
  expect (layout.board.width - board_width).abs() <= 1.0
  expect are_side_by_side(layout.board, layout.instructions)
}

test "neither screen is wider than a window of 360 pixels" {
  tab = open_still("/")
  tab.resize(360, 740)
  expect not tab.overflows_horizontally(css("html"))
  tab.click("Play it")
  expect not tab.overflows_horizontally(css("html"))
}
