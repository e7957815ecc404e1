// Where things go in a window that has a mouse. phone.tests has the same for a phone.
import test_tabs { css }
import ./page_helpers { open_still }

with test_tabs

test "neither screen is wider than a window of 360 pixels" {
  tab = open_still("/")
  tab.resize(360, 740)
  expect not tab.overflows_horizontally(css("html"))
  tab.click("Play it")
  expect not tab.overflows_horizontally(css("html"))
}
