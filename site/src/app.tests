import test_tabs { css, open_tab, wait }
import ./helpers { place_of }

with test_tabs

test "fifteen weights swing, and are back where they began after a minute" {
  tab = open_tab("/")
  tab.set_frame_rate(10)
  expect tab.count(css(".weight")) == 15
  start = place_of(tab, "#weight-15")
  wait(2s)
  expect place_of(tab, "#weight-15").x < start.x - 300.0
  wait(58s)
  expect place_of(tab, "#weight-15").distance_to(start) < 5.0
}
