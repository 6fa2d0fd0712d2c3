import test_tabs { css, open_tab, wait }
import ./rules/point { Point }
import ./helpers { place_of }

with test_tabs

test "fifteen weights swing, and are back where they began after a minute" {
  tab = open_tab("/")
  tab.set_frame_rate(10)
  expect tab.count(css(".weight")) == 15
  start = place_of(tab, "#weight-15")
  wait(2s)
  expect place_of(tab, "#weight-15").distance_to(start) > 300.0
  wait(58s)
  expect place_of(tab, "#weight-15").distance_to(start) < 5.0
}

test "the acrobat performs the rehearsal, and wears each ribbon that she collects" {
  tab = open_tab("/")
  expect tab.texts(css(".ribbon")) == ["1", "2", "3", "4"]
  expect place_of(tab, ".acrobat") == Point { x: 72.0, y: 190.0 }
  wait(4s)
  expect tab.texts(css(".ribbon.next")) == ["2"] and tab.count(css(".streamer")) == 1
  expect 55.0 < place_of(tab, ".acrobat").distance_to(place_of(tab, "#weight-1")) < 117.0
}
