import test_tabs { css, open_tab, wait }
import ./helpers { advice, place_of, score, start_act, wait_for_clock, whereabouts }
import ./rules/point { Point }

with test_tabs

test "fifteen weights swing, and are back where they began after a minute" {
  set_time_limit(2m)
  tab = open_tab("/")
  tab.set_frame_rate(10)
  tab.click(css("#act-round_trip"))
  expect tab.count(css(".weight")) == 15
  start = place_of(tab, "#weight-15")
  wait(2s)
  expect place_of(tab, "#weight-15").distance_to(start) > 300.0
  wait(58s)
  expect place_of(tab, "#weight-15").distance_to(start) < 5.0
}

test "the acrobat performs the rehearsal, and wears each ribbon that she collects" {
  tab = open_tab("/")
  expect tab.texts(css(".ribbon")) == ["1", "2", "3", "4"]
  expect place_of(tab, ".acrobat") == Point { x: 72.0, y: 190.0 }
  wait(4s)
  expect tab.texts(css(".ribbon.next")) == ["2"] and tab.count(css(".streamer")) == 1
  expect 55.0 < place_of(tab, ".acrobat").distance_to(place_of(tab, "#weight-1")) < 117.0
}

test "choosing an act starts its rehearsal, which starts over once it has ended" {
  set_time_limit(2m)
  tab = open_tab("/")
  tab.set_frame_rate(10)
  tab.click(css("#act-great_leap"))
  expect tab.texts(css(".act strong")) == ["The Great Leap"] and score(tab)[0] == "0 of 4"
  wait(24s)
  expect score(tab)[0] == "4 of 4"
  wait(4s)
  expect score(tab)[0] == "0 of 4"
}

test "each press of Encore hangs other ribbons" {
  set_time_limit(3m)
  tab = open_tab("/")
  var shown = List<Point>()
  for _ in 0..60 {
    tab.click(css("#act-encore"))
    hung = List.filled_by(tab.count(css(".ribbon")), i => place_of(tab, "#ribbon-{i + 1}"))
    expect hung != shown
    shown = hung
  }
}

test "README.md's first leap works as it's shown, early or late" {
  set_time_limit(2m)
  tab = open_tab("/")
  tab.set_frame_rate(10)
  tab.click("Perform this act")
  for tenths in 13..=23 {
    expect tab.is_visible("Ready?")
    tab.key_down("right")
    wait_for_clock(tab, tenths)
    expect advice(tab) == "Now! Steer right and let go." and tab.count(css(".arc.open")) == 1
    tab.press("space")
    wait(1500ms)
    expect whereabouts(tab) == "on cord 1" and score(tab)[0] == "1 of 9"
    tab.key_up("right")
    tab.press("r")
  }
}

test "she leaps to a cord through a ribbon, and climbs it" {
  set_time_limit(2m)
  (right, up, down) = each(("right", "up", "down"), ("d", "w", "s"))
  tab = start_act(:staircase)
  tab.key_down(right)
  wait(2s)
  tab.press("space")
  wait(2s)
  expect score(tab) == ["1 of 9", "4.0 s", "0"]

  tab.key_down(up)
  wait(1s)
  expect place_of(tab, ".acrobat").distance_to(place_of(tab, "#weight-1")).is_near(116.0, 0.2)

  // The later key wins while both are held.
  tab.key_down(down)
  wait(1s)
  expect place_of(tab, ".acrobat").distance_to(place_of(tab, "#weight-1")).is_near(56.0, 0.2)
}

test "a fall keeps the ribbon that was taken on the way down" {
  tab = start_act(:staircase)
  tab.key_down("right")
  tab.press("space")
  wait(500ms)
  tab.key_down("left")
  wait(300ms)
  tab.key_up("left")
  tab.key_up("right")
  wait(4s)
  expect score(tab) == ["1 of 9", "4.8 s", "1"]
  expect place_of(tab, ".acrobat") == Point { x: 72.0, y: 190.0 }
}

test "holding Space leaps once, and a press in the air isn't saved for the landing" {
  tab = start_act(:staircase)
  tab.press("space")
  tab.press("space")
  wait(500ms)
  expect place_of(tab, ".acrobat").y < 120.0
  tab.key_down("space")
  wait(1s)
  expect place_of(tab, ".acrobat").y == 190.0
}

test "random clicks and keys break nothing, before or after a crossing" {
  set_time_limit(3m)
  tab = start_act(:great_leap)
  tab.set_frame_rate(4)
  tab.key_down("right")
  wait(1s)
  tab.press(each("space", "c"))
  tab.run_random_steps(40)
}
