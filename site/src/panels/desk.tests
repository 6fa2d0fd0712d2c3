import test_tabs { BrowserTab, becomes_true, css, wait }
import ../helpers { number_in, place_of, score, start_act }

with test_tabs

// The lane is five seconds long, so each percent of it is 50 ms.
fn first_bar(tab: BrowserTab, attribute: Str) -> Duration {
  percent = number_in(tab, ".lane-right rect:first-child", attribute)
  Duration.from_ms((percent * 50.0).to_int_clamped(0, 5000))
}

test "a green bar reaches the line when the arc turns green, and letting go then works" {
  tab = start_act(:great_leap)
  tab.key_down("right")
  wait(1s)
  expect tab.is_visible("Keep steering right. Let go as the green bar crosses the line.")
  expect tab.count(css(".lane-left rect, .lane-straight rect")) == 0

  wait(first_bar(tab, "x") - 50ms)
  expect tab.count(css(".arc.open")) == 0
  expect becomes_true(150ms, () => tab.count(css(".arc.open")) == 1)
  expect tab.is_visible("Now! Steer right and let go.")
  tab.press("space")
  wait(2s)
  expect score(tab)[0] == "1 of 4" and score(tab)[2] == "0"
}

test "the opening closes when its bar has passed the line" {
  tab = start_act(:great_leap)
  tab.key_down("right")
  wait(1s)
  wait(first_bar(tab, "x") + first_bar(tab, "width") - 50ms)
  expect tab.count(css(".arc.open")) == 1
  wait(100ms)
  expect tab.count(css(".arc.open")) == 0
}

test "the Let go button starts the clock, and then leaps" {
  tab = start_act(:staircase)
  for _ in 0..2 { tab.press_in("Let go", "enter") }
  wait(500ms)
  expect place_of(tab, ".acrobat").y < 120.0
}

test "a button steers while it's held, and stops even if it's released somewhere else" {
  tab = start_act(:staircase)
  tab.point_at("Steer left", 5.0, 5.0)
  tab.pointer_down()
  expect tab.texts(css(".lane-label.chosen")) == ["Left"] and not tab.is_visible("Ready?")
  tab.point_at(css(".advice"), 5.0, 5.0)
  tab.pointer_up()
  expect tab.texts(css(".lane-label.chosen")) == ["No steering"]
}

test "after a click on a button, Space still leaps, and doesn't press that button" {
  tab = start_act(:staircase)
  tab.click("Steer left")
  tab.press("space")
  wait(500ms)
  expect place_of(tab, ".acrobat").x == 72.0 and place_of(tab, ".acrobat").y < 120.0
  expect tab.count(css(".lane rect")) == 0
}

test "one thumb keeps steering while the other lets go" {
  set_time_limit(2m)
  tab = start_act(:staircase)
  tab.finger_down("Steer right", 10.0, 10.0)
  tab.finger_down("Let go", 10.0, 10.0, finger: 2)
  tab.finger_up(finger: 2)
  wait(700ms)
  expect score(tab)[0] == "1 of 9" and tab.texts(css(".lane-label.chosen")) == ["Right"]
  tab.finger_up()
  expect tab.count(css(".pad.held")) == 0
}
