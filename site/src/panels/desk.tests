import test_tabs { BrowserTab, becomes_true, css, wait }
import ../helpers {
  advice, copy_leaps, in_tenths, land_short_of_the_mark, lane, let_go_at, number_in, place_of,
  ready_for, score, start_act, wait_for_clock, whereabouts,
}
import ../rules/acts { Act }

with test_tabs

fn time_of(ticks: Int) -> Duration { 1s * ticks / 120 }

test "a green bar reaches the line when the arc turns green, and letting go then works" {
  set_time_limit(2m)
  tab = start_act(:great_leap)
  tab.key_down("right")
  wait(1s)
  expect tab.is_visible("Keep steering right. Let go as the green bar crosses the line.")
  expect tab.count(css(".lane-left rect, .lane-straight rect")) == 0

  wait(time_of(lane(tab, :right).green[0].from) - 50ms)
  expect tab.count(css(".arc.open")) == 0
  expect becomes_true(150ms, () => tab.count(css(".arc.open")) == 1)
  expect tab.is_visible("Now! Steer right and let go.")
  tab.press("space")
  wait(2s)
  expect score(tab)[0] == "1 of 4" and score(tab)[2] == "0"
}

test "the opening closes when its bar has passed the line" {
  set_time_limit(2m)
  tab = start_act(:great_leap)
  tab.key_down("right")
  wait(1s)
  wait(time_of(lane(tab, :right).green[0].until) - 50ms)
  expect tab.count(css(".arc.open")) == 1
  wait(100ms)
  expect tab.count(css(".arc.open")) == 0
}

test "the Let go button starts the clock, and then leaps" {
  tab = start_act(:staircase)
  for _ in 0..2 { tab.press_in("Let go", "enter") }
  wait(500ms)
  expect place_of(tab, ".acrobat").y < 120.0
}

test "a button steers while it's held, and stops even if it's released somewhere else" {
  tab = start_act(:staircase)
  tab.point_at("Steer left", 5.0, 5.0)
  tab.pointer_down()
  expect tab.texts(css(".lane-label.chosen")) == ["Left"] and not tab.is_visible("Ready?")
  tab.point_at(css(".advice"), 5.0, 5.0)
  tab.pointer_up()
  expect tab.texts(css(".lane-label.chosen")) == ["No steering"]
}

test "after a click on a button, Space still leaps, and doesn't press that button" {
  tab = start_act(:staircase)
  tab.click("Steer left")
  tab.press("space")
  wait(500ms)
  expect place_of(tab, ".acrobat").x == 72.0 and place_of(tab, ".acrobat").y < 120.0
  expect tab.count(css(".lane rect")) == 0
}

test "one thumb keeps steering while the other lets go" {
  set_time_limit(2m)
  tab = start_act(:staircase)
  tab.finger_down("Steer right", 10.0, 10.0)
  tab.finger_down("Let go", 10.0, 10.0, finger: 2)
  tab.finger_up(finger: 2)
  wait(700ms)
  expect score(tab)[0] == "1 of 9" and tab.texts(css(".lane-label.chosen")) == ["Right"]
  tab.finger_up()
  expect tab.count(css(".pad.held")) == 0
}

test "a blue bar and a blue arc lead to the mark, where a green bar takes over" {
  set_time_limit(2m)
  tab = land_short_of_the_mark()
  wait_for_clock(tab, 25)
  expect tab.count(css(".lane .green")) == 0 and tab.count(css(".arc.nearer")) == 0
  expect in_tenths(lane(tab, :right).blue[0]) == (8, 13)
  expect in_tenths(lane(tab, :right).blue[1]) == (28, 32)
  expect tab.is_visible("Steer right, and let go as the blue bar crosses the line.")

  wait_for_clock(tab, 35)
  expect tab.is_visible("Now! Steer right and let go on the blue bar.")
  tab.press("space")
  for _ in 0..5 {
    expect tab.count(css(".arc.nearer")) == 1
    wait(100ms)
  }

  wait_for_clock(tab, 50)
  expect whereabouts(tab) == "on cord 2"
  expect tab.count(css(".blue")) == 0
  expect in_tenths(lane(tab, :right).green[0]) == (2, 9)
}

test "with no bar she's told to climb down, and a blue bar that she lets pass isn't missed" {
  set_time_limit(2m)
  tab = land_short_of_the_mark()
  tab.key_down("up")
  wait_for_clock(tab, 35)
  expect tab.count(css(".lane rect")) == 0
  expect tab.is_visible("No bar in sight. Climb down to the bottom of the rope.")

  tab.key_down("down")
  wait_for_clock(tab, 48)
  expect in_tenths(lane(tab, :right).blue[0]) == (3, 8)
  wait_for_clock(tab, 80)
  tab.press("c")
  expect tab.count(css(".chart")) == 1 and tab.count(css(`.chart .missed[y="12"]`)) == 0
}

test "green covers blue, in the lane, the arc and the advice" {
  set_time_limit(2m)
  tab = ready_for(:staircase)
  copy_leaps(tab, Act.staircase.course(), 2, holding: 1100ms)
  tab.key_down("right")
  wait_for_clock(tab, 80)
  tab.press("space")
  wait_for_clock(tab, 100)
  tab.key_down("left")
  bars = lane(tab, :left)
  expect in_tenths(bars.blue[0]) == (5, 15) and in_tenths(bars.green[0]) == (10, 15)
  (blue, green) = (".lane-left .blue:first-child", ".lane-left .blue + .green")
  expect number_in(tab, blue, "height") < number_in(tab, green, "height")

  wait_for_clock(tab, 107)
  expect tab.count(css(".arc.nearer")) == 1 and tab.count(css(".arc.open")) == 0
  expect tab.is_visible("Keep steering left. Let go as the green bar crosses the line.")
  wait_for_clock(tab, 112)
  expect tab.count(css(".arc.nearer")) == 0 and tab.count(css(".arc.open")) == 1
}

test "when she isn't steering, the advice is for a green bar that needs none" {
  set_time_limit(2m)
  tab = ready_for(:staircase)
  let_go_at(tab, 20, "right")
  wait_for_clock(tab, 30)
  tab.key_up("right")
  wait_for_clock(tab, 31)
  expect advice(tab) == "Don’t steer. Let go as the green bar crosses the line."
  wait_for_clock(tab, 35)
  expect advice(tab) == "Now! Let go without steering."
}

test "the air and the net each have their own advice" {
  set_time_limit(2m)
  tab = ready_for(:staircase)
  let_go_at(tab, 30, "left")
  wait_for_clock(tab, 35)
  expect advice(tab) == "Steer so that the arc doesn’t turn red."
  wait_for_clock(tab, 55)
  expect advice(tab) == "The net has you, and your ribbons are safe."
}
