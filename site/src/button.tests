import test_tabs { BrowserTab, css, wait }
import ./helpers { is_on, open_window, score, wait_for_clock, whereabouts }

with test_tabs

fn tap_with_second_finger(tab: BrowserTab, button: Str) {
  tab.finger_down(button, 15.0, 15.0, finger: 2)
  tab.finger_up(finger: 2)
}

fn is_right_lit(tab: BrowserTab) -> Bool { tab.count(css(".pad-right.held")) == 1 }

test "with one thumb on an arrow, the other can pause and switch slow motion" {
  set_time_limit(2m)
  tab = open_window(390, 800)
  tab.tap("Perform this act")
  tab.finger_down("Steer right", 15.0, 15.0)
  wait_for_clock(tab, 20)
  tap_with_second_finger(tab, "Let go")
  wait_for_clock(tab, 24)
  tap_with_second_finger(tab, "Pause")
  wait(1s)
  expect score(tab)[1] == "2.4 s" and whereabouts(tab) == "leaping from the left platform"
  expect is_right_lit(tab)

  for should_be_on in [true, false] {
    tap_with_second_finger(tab, "Slow motion")
    expect is_on(tab, "Slow motion") == should_be_on
  }

  tap_with_second_finger(tab, "Pause")
  wait_for_clock(tab, 30)
  expect whereabouts(tab) == "on cord 1" and score(tab)[0] == "1 of 9"
}

test "with no finger held, a tap, a click and Enter each pause her once" {
  set_time_limit(2m)
  tab = open_window(390, 800)
  tab.tap("Perform this act")
  for how in ["tap", "click", "enter", "tap", "enter", "click"] {
    tab.press("space")
    match how {
      "tap" => tab.tap("Pause")
      "click" => tab.click("Pause")
      else => tab.press_in("Pause", how)
    }

    wait(500ms)
    expect is_on(tab, "Pause")
  }
}
