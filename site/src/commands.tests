import test_tabs { css, open_tab, wait }
import ./helpers { copy_leaps, place_of, ready_for, score, start_act, summary }
import ./rules/acts { Act }

with test_tabs

test "starting again in the middle of a leap begins from nothing" {
  tab = start_act(:staircase)
  tab.key_down("right")
  tab.press("space")
  wait(700ms)
  expect score(tab)[0] == "1 of 9"
  tab.press("r")
  expect score(tab) == ["0 of 9", "0.0 s", "0"] and tab.is_visible("Ready?")
  tab.press("b")
  expect tab.is_visible("Now rehearsing") and tab.is_focused("Perform this act")
}

test "slow motion halves the clock" {
  tab = open_tab("/")
  tab.click("Slow motion")
  wait(2s)
  expect score(tab)[1] == "1.0 s" and helpers.is_on(tab, "Slow motion")
}

test "slow motion costs no star, and slows a replay too" {
  set_time_limit(5m)
  course = Act.staircase.course()
  tab = ready_for(:staircase)
  for key in ["l", "space"] { tab.press(key) }
  copy_leaps(tab, course, course.ribbons.size, holding: 4s)
  expect summary(tab)[..3] == ["9 of 9", "34.7 s", "0"] and tab.count(css(".earned")) == 3

  tab.click("Replay")
  wait(4s)
  expect "1.9 s" <= score(tab)[1] <= "2.0 s"
  tab.press("b")
  expect tab.texts(css("#act-staircase small")) == ["★★★ Best 34.7 s"]
}

test "sound is off until it's asked for, and the show goes on with it" {
  tab = open_tab("/")
  tab.set_frame_rate(10)
  expect tab.attribute("Sound", "aria-pressed") == "false"
  tab.press("m")
  wait(3s)
  expect helpers.is_on(tab, "Sound") and score(tab)[0] == "1 of 9"
}

test "on every screen, each key that should close the help does just that" {
  set_time_limit(2m)
  tab = start_act(:staircase)
  for (command, heading) in [("r", "Ready?"), ("c", "The story so far"), ("b", "Now rehearsing")] {
    tab.press(command)
    for key in ["enter", "escape", "space"] {
      tab.press("h")
      tab.press_in("Got it", key)
      expect not tab.is_visible("How to cross") and tab.is_visible(heading)
    }
  }
}

test "outside the help, Space leaps even with the focus on Start again" {
  tab = start_act(:staircase)
  for _ in 0..2 { tab.press_in("Start again", "space") }
  wait(300ms)
  expect place_of(tab, ".acrobat").y < 150.0
}
