import test_tabs { BrowserTab, css, wait }
import ./helpers { is_on, open_window, score, wait_for_clock, whereabouts }

with test_tabs

fn tap_with_second_finger(tab: BrowserTab, button: Str) {
  tab.finger_down(button, 15.0, 15.0, finger: 2)
  tab.finger_up(finger: 2)
}

fn is_right_lit(tab: BrowserTab) -> Bool { tab.count(css(".pad-right.held")) == 1 }

test "with one thumb on an arrow, the other can pause and switch slow motion" {
  set_time_limit(2m)
  tab = open_window(390, 800)
  tab.tap("Perform this act")
  tab.finger_down("Steer right", 15.0, 15.0)
  wait_for_clock(tab, 20)
  tap_with_second_finger(tab, "Let go")
  wait_for_clock(tab, 24)
  tap_with_second_finger(tab, "Pause")
  wait(1s)
  expect score(tab)[1] == "2.4 s" and whereabouts(tab) == "leaping from the left platform"
  expect is_right_lit(tab)

  for should_be_on in [true, false] {
    tap_with_second_finger(tab, "Slow motion")
    expect is_on(tab, "Slow motion") == should_be_on
  }

  tap_with_second_finger(tab, "Pause")
  wait_for_clock(tab, 30)
  expect whereabouts(tab) == "on cord 1" and score(tab)[0] == "1 of 9"
}

test "with no finger held, a tap, a click and Enter each pause her once" {
  set_time_limit(2m)
  tab = open_window(390, 800)
  tab.tap("Perform this act")
  for how in ["tap", "click", "enter", "tap", "enter", "click"] {
    tab.press("space")
    match how {
      "tap" => tab.tap("Pause")
      "click" => tab.click("Pause")
      else => tab.press_in("Pause", how)
    }

    wait(500ms)
    expect is_on(tab, "Pause")
  }
}

type Screen = rehearsal | crossing | help | review

// Leaves one finger down, on an arrow or else on the score, if `holds` says so.
fn set_up(tab: BrowserTab, screen: Screen, holds: Bool) {
  for key in ["escape", "b"] { tab.press(key) }
  if is_on(tab, "Slow motion") { tab.press("l") }
  if is_on(tab, "Sound") { tab.press("m") }
  tab.click(css("#act-great_leap"))
  if screen != :rehearsal {
    tab.click("Perform this act")
    if is_on(tab, "Second chances") { tab.press("t") }
    tab.press("space")
    wait_for_clock(tab, 3)
  }

  if screen == :review { tab.press("c") }
  if holds and screen is :crossing | :help {
    tab.finger_down("Steer right", 15.0, 15.0)
  } else if holds {
    tab.finger_down(css(".score"), 5.0, 5.0)
  }

  if screen == :help { tab.press("h") }
}

// Every button that can be pressed, apart from those that work for as long as they're held.
fn buttons_on(tab: BrowserTab, screen: Screen) -> List<Text> {
  if screen == :help { return ["Got it"] }
  found = ["header", ".placard", "nav", ".buttons", ".scrubber"].flat_map(group => {
    List.filled_by(
      tab.count(css("{group} button")),
      i => css("{group} button:nth-of-type({i + 1})"),
    )
  })

  expect found.size == tab.count(css("button:not(.pad)"))
  found
}

fn outcome(tab: BrowserTab) -> (Text, Bool) { (tab.screen(), is_right_lit(tab)) }

test "on every button, a tap does just what a click does, whether or not another finger is down" {
  set_time_limit(5m)
  (screen, holds) = (each(Screen.all), each(true, false))
  tab = open_window(390, 664)
  set_up(tab, screen, false)
  for button in buttons_on(tab, screen) {
    set_up(tab, screen, holds)
    before = outcome(tab)
    tab.click(button)
    clicked = outcome(tab)
    expect clicked != before or button == css("nav button:nth-of-type(3)")
    if holds { tab.finger_up() }

    set_up(tab, screen, holds)
    tap_with_second_finger(tab, button)
    if tab.texts(css(".act strong")) == ["Encore"] {
      // Its course is drawn at random.
      expect clicked.0.contains("Now rehearsingEncore")
    } else {
      expect outcome(tab) == clicked
    }

    if holds { tab.finger_up() }
  }
}

test "a finger or the mouse that slides off a button does nothing" {
  set_time_limit(5m)
  (screen, holds) = each((Screen.crossing, true), (Screen.crossing, false), (Screen.review, false))
  tab = open_window(390, 800)
  set_up(tab, screen, holds)
  before = outcome(tab)
  for button in buttons_on(tab, screen) {
    // It leaves by the edge that's further from the window's.
    box = tab.bounding_box(button)
    (edge, outward) = if box.y < 100.0 { (box.height, 1.0) } else { (0.0, -1.0) }

    // The first slide is so short that the browser takes it for a tap, and the last comes back.
    for slide in [[3.0][..], [40.0], [40.0, -3.0]] {
      tab.finger_down(button, 15.0, edge - 3.0 * outward, finger: 2)
      for beyond in slide {
        tab.finger_move(button, 15.0, edge + beyond * outward, finger: 2)
      }

      tab.finger_up(finger: 2)
      expect outcome(tab) == before
    }

    tab.point_at(button, 15.0, 15.0)
    tab.pointer_down()
    tab.point_at(button, 15.0, edge + 20.0 * outward)
    tab.pointer_up()
    expect outcome(tab) == before
  }
}

test "Pause works while a thumb is sliding about anywhere else" {
  set_time_limit(2m)
  tab = open_window(390, 800)
  tab.tap("Perform this act")
  for rest in [".stage", ".advice", ".score", ".pad-left"] {
    tab.press("space")
    tab.finger_down(css(rest), 10.0, 10.0)
    tab.finger_move(css(rest), 10.0, 50.0)
    tab.finger_down("Pause", 15.0, 15.0, finger: 2)
    tab.finger_move(css(rest), 10.0, 80.0)
    tab.finger_up(finger: 2)
    expect is_on(tab, "Pause")
    tab.finger_up()
  }
}

test "a finger that's on Pause as the crossing ends doesn't press the button that takes its place" {
  set_time_limit(2m)
  tab = open_window(390, 800)
  set_up(tab, :crossing, false)
  tab.finger_down("Pause", 15.0, 15.0)
  tab.press("c")
  tab.finger_move("Start again", 15.0, 15.0)
  tab.finger_up()
  expect tab.is_visible("The story so far")
}

test "a swipe that starts on a button scrolls, and a disabled button takes no tap" {
  set_time_limit(2m)
  tab = open_window(390, 664)
  rows = css("#act-rows")
  left = tab.bounding_box(rows).x
  tab.finger_down(rows, 120.0, 40.0)
  tab.finger_move(rows, 40.0, 40.0)
  tab.finger_up()
  expect tab.bounding_box(rows).x < left and not is_on(tab, rows)

  for button in ["Perform this act", "How to play"] { tab.tap(button) }
  top = tab.bounding_box("Got it").y
  tab.finger_down(css(".help"), 100.0, 400.0)
  tab.finger_move(css(".help"), 100.0, 200.0)
  tab.finger_up()
  expect tab.bounding_box("Got it").y < top

  for key in ["escape", "c"] { tab.press(key) }
  expect tab.is_disabled("Next missed opening")
  tab.focus("Replay")
  (button, row) = (tab.bounding_box("Next missed opening"), tab.bounding_box(css(".scrubber")))
  tab.finger_down(css(".scrubber"), button.x - row.x + 15.0, button.y - row.y + 15.0)
  tab.finger_up()
  expect tab.is_visible("The story so far")
}
