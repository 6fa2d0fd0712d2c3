// The review, on a touch screen.
import test_tabs { BrowserTab, css, wait }
import ../helpers { is_on, open_window, perform, ready_for, score, stand_and_end, wait_for_clock }

with test_tabs

fn expect_whole_stage(tab: BrowserTab, height: Int) {
  for part in tab.bounding_boxes(css(".stage, .score")) {
    expect part.y >= 0.0 and part.y + part.height <= F64(height)
  }
}

fn moment(tab: BrowserTab) -> Int {
  tab.value("Moment of the crossing").to_int() else panic("that isn't a tick")
}

// Puts a finger on a point of the target, and slides it by so much.
fn swipe(tab: BrowserTab, target: Str, from: (F64, F64), by: (F64, F64)) {
  tab.finger_down(target, from.0, from.1)
  tab.finger_move(target, from.0 + by.0, from.1 + by.1)
  tab.finger_up()
}

fn scroll_to_the_foot(tab: BrowserTab) { tab.scroll_by(css(".summary"), 0.0, 2000.0) }

test "on a phone, a replay can be watched, scrolled past, and stopped by a tap on the chart" {
  set_time_limit(5m)
  (width, height) = each((844, 390), (390, 664))
  tab = open_window(width, height)
  tab.tap("Perform this act")
  perform(tab, :staircase)
  expect tab.is_visible("Bravo!") and score(tab)[1] == "34.6 s"
  scroll_to_the_foot(tab)
  tab.tap("Replay")
  expect_whole_stage(tab, height)
  wait_for_clock(tab, 19)

  scroll_to_the_foot(tab)
  top = tab.bounding_box(css(".stage")).y
  swipe(tab, css(".chart"), (300.0, 40.0), (0.0, 120.0))
  expect tab.bounding_box(css(".stage")).y > top and score(tab)[1] == "1.9 s"
  wait(500ms)
  expect is_on(tab, "Replay") and score(tab)[1] == "2.4 s"

  // The chart's 1000 units are 34.6 s, and it stays still under the tap.
  scroll_to_the_foot(tab)
  left = tab.bounding_box(css(".chart")).x
  tab.finger_down(css(".chart"), 289.0, 100.0)
  tab.finger_up()
  wait(500ms)
  expect not is_on(tab, "Replay") and score(tab)[1] == "10.0 s"
  expect tab.bounding_box(css(".chart")).x == left

  if width == 390 {
    swipe(tab, css(".chart"), (400.0, 100.0), (-200.0, 0.0))
    wait(500ms)
    expect tab.bounding_box(css(".chart")).x < left - 50.0 and score(tab)[1] == "10.0 s"
  }
}

// She stood for five seconds, so each second is 200 units of the chart.
fn review_in_window(width: Int, height: Int, has_touch: Bool = true) -> BrowserTab {
  tab = open_window(width, height, has_touch: has_touch)
  tab.click("Perform this act")
  stand_and_end(tab, 5)
  tab
}

test "in any window, starting a replay shows the whole stage, and stopping one scrolls nothing" {
  set_time_limit(3m)
  tab = review_in_window(1280, 800, has_touch: each(true, false))
  for (width, height) in [
    (568, 320), (740, 360), (844, 390), (360, 640), (390, 800), (768, 1024), (1280, 500),
    (1280, 800),
  ] {
    tab.resize(width, height)
    scroll_to_the_foot(tab)
    tab.press_in("Replay", "enter")
    wait(300ms)
    expect_whole_stage(tab, height)

    scroll_to_the_foot(tab)
    stage = tab.bounding_box(css(".stage"))
    tab.click("Replay")
    expect not is_on(tab, "Replay") and tab.bounding_box(css(".stage")) == stage
  }
}

test "no swipe that scrolls the page or the chart stops a replay, or changes its moment" {
  set_time_limit(5m)
  (width, height, fits) = each((844, 390, true), (568, 320, false), (390, 664, false))
  tab = review_in_window(width, height)
  tab.tap("Replay")
  wait_for_clock(tab, 3)
  before = moment(tab)

  var swipes = List<(Text, (F64, F64), (F64, F64))>()
  for by in [(0.0, 60.0), (30.0, 120.0), (-90.0, 110.0)] {
    swipes.push((css(".chart"), (300.0, 120.0), by))
  }

  if not fits { swipes.push((css(".chart"), (300.0, 120.0), (-250.0, 40.0))) }
  for control in ["Moment of the crossing", "Replay"] {
    swipes.push((control, (60.0, 8.0), (0.0, 20.0)))
  }

  for (target, from, by) in swipes {
    scroll_to_the_foot(tab)
    chart = tab.bounding_box(css(".chart"))
    swipe(tab, target, from, by)
    expect tab.bounding_box(css(".chart")) != chart
    expect is_on(tab, "Replay") and moment(tab) == before
  }
}

test "a finger drags through time wherever the chart fits, and scrolls it where it doesn't" {
  set_time_limit(3m)
  tab = ready_for(:great_leap)
  stand_and_end(tab, 5)
  for (width, fits) in [(1280, true), (1080, true), (820, true), (768, true), (390, false)] {
    tab.resize(width, 900)
    tab.type("Moment of the crossing", "0")
    left_edge = tab.bounding_box(css(".chart")).x
    swipe(tab, css(".chart"), (400.0, 50.0), (-300.0, 0.0))
    expect score(tab)[1] == if fits { "0.5 s" } else { "0.0 s" }
    expect (tab.bounding_box(css(".chart")).x == left_edge) == fits
  }
}

test "where the whole chart fits, the moment follows a finger that goes sideways, until it lifts" {
  set_time_limit(2m)
  tab = review_in_window(844, 390)
  tab.tap("Replay")
  scroll_to_the_foot(tab)
  tab.finger_down(css(".chart"), 400.0, 100.0)
  expect is_on(tab, "Replay")
  for (x, y, time) in [(600.0, 110.0, "3.0 s"), (400.0, 250.0, "2.0 s")] {
    tab.finger_move(css(".chart"), x, y)
    expect not is_on(tab, "Replay") and score(tab)[1] == time
  }

  tab.finger_up()
  tab.point_at(css(".chart"), 100.0, 100.0)
  expect score(tab)[1] == "2.0 s"
}

test "a finger can still tap the slider, or slide along it" {
  set_time_limit(2m)
  tab = review_in_window(844, 390)
  slider = "Moment of the crossing"
  scroll_to_the_foot(tab)
  width = tab.bounding_box(slider).width
  tab.finger_down(slider, width / 2.0, 8.0)
  tab.finger_up()
  expect score(tab)[1] == "2.5 s"
  tab.finger_down(slider, width / 2.0, 8.0)
  tab.finger_move(slider, 1.0, 8.0)
  expect score(tab)[1] == "0.0 s"
  tab.finger_up()
  expect score(tab)[1] == "0.0 s" and moment(tab) == 0
}
