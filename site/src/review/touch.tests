// The review, on a touch screen.
import test_tabs { BrowserTab, css, wait }
import ../helpers { is_on, open_window, perform, score, wait_for_clock }

with test_tabs

fn expect_whole_stage(tab: BrowserTab, height: Int) {
  stage = tab.bounding_box(css(".stage"))
  expect stage.y >= 0.0 and stage.y + stage.height <= F64(height)
}

fn moment(tab: BrowserTab) -> Int {
  tab.value("Moment of the crossing").to_int() else panic("that isn't a tick")
}

// Puts a finger on a point of the target, and slides it by so much.
fn swipe(tab: BrowserTab, target: Str, from: (F64, F64), by: (F64, F64)) {
  tab.finger_down(target, from.0, from.1)
  tab.finger_move(target, from.0 + by.0, from.1 + by.1)
  tab.finger_up()
}

fn scroll_to_the_foot(tab: BrowserTab) { tab.scroll_by(css(".summary"), 0.0, 2000.0) }

test "on a phone, a replay can be watched, scrolled past, and stopped by a tap on the chart" {
  set_time_limit(5m)
  (width, height) = each((844, 390), (390, 664))
  tab = open_window(width, height)
  tab.tap("Perform this act")
  perform(tab, :staircase)
  expect tab.is_visible("Bravo!") and score(tab)[1] == "34.6 s"
  scroll_to_the_foot(tab)
  tab.tap("Replay")
  expect_whole_stage(tab, height)
  wait_for_clock(tab, 19)

  scroll_to_the_foot(tab)
  top = tab.bounding_box(css(".stage")).y
  swipe(tab, css(".chart"), (300.0, 40.0), (0.0, 120.0))
  expect tab.bounding_box(css(".stage")).y > top and score(tab)[1] == "1.9 s"
  wait(500ms)
  expect is_on(tab, "Replay") and score(tab)[1] == "2.4 s"

  // The chart's 1000 units are 34.6 s, and it stays still under the tap.
  scroll_to_the_foot(tab)
  left = tab.bounding_box(css(".chart")).x
  tab.finger_down(css(".chart"), 289.0, 100.0)
  tab.finger_up()
  wait(500ms)
  expect not is_on(tab, "Replay") and score(tab)[1] == "10.0 s"
  expect tab.bounding_box(css(".chart")).x == left

  if width == 390 {
    swipe(tab, css(".chart"), (400.0, 100.0), (-200.0, 0.0))
    wait(500ms)
    expect tab.bounding_box(css(".chart")).x < left - 50.0 and score(tab)[1] == "10.0 s"
  }
}
