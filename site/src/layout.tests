// What's in view, in windows of every size that README.md allows.
import test_tabs { BoundingBox, BrowserTab, becomes_true, css, wait }
import ./helpers { open_window }

with test_tabs

// The browser rounds a box's edges to 1/64 of a pixel.
fn shrunk(box: BoundingBox) -> BoundingBox {
  BoundingBox { x: box.x + 0.1, y: box.y + 0.1, width: box.width - 0.2, height: box.height - 0.2 }
}

fn is_inside(part: BoundingBox, whole: BoundingBox) -> Bool {
  box = shrunk(part)
  whole.x <= box.x
    and box.x + box.width <= whole.x + whole.width
    and whole.y <= box.y
    and box.y + box.height <= whole.y + whole.height
}

fn window_box(width: Int, height: Int) -> BoundingBox {
  BoundingBox { x: 0.0, y: 0.0, width: F64(width), height: F64(height) }
}

// The part of the window in which the picture shows.
fn frame(tab: BrowserTab) -> BoundingBox {
  (across, stage) = (tab.bounding_box(css(":has(> .camera)")), tab.bounding_box(css(".stage")))
  BoundingBox { ..stage, x: across.x, width: across.width }
}

// Each fault names the window, since a test tries many.
fn faults_of_fit(tab: BrowserTab, width: Int, height: Int) -> List<Text> {
  var faults = List<Text>()
  window = window_box(width, height)
  if tab.overflows_horizontally(css("html"))
      or not is_inside(tab.bounding_box(css("main")), window) {
    faults.push("the page scrolls")
  }

  parts = tab.bounding_boxes(css("button, .lane, .acrobat, .score dd, .advice"))
  expect parts.size == 9 + 5 + 3 + 1 + 3 + 1
  for i, part in parts {
    if not is_inside(part, window) { faults.push("part {i} is out of the window") }
    if parts[..i].any(other => shrunk(other).overlaps(part)) { faults.push("part {i} overlaps") }
  }

  if not is_inside(tab.bounding_box(css(".acrobat")), frame(tab)) { faults.push("she's cut off") }
  faults.map(fault => "{width} by {height}: {fault}")
}

fn perform_the_round_trip(has_touch: Bool) -> BrowserTab {
  tab = open_window(1280, 800, has_touch: has_touch)
  tab.click(css("#act-round_trip"))
  tab.click("Perform this act")
  tab
}

test "There and Back fits a tablet and small phones, with a touch screen or without" {
  set_time_limit(2m)
  tab = perform_the_round_trip(each(true, false))
  var faults = List<Text>()
  for (width, height) in [(768, 1024), (740, 360), (860, 400), (568, 320), (360, 640)] {
    tab.resize(width, height)
    faults.append(faults_of_fit(tab, width, height))
  }

  expect faults == []
}
