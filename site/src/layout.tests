// What's in view, in windows of every size that README.md allows.
import test_tabs { BoundingBox, BrowserTab, becomes_true, css, wait }
import ./helpers { advice, open_window, score, wait_for_clock, whereabouts }

with test_tabs

// The browser rounds a box's edges to 1/64 of a pixel.
fn shrunk(box: BoundingBox) -> BoundingBox {
  BoundingBox { x: box.x + 0.1, y: box.y + 0.1, width: box.width - 0.2, height: box.height - 0.2 }
}

fn is_inside(part: BoundingBox, whole: BoundingBox) -> Bool {
  box = shrunk(part)
  whole.x <= box.x
    and box.x + box.width <= whole.x + whole.width
    and whole.y <= box.y
    and box.y + box.height <= whole.y + whole.height
}

fn is_same(a: BoundingBox, b: BoundingBox) -> Bool { is_inside(a, b) and is_inside(b, a) }

fn window_box(width: Int, height: Int) -> BoundingBox {
  BoundingBox { x: 0.0, y: 0.0, width: F64(width), height: F64(height) }
}

// The part of the window in which the picture shows.
fn frame(tab: BrowserTab) -> BoundingBox {
  (across, stage) = (tab.bounding_box(css(":has(> .camera)")), tab.bounding_box(css(".stage")))
  BoundingBox { ..stage, x: across.x, width: across.width }
}

// Each fault names the window, since a test tries many.
fn faults_of_fit(tab: BrowserTab, width: Int, height: Int) -> List<Text> {
  var faults = List<Text>()
  window = window_box(width, height)
  if tab.overflows_horizontally(css("html"))
      or not is_inside(tab.bounding_box(css("main")), window) {
    faults.push("the page scrolls")
  }

  parts = tab.bounding_boxes(css("button, .lane, .acrobat, .score dd, .advice"))
  expect parts.size == 9 + 5 + 3 + 1 + 3 + 1
  for i, part in parts {
    if not is_inside(part, window) { faults.push("part {i} is out of the window") }
    if parts[..i].any(other => shrunk(other).overlaps(part)) { faults.push("part {i} overlaps") }
  }

  if not is_inside(tab.bounding_box(css(".acrobat")), frame(tab)) { faults.push("she's cut off") }
  faults.map(fault => "{width} by {height}: {fault}")
}

fn perform_the_round_trip(has_touch: Bool) -> BrowserTab {
  tab = open_window(1280, 800, has_touch: has_touch)
  tab.click(css("#act-round_trip"))
  tab.click("Perform this act")
  tab
}

test "There and Back fits a tablet and small phones, with a touch screen or without" {
  set_time_limit(2m)
  tab = perform_the_round_trip(each(true, false))
  var faults = List<Text>()
  for (width, height) in [(768, 1024), (740, 360), (860, 400), (568, 320), (360, 640)] {
    tab.resize(width, height)
    faults.append(faults_of_fit(tab, width, height))
  }

  expect faults == []
}

// These are on both sides of each size at which the layout changes.
fn all_windows() -> List<(Int, Int)> {
  widths = [360, 499, 500, 568, 639, 640, 719, 720, 799, 800, 859, 860, 959, 960, 999, 1000, 1900]
  heights = [320, 390, 499, 500, 559, 560, 640, 720, 1100]
  widths.flat_map(width => {
    heights.filter(height => width >= 568 or height >= 640).map(height => (width, height))
  })
}

test "a crossing fits every window, and no advice or pause moves the picture" {
  set_time_limit(8m)
  tab = perform_the_round_trip(each(true, false))

  // The time gets another digit, and the advice is at its longest.
  tab.press("space")
  wait(100s)
  tab.key_down("right")
  expect becomes_true(9s, () => advice(tab).starts_with("Keep steering right."))

  var faults = List<Text>(), pictures = List<BoundingBox>()
  for (width, height) in all_windows() {
    tab.resize(width, height)
    faults.append(faults_of_fit(tab, width, height))
    pictures.push(tab.bounding_box(css(".camera")))
  }

  // Now she's paused, with the shortest advice.
  for key in ["g", "p"] { tab.press(key) }
  for i, (width, height) in all_windows() {
    tab.resize(width, height)
    faults.append(faults_of_fit(tab, width, height))
    if not is_same(tab.bounding_box(css(".camera")), pictures[i]) {
      faults.push("{width} by {height}: the picture jumps")
    }
  }

  expect faults == []
}

test "she's wholly in view as she falls along either edge of the tent, wearing ribbons" {
  set_time_limit(5m)
  (way, ribbons) = each(("left", "1 of 14"), ("right", "7 of 14"))
  tab = perform_the_round_trip(true)
  while score(tab)[0] != ribbons {
    tab.press("g")
    expect becomes_true(60s, () => tab.is_visible("Paused"))
  }

  tab.key_down(way)
  var faults = List<Text>()
  while score(tab)[2] == "0" {
    tab.press("space")
    for (width, height) in [(360, 640), (568, 320), (700, 480), (1280, 1000)] {
      tab.resize(width, height)
      faults.append(faults_of_fit(tab, width, height))
    }

    wait(200ms)
  }

  expect faults == []
}

// The words, their shade and the overhead view. In a large window there's no shade, and the
// placard's own box has an empty corner.
fn covers(tab: BrowserTab, width: Int) -> List<BoundingBox> {
  shade = if width < 1000 { ", .placard" } else { "" }
  tab.bounding_boxes(css("header, .coached, .placard > *, .overhead, .overhead span{shade}"))
    .map(shrunk)
}

fn expect_in_plain_sight(tab: BrowserTab, width: Int, parts: Str) {
  over = covers(tab, width)
  for part in tab.bounding_boxes(css(parts)) {
    expect is_inside(part, frame(tab)) and not over.any(cover => cover.overlaps(part))
  }
}

test "on an upright phone, the end of the rehearsal is in plain sight" {
  set_time_limit(3m)
  tab = open_window(390, 664)
  for (tenths, parts) in [
    (230, ".acrobat, .ribbon.next"), (345, ".acrobat"), (360, ".acrobat, #deck-right"),
  ] {
    wait_for_clock(tab, tenths)
    for (width, height) in [(390, 664), (390, 800), (360, 640)] {
      tab.resize(width, height)
      expect_in_plain_sight(tab, width, parts)
      for part in tab.bounding_boxes(css("h1, .placard button")) {
        expect is_inside(part, window_box(width, height))
      }
    }
  }
}

test "so is a second chance on the right platform, and the picture stays still as it ends" {
  set_time_limit(3m)
  tab = perform_the_round_trip(true)
  tab.resize(390, 664)
  tab.press("t")
  while whereabouts(tab) != "on the right platform" {
    tab.press("g")
    expect becomes_true(60s, () => tab.is_visible("Paused"))
  }

  tab.key_down("right")
  wait(1s)
  tab.press("space")
  expect becomes_true(5s, () => tab.is_visible("Second chance")) and score(tab)[0] == "7 of 14"
  expect_in_plain_sight(tab, 390, ".acrobat, #deck-right, #ribbon-8")
  picture = tab.bounding_box(css(".camera"))
  tab.press("p")
  expect is_same(tab.bounding_box(css(".camera")), picture)
}
