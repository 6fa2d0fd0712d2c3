// What's in view, in windows of every size that README.md allows, and in a few smaller ones.
import test_tabs { BoundingBox, BrowserTab, becomes_true, css, open_tab, wait }
import ./helpers {
  advice, is_on, let_go_at, open_window, place_of, ready_for, score, start_act, wait_for_clock,
  whereabouts,
}
import ./rules/flight { Leap, Steer }
import ./rules/point { Point }
import ./rules/rig
import ./rules/wave { cord_count, cycle_ticks }

with test_tabs

// The browser rounds a box's edges to 1/64 of a pixel.
fn shrunk(box: BoundingBox) -> BoundingBox {
  BoundingBox { x: box.x + 0.1, y: box.y + 0.1, width: box.width - 0.2, height: box.height - 0.2 }
}

fn is_inside(part: BoundingBox, whole: BoundingBox) -> Bool {
  box = shrunk(part)
  whole.x <= box.x
    and box.x + box.width <= whole.x + whole.width
    and whole.y <= box.y
    and box.y + box.height <= whole.y + whole.height
}

fn is_same(a: BoundingBox, b: BoundingBox) -> Bool { is_inside(a, b) and is_inside(b, a) }

fn window_box(width: Int, height: Int) -> BoundingBox {
  BoundingBox { x: 0.0, y: 0.0, width: F64(width), height: F64(height) }
}

// The part of the window in which the picture shows.
fn frame(tab: BrowserTab) -> BoundingBox {
  (across, stage) = (tab.bounding_box(css(":has(> .camera)")), tab.bounding_box(css(".stage")))
  BoundingBox { ..stage, x: across.x, width: across.width }
}

// Each fault names the window, since a test tries many.
fn faults_of_fit(tab: BrowserTab, width: Int, height: Int) -> List<Text> {
  var faults = List<Text>()
  window = window_box(width, height)
  if tab.overflows_horizontally(css("html"))
      or not is_inside(tab.bounding_box(css("main")), window) {
    faults.push("the page scrolls")
  }

  parts = tab.bounding_boxes(css("button, .lane, .acrobat, .score dd, .advice"))
  expect parts.size == 9 + 5 + 3 + 1 + 3 + 1
  for i, part in parts {
    if not is_inside(part, window) { faults.push("part {i} is out of the window") }
    if parts[..i].any(other => shrunk(other).overlaps(part)) { faults.push("part {i} overlaps") }
  }

  if not is_inside(tab.bounding_box(css(".acrobat")), frame(tab)) { faults.push("she's cut off") }
  faults.map(fault => "{width} by {height}: {fault}")
}

fn perform_the_round_trip(has_touch: Bool) -> BrowserTab {
  tab = open_window(1280, 800, has_touch: has_touch)
  tab.click(css("#act-round_trip"))
  tab.click("Perform this act")
  tab
}

test "There and Back fits a tablet and small phones, with a touch screen or without" {
  set_time_limit(2m)
  tab = perform_the_round_trip(each(true, false))
  var faults = List<Text>()
  for (width, height) in [(768, 1024), (740, 360), (860, 400), (568, 320), (360, 640)] {
    tab.resize(width, height)
    faults.append(faults_of_fit(tab, width, height))
  }

  expect faults == []
}

// These are on both sides of each size at which the layout changes.
fn all_windows() -> List<(Int, Int)> {
  widths = [360, 430, 567, 568, 639, 640, 719, 720, 799, 800, 859, 860, 959, 960, 999, 1000, 1900]
  heights = [320, 390, 499, 500, 559, 560, 625, 640, 660, 720, 1100]
  widths.flat_map(width => {
    heights.filter(height => width >= 568 or height >= 640).map(height => (width, height))
  })
}

test "a crossing fits every window, and no advice or pause moves the picture" {
  set_time_limit(8m)
  tab = perform_the_round_trip(each(true, false))

  // The time gets another digit, and the advice is at its longest.
  tab.press("space")
  wait(100s)
  tab.key_down("right")
  expect becomes_true(9s, () => advice(tab).starts_with("Keep steering right."))

  var faults = List<Text>(), pictures = List<BoundingBox>()
  for (width, height) in all_windows() {
    tab.resize(width, height)
    faults.append(faults_of_fit(tab, width, height))
    pictures.push(tab.bounding_box(css(".camera")))
  }

  // Now she's paused, with the shortest advice.
  for key in ["g", "p"] { tab.press(key) }
  for i, (width, height) in all_windows() {
    tab.resize(width, height)
    faults.append(faults_of_fit(tab, width, height))
    if not is_same(tab.bounding_box(css(".camera")), pictures[i]) {
      faults.push("{width} by {height}: the picture jumps")
    }
  }

  expect faults == []
}

test "she's wholly in view as she falls along either edge of the tent, wearing ribbons" {
  set_time_limit(5m)
  (way, ribbons) = each(("left", "1 of 14"), ("right", "7 of 14"))
  tab = perform_the_round_trip(true)
  while score(tab)[0] != ribbons {
    tab.press("g")
    expect becomes_true(60s, () => tab.is_visible("Paused"))
  }

  tab.key_down(way)
  var faults = List<Text>()
  while score(tab)[2] == "0" {
    tab.press("space")
    for (width, height) in [(360, 640), (568, 320), (700, 480), (1280, 1000)] {
      tab.resize(width, height)
      faults.append(faults_of_fit(tab, width, height))
    }

    wait(200ms)
  }

  expect faults == []
}

test "on a phone, every screen fits, and the camera keeps her in view" {
  set_time_limit(3m)
  tab = open_tab("/")
  tab.resize(360, 700)
  tab.set_frame_rate(10)
  tab.click(css("#act-great_leap"))
  wait(18s)
  expect place_of(tab, ".acrobat").x > 900.0 and 0.0 < tab.bounding_box(css(".acrobat")).x < 320.0
  expect not tab.overflows_horizontally(css("html"))

  tab.click("Perform this act")
  expect not tab.overflows_horizontally(css("html")) and tab.bounding_box("Let go").y < 620.0
  tab.press("space")
  wait(2s)
  tab.click("End here, and see the chart")
  wait(200ms)
  expect not tab.overflows_horizontally(css("html")) and tab.bounding_box(css(".cursor")).x < 360.0
}

test "upright or sideways, a phone shows the score, the bars and the buttons all at once" {
  set_time_limit(2m)
  tab = start_act(:staircase)
  for (width, height) in [
    (320, 550), (390, 660), (390, 800), (844, 390), (740, 360), (667, 330), (800, 290),
  ] {
    tab.resize(width, height)
    for part in tab.bounding_boxes(css(".score, .acrobat, .lane, button")) {
      expect 0.0 <= part.x and part.x + part.width <= F64(width)
      expect 0.0 <= part.y and part.y + part.height <= F64(height)
    }

    // The advice gets shorter as the clock starts. A line's height is rounded to 1/64 pixel.
    stage = tab.bounding_box(css(".stage"))
    tab.press("space")
    expect tab.bounding_box(css(".stage")).height.is_near(stage.height, 0.1)
    tab.press("r")
  }
}

test "on a sideways phone she's half as large again, and in view from one platform to the other" {
  set_time_limit(5m)
  tab = start_act(:great_leap)
  tab.resize(844, 390)
  tab.set_frame_rate(10)

  // This window's stage has room for a whole picture that's 461 pixels wide.
  stage = tab.bounding_box(css(".stage"))
  fitted_width = stage.height * rig.width / rig.height
  expect fitted_width >= 461.0 and tab.bounding_box(css(".moving")).width >= 1.5 * fitted_width

  // She falls to the net first, and the coach then takes her across.
  tab.key_down("left")
  tab.press("space")
  while not tab.is_visible("Bravo!") {
    her = tab.bounding_box(css(".acrobat"))
    expect stage.x <= her.x and her.x + her.width <= stage.x + stage.width
    expect stage.y <= her.y and her.y + her.height <= stage.y + stage.height
    if score(tab)[2] == "1" and not is_on(tab, "Show me") { tab.press("g") }

    wait(100ms)
  }
}

test "at any width the top bar's buttons fit in a row, and a pause's heading clears the overhead view" {
  set_time_limit(3m)
  tab = ready_for(:round_trip)
  tab.press("t")
  let_go_at(tab, 1, "left")
  expect becomes_true(3s, () => tab.is_visible("Second chance"))
  tab.key_up("left")
  for (width, height) in [
    (320, 700), (360, 700), (390, 800), (720, 800), (844, 390), (860, 800), (1280, 800),
  ] {
    tab.resize(width, height)
    parts = tab.bounding_boxes(
      css(if width < 720 { "header button" } else { ".act strong, .score, header button" })
    )

    var edge = 0.0
    for part in parts {
      expect edge <= part.x + 0.1 and part.width >= 24.0
      edge = part.x + part.width
    }

    expect edge <= F64(width)

    // A sideways phone hides the overhead view during a pause.
    if height < 500 { continue }
    (words, view) = (tab.bounding_box(css(".placard h2")), tab.bounding_box(css(".overhead")))
    expect words.x + words.width <= view.x or view.x + view.width <= words.x
  }
}

// The words, their shade and the overhead view. Only a placard that spans the stage has a shade.
fn covers(tab: BrowserTab) -> List<BoundingBox> {
  stage = tab.bounding_box(css(".stage"))
  shades = tab.bounding_boxes(css("header, .placard")).filter(box => box.width >= stage.width)
  (tab.bounding_boxes(css(".coached, .placard > *, .overhead, .overhead span")) + shades).map(
    shrunk
  )
}

fn expect_in_plain_sight(tab: BrowserTab, parts: Str) {
  over = covers(tab)
  for part in tab.bounding_boxes(css(parts)) {
    expect is_inside(part, frame(tab)) and not over.any(cover => cover.overlaps(part))
  }
}

test "on an upright phone, the end of the rehearsal is in plain sight" {
  set_time_limit(3m)
  tab = open_window(390, 664)
  for (tenths, parts) in [
    (230, ".acrobat, .ribbon.next"),
    (345, ".acrobat"),
    (360, ".acrobat, #deck-right"),
  ] {
    wait_for_clock(tab, tenths)
    for (width, height) in [(390, 664), (390, 800), (360, 640)] {
      tab.resize(width, height)
      expect_in_plain_sight(tab, parts)
      for part in tab.bounding_boxes(css("h1, .placard button")) {
        expect is_inside(part, window_box(width, height))
      }
    }
  }
}

test "so is a second chance on the right platform, and the picture stays still as it ends" {
  set_time_limit(3m)
  tab = perform_the_round_trip(true)
  tab.resize(390, 664)
  tab.press("t")
  while whereabouts(tab) != "on the right platform" {
    tab.press("g")
    expect becomes_true(60s, () => tab.is_visible("Paused"))
  }

  tab.key_down("right")
  wait(1s)
  tab.press("space")
  expect becomes_true(5s, () => tab.is_visible("Second chance")) and score(tab)[0] == "7 of 14"
  expect_in_plain_sight(tab, ".acrobat, #deck-right, #ribbon-8")
  picture = tab.bounding_box(css(".camera"))
  tab.press("p")
  expect is_same(tab.bounding_box(css(".camera")), picture)
}

// The platforms, and where her hands can be on a safe leap, or as they just reach a rope's foot.
fn places_she_can_be() -> List<Point> {
  var places = rig.Side.all.map(rig.deck)
  var holds: List<rig.Hold> = [:platform(:left), :platform(:right)]
  for cord in 1..=cord_count { holds.extend([:rope(cord, 0), :rope(cord, rig.top_grip)]) }
  for tick in 0..cycle_ticks by 173 {
    for cord in 1..=cord_count { places.push(rig.on_cord(cord, rig.rope_bottom, tick)) }
    for from in holds {
      for steer in Steer.all {
        flown = Leap { from, tick, steer }.fly()
        if flown.ending != :net { places.extend(flown.path.map(flier => flier.position)) }
      }
    }
  }

  places
}

// The part of the picture that nothing may cover, as upright strips in its own units. The margins
// hold her body, the weight under her, and the number over a ribbon.
fn strips_to_keep_clear() -> List<BoundingBox> {
  places = places_she_can_be()
  List.filled_by(76, i => 20.0 * F64(i)).map(x => {
    ys = places.filter(place => x - 45.0 <= place.x <= x + 65.0).map(place => place.y)
    (some(top), some(bottom)) = (ys.min(), ys.max()) else panic("she can get to every strip")
    BoundingBox { x, y: top - 55.0, width: 20.0, height: min(bottom + 60.0, 700.0) - top + 55.0 }
  })
}

// Where a stretch of the picture can show, on one axis, wherever the camera may point.
fn sweep(part: (F64, F64), picture: (F64, F64), shown: (F64, F64)) -> (F64, F64) {
  hidden = picture.1 - shown.1
  (least, most) = if hidden > 0.0 { (shown.0 - hidden, shown.0) } else { (picture.0, picture.0) }
  from = max(least + part.0, shown.0)
  (from, min(most + part.0 + part.1, shown.0 + shown.1) - from)
}

fn faults_of_cover(tab: BrowserTab, strips: [BoundingBox]) -> List<Text> {
  (picture, shown, over) = (tab.bounding_box(css(".camera")), frame(tab), covers(tab))
  scale = picture.width / rig.width
  var faults = List<Text>()
  for strip in strips {
    (x, across) = sweep(
      (scale * strip.x, scale * strip.width),
      (picture.x, picture.width),
      (shown.x, shown.width),
    )

    (y, down) = sweep(
      (scale * strip.y, scale * strip.height),
      (picture.y, picture.height),
      (shown.y, shown.height),
    )

    swept = BoundingBox { x, y, width: across, height: down }
    if over.find_where(cover => cover.overlaps(swept)) is some(i) {
      faults.push("cover {i} is over x = {strip.x}")
    }
  }

  faults.truncate(1)
  stage = tab.bounding_box(css(".stage"))
  parts = tab.bounding_boxes(css(".coached, .placard > *, .overhead")).map(shrunk)
  for i, part in parts {
    if parts[..i].any(other => other.overlaps(part)) { faults.push("words {i} overlap others") }
  }

  for part in tab.bounding_boxes(css(".placard > *, .overhead")) {
    if not is_inside(part, stage) { faults.push("words are cut off") }
  }

  faults
}

type Scene = rehearsal | coaching | coach_paused | second_chance

test "in no window is anything over a place where she, her hold or a ribbon could be" {
  set_time_limit(8m)
  scene = each(Scene.all)
  tab = if scene == :rehearsal { open_window(1280, 800) } else { perform_the_round_trip(true) }
  if scene != :rehearsal {
    for key in ["t", "g"] { tab.press(key) }
    expect becomes_true(9s, () => tab.is_visible("Coached"))
  }

  if scene == :coach_paused { tab.press("p") }
  if scene == :second_chance {
    tab.key_down("left")
    expect becomes_true(9s, () => tab.is_visible("Second chance"))
  }

  strips = strips_to_keep_clear()
  var faults = List<Text>()
  for (width, height) in all_windows() {
    tab.resize(width, height)
    var found = faults_of_cover(tab, strips)
    if not is_inside(tab.bounding_box(css(".stage")), window_box(width, height)) {
      found.push("the stage is off the first screen")
    }

    faults.extend(found.map(fault => "{width} by {height}: {fault}"))
  }

  expect faults == []
}
