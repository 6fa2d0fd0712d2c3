// What the page tests share.
import test_tabs { BrowserTab, css, open_blank_tab, open_tab, wait }
import ./rules/acts { Act }
import ./rules/course { Course }
import ./rules/flight { Steer }
import ./rules/point { Point }
import ./rules/ribbon { Ribbon }
import ./rules/spans { Span }
import ./rules/wave { shown_seconds }

// Reads a pair of coordinates such as "12.5 40".
fn read_point(text: Str) -> Point {
  [x, y] = text.split(' ').list().filter_map(word => word.to_float())
    else panic("that isn't a pair of coordinates")
  Point { x, y }
}

// Where an element is, if its transform begins with a translation.
pub fn place_of(tab: BrowserTab, selector: Str) -> Point {
  transform = tab.attribute(css(selector), "transform") else panic("it has no transform")
  read_point(transform.replace("translate(", "").cut(')').0)
}

// The corners of a path that's made of straight lines.
pub fn points_of(tab: BrowserTab, selector: Str) -> List<Point> {
  path = tab.attribute(css(selector), "d") else panic("that isn't a path")
  path.replace("M", "").split('L').list().map(read_point)
}

pub fn start_act(act: Act) -> BrowserTab {
  tab = open_tab("/")
  tab.click(css("#act-{act.name}"))
  tab.click("Perform this act")
  tab
}

// The same, at ten frames a second.
pub fn ready_for(act: Act) -> BrowserTab {
  tab = start_act(act)
  tab.set_frame_rate(10)
  tab
}

// The page in a window of this size, at ten frames a second.
pub fn open_window(width: Int, height: Int, has_touch: Bool = true) -> BrowserTab {
  tab = open_blank_tab(browser: if has_touch { "phone" } else { "tab" })
  if has_touch { tab.add_touch_screen() }
  tab.resize(width, height)
  tab.visit("/")
  tab.set_frame_rate(10)
  tab
}

pub fn is_on(tab: BrowserTab, button: Str) -> Bool {
  tab.attribute(button, "aria-pressed") == "true"
}

// The ribbons, the time and the falls.
pub fn score(tab: BrowserTab) -> List<Text> { tab.texts(css(".score dd")) }

// The summary's ribbons, time, falls and missed openings.
pub fn summary(tab: BrowserTab) -> List<Text> { tab.texts(css(".summary dd")) }

// Waits until the clock shows so many tenths of a second. At ten frames a second, a frame is just
// 12 ticks, so the test then knows the very tick that's drawn.
pub fn wait_for_clock(tab: BrowserTab, tenths: Int) {
  while score(tab)[1] != "{tenths / 10}.{tenths % 10} s" { wait(100ms) }
}

// An attribute that's a number or a percentage.
pub fn number_in(tab: BrowserTab, selector: Str, attribute: Str) -> F64 {
  text = tab.attribute(css(selector), attribute) else panic("it has no such attribute")
  text.replace("%", "").to_float() else panic("that isn't a number")
}

// The ticks that each rect of a picture covers, counted from the picture's left edge.
pub fn spans_in(tab: BrowserTab, picture: Str, ticks_per_unit: F64) -> List<Span> {
  List.filled_by(tab.count(css("{picture} > rect")), i => {
    rect = "{picture} > rect:nth-of-type({i + 1})"
    (x, width) = (number_in(tab, rect, "x"), number_in(tab, rect, "width"))
    Span {
      from: (x * ticks_per_unit).round().to_int_clamped(),
      until: ((x + width) * ticks_per_unit).round().to_int_clamped(),
    }
  })
}

// Each bar is a span of ticks from now, so one that's crossing the line begins before 0.
pub data Lane { blue: List<Span>, green: List<Span> }

// A lane is five seconds long, so each percent of it is six ticks.
pub fn lane(tab: BrowserTab, steer: Steer) -> Lane {
  // The green bars have to come last, to cover the blue.
  expect tab.count(css(".lane .green + .blue")) == 0
  bars = spans_in(tab, ".lane-{steer.name}", 6.0)
  blue_count = tab.count(css(".lane-{steer.name} .blue"))
  Lane { blue: bars[..blue_count], green: bars[blue_count..] }
}

// Where a span begins and ends, to the nearest tenth of a second.
pub fn in_tenths(span: Span) -> (Int, Int) {
  ((span.from + 6).floor_div(12), (span.until + 6).floor_div(12))
}

pub fn advice(tab: BrowserTab) -> Text { tab.texts(css(".advice"))[0] }

pub fn whereabouts(tab: BrowserTab) -> Text {
  tab.name_of(css(".moving")).replace("Fifteen pendulums, with the acrobat ", "")
}

// The steering key ends any pause, and is left down.
pub fn let_go_at(tab: BrowserTab, tenths: Int, steer: Str) {
  tab.key_down(steer)
  wait_for_clock(tab, tenths)
  tab.press("space")
}

// She lets go at 1.0 s of Scattered Rows, and catches cord 1 at 1.9 s, while her mark is cord 2.
// The right arrow is still down.
pub fn land_short_of_the_mark() -> BrowserTab {
  tab = ready_for(:rows)
  let_go_at(tab, 10, "right")
  wait_for_clock(tab, 19)
  tab
}

// Waits for the last frame in which the clock has run for no more than so many ticks.
fn wait_for_last_frame_by(tab: BrowserTab, ticks: Int) {
  wait_for_clock(tab, ticks / 12)
  if not is_on(tab, "Slow motion") { return }

  // A frame is then six ticks, so the clock may have rounded up to this tenth.
  tenth = ticks / 12 * 12
  now = if shown_seconds(tenth - 6) == shown_seconds(tenth) { tenth - 6 } else { tenth }
  wait(100ms * ((ticks - now) / 6))
}

// Climbs, steers and lets go as the rehearsal did, and returns the keys that are still down. Frames
// have to be 12 ticks apart, so the leap is up to 11 ticks early.
pub fn take_off(tab: BrowserTab, course: Course, ribbon: Ribbon) -> List<Text> {
  climb = if ribbon.leap.from is :rope(_, 0) { "down" } else { "up" }
  var keys: List<Text> = [climb]
  if ribbon.leap.steer != :straight { keys.push(ribbon.leap.steer.name) }
  for key in keys { tab.key_down(key) }
  wait_for_last_frame_by(tab, ribbon.leap.tick - course.start)
  tab.press("space")
  keys
}

// Copies so many of the rehearsal's leaps, and keeps each one's keys down for `holding`.
pub fn copy_leaps(tab: BrowserTab, course: Course, leaps: Int, holding: Duration = 2s) {
  for ribbon in course.ribbons[..leaps] {
    keys = take_off(tab, course, ribbon)
    wait(holding)
    for key in keys { tab.key_up(key) }
  }
}

// Plays a whole act by the keyboard, from a pause, leaping when its rehearsal did.
pub fn perform(tab: BrowserTab, act: Act) {
  course = act.course()
  tab.set_frame_rate(10)
  tab.press("space")
  copy_leaps(tab, course, course.ribbons.size)
}

// From "Ready?", she stands on the left platform for so many seconds, and the crossing is ended.
pub fn stand_and_end(tab: BrowserTab, seconds: Int) {
  tab.press("space")
  wait(1s * (seconds - 1))
  wait_for_clock(tab, 10 * seconds)
  tab.press("c")
}
