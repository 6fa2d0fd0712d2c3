// What the page tests share.
import test_tabs { BrowserTab, css, open_blank_tab, open_tab, wait }
import ./rules/acts { Act }
import ./rules/course { Course }
import ./rules/point { Point }
import ./rules/ribbon { Ribbon }

// Reads a pair of coordinates such as "12.5 40".
fn read_point(text: Str) -> Point {
  [x, y] = text.split(' ').list().filter_map(word => word.to_float())
    else panic("that isn't a pair of coordinates")
  Point { x, y }
}

// Where an element is, if its transform begins with a translation.
pub fn place_of(tab: BrowserTab, selector: Str) -> Point {
  transform = tab.attribute(css(selector), "transform") else panic("it has no transform")
  read_point(transform.replace("translate(", "").cut(')').0)
}

// The corners of a path that's made of straight lines.
pub fn points_of(tab: BrowserTab, selector: Str) -> List<Point> {
  path = tab.attribute(css(selector), "d") else panic("that isn't a path")
  path.replace("M", "").split('L').list().map(read_point)
}

pub fn start_act(act: Act) -> BrowserTab {
  tab = open_tab("/")
  tab.click(css("#act-{act.name}"))
  tab.click("Perform this act")
  tab
}

// The page in a window of this size, at ten frames a second.
pub fn open_window(width: Int, height: Int, has_touch: Bool = true) -> BrowserTab {
  tab = open_blank_tab(browser: if has_touch { "phone" } else { "tab" })
  if has_touch { tab.add_touch_screen() }
  tab.resize(width, height)
  tab.visit("/")
  tab.set_frame_rate(10)
  tab
}

pub fn is_on(tab: BrowserTab, button: Str) -> Bool {
  tab.attribute(button, "aria-pressed") == "true"
}

// The ribbons, the time and the falls.
pub fn score(tab: BrowserTab) -> List<Text> { tab.texts(css(".score dd")) }

// Waits until the clock shows so many tenths of a second. At ten frames a second, a frame is just
// 12 ticks, so the test then knows the very tick that's drawn.
pub fn wait_for_clock(tab: BrowserTab, tenths: Int) {
  while score(tab)[1] != "{tenths / 10}.{tenths % 10} s" { wait(100ms) }
}

// An attribute that's a number or a percentage.
pub fn number_in(tab: BrowserTab, selector: Str, attribute: Str) -> F64 {
  text = tab.attribute(css(selector), attribute) else panic("it has no such attribute")
  text.replace("%", "").to_float() else panic("that isn't a number")
}

// Where a bar begins and ends, in tenths of a second from now.
pub fn tenths_ahead(tab: BrowserTab, bar: Str) -> (F64, F64) {
  (x, width) = (number_in(tab, bar, "x"), number_in(tab, bar, "width"))
  ((x / 2.0).round(), ((x + width) / 2.0).round())
}

pub fn advice(tab: BrowserTab) -> Text { tab.texts(css(".advice"))[0] }

pub fn whereabouts(tab: BrowserTab) -> Text {
  tab.name_of(css(".moving")).replace("Fifteen pendulums, with the acrobat ", "")
}

// The steering key ends any pause, and is left down.
pub fn let_go_at(tab: BrowserTab, tenths: Int, steer: Str) {
  tab.key_down(steer)
  wait_for_clock(tab, tenths)
  tab.press("space")
}

// She lets go at 1.0 s of Scattered Rows, and catches cord 1 at 1.9 s, while her mark is cord 2.
// The right arrow is still down.
pub fn land_short_of_the_mark() -> BrowserTab {
  tab = start_act(:rows)
  tab.set_frame_rate(10)
  tab.key_down("right")
  wait_for_clock(tab, 10)
  tab.press("space")
  wait_for_clock(tab, 19)
  tab
}

// Climbs, steers and lets go as the rehearsal did, and returns the keys that are still down. Frames
// have to be 12 ticks apart, so the leap is up to 11 ticks early.
pub fn take_off(tab: BrowserTab, course: Course, ribbon: Ribbon) -> List<Text> {
  climb = if ribbon.leap.from is :rope(_, 0) { "down" } else { "up" }
  var keys: List<Text> = [climb]
  if ribbon.leap.steer != :straight { keys.push(ribbon.leap.steer.name) }
  for key in keys { tab.key_down(key) }
  wait_for_clock(tab, (ribbon.leap.tick - course.start) / 12)
  tab.press("space")
  keys
}

// Plays a whole act by the keyboard, leaping when its rehearsal did.
pub fn perform(tab: BrowserTab, act: Act) {
  course = act.course()
  tab.set_frame_rate(10)
  tab.press("space")
  for ribbon in course.ribbons {
    keys = take_off(tab, course, ribbon)
    wait(2s)
    for key in keys { tab.key_up(key) }
  }
}
