// What a pause shows, and that it changes nothing.
import test_tabs { BrowserTab, becomes_true, css, wait }
import ./helpers {
  advice, land_short_of_the_mark, let_go_at, number_in, score, start_act, wait_for_clock,
  whereabouts,
}
import ./rules/flight { Steer }
import ./rules/openings { Span }
import ./rules/wave

with test_tabs

const about_green = "Green bars show when to let go, for each way of steering."
const about_blue = "Blue bars show leaps that bring you nearer."

// Each bar is a span of ticks from now.
data Lane { blue: List<Span>, green: List<Span> }

fn lane(tab: BrowserTab, steer: Steer) -> Lane {
  rects = ".lane-{steer.name} rect"
  bars = List.filled_by(tab.count(css(rects)), i => {
    rect = "{rects}:nth-child({i + 1})"
    (x, width) = (number_in(tab, rect, "x"), number_in(tab, rect, "width"))
    Span {
      from: max(0, (6.0 * x).round().to_int_clamped()),
      until: (6.0 * (x + width)).round().to_int_clamped(),
    }
  })

  blue_count = tab.count(css("{rects}.step"))
  Lane { blue: bars[..blue_count], green: bars[blue_count..] }
}

// Each bar's first and last moments on the crossing's clock, which shows so many tenths of a
// second.
fn times(bars: [Span], tenths: Int) -> List<Text> {
  bars.map(bar => {
    [bar.from, bar.until - 1].map(tick => wave.shown_seconds(12 * tenths + tick)).join(" to ")
  })
}

fn on_the_staircase() -> BrowserTab {
  tab = start_act(:staircase)
  tab.set_frame_rate(10)
  tab
}

fn pause_at(tab: BrowserTab, tenths: Int) {
  wait_for_clock(tab, tenths)
  tab.press("p")
}

test "a pause just after a landing shows the bars beyond the first few" {
  tab = on_the_staircase()
  let_go_at(tab, 38, "right")
  wait_for_clock(tab, 59)
  tab.press("space")
  pause_at(tab, 73)
  expect whereabouts(tab) == "on cord 4" and advice(tab) == about_green
  expect times(lane(tab, :left).green, 73) == ["8.6 to 9.4", "10.8 to 11.3", "11.3 to 11.7"]
  expect times(lane(tab, :straight).blue, 73) == ["8.6 to 9.4", "10.9 to 11.6"]
  expect tab.count(css(".lane-right rect")) == 0
}

test "so does a pause in a climb" {
  tab = on_the_staircase()
  let_go_at(tab, 20, "right")
  wait_for_clock(tab, 35)
  tab.key_down("down")
  pause_at(tab, 37)
  right = times(lane(tab, :right).green, 37)
  expect right.has("4.8 to 6.3") and right.has("6.9 to 8.5")
  expect times(lane(tab, :straight).green, 37).has("7.4 to 8.1")
  expect tab.count(css(".lane-left rect")) == 0
}

test "a pause with only blue bars shows them all, and says what they're for" {
  tab = land_short_of_the_mark()
  pause_at(tab, 21)
  expect times(lane(tab, :right).blue, 21) == ["3.3 to 3.7", "5.3 to 5.7"]
  expect tab.count(css(".lane rect")) == 2 and advice(tab) == about_blue
}

test "a second chance with only blue bars says so too" {
  tab = on_the_staircase()
  tab.press("t")
  let_go_at(tab, 30, "right")
  expect becomes_true(3s, () => tab.is_visible("Second chance"))
  expect whereabouts(tab) == "on the left platform" and score(tab)[..2] == ["1 of 9", "2.0 s"]
  expect tab.count(css(".lane rect")) == 3 and tab.count(css(".step")) == 3
  expect advice(tab) == about_blue
}
