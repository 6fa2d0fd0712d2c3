import test_tabs { BrowserTab, css, wait }
import ../helpers {
  advice, in_tenths, lane, let_go_at, number_in, perform, points_of, ready_for, score, spans_in,
  stand_and_end, start_act, summary, wait_for_clock, whereabouts,
}
import ../rules/chart
import ../rules/flight { Steer }
import ../rules/point { Point }

with test_tabs

test "a finished crossing is summed up, charted and remembered" {
  set_time_limit(3m)
  tab = start_act(:great_leap)
  perform(tab, :great_leap)
  tab.press("space")
  expect tab.is_visible("Bravo!") and summary(tab)[..3] == ["4 of 4", "22.0 s", "0"]
  expect summary(tab)[3] == "{tab.count(css(".chart .missed"))}"
  expect tab.count(css(".confetti")) == 1 and tab.count(css(".arc")) == 0
  expect tab.count(css(".swings")) == 15 and tab.count(css(".chart .fall")) == 0
  expect tab.texts(css(".ribbon-mark")) == ["1", "2", "3", "4"]
  expect tab.texts(css(".second")) == ["0 s", "5 s", "10 s", "15 s", "20 s"]

  // The act runs from second 28 of the cycle to second 50.
  expect tab.texts(css(".formation")) == ["Two rows", "Three rows", "Four rows"]

  // Two seconds in, the odd cords are at the far right, and the even ones at the far left.
  expect points_of(tab, ".chart > g:nth-of-type(3) .swings")[20].y == 52.5 - 7.5
  expect points_of(tab, ".chart > g:nth-of-type(4) .swings")[20].y == 67.5 + 7.5

  // Each missed opening is in the lane of a station where she waited.
  lanes = List.filled_by(
    tab.count(css(".chart .missed")),
    i => (number_in(tab, ".chart rect:nth-of-type({i + 1})", "y") + 3.0) / 15.0,
  )
  expect lanes.all(lane => [0.0, 2.0, 7.0, 14.0].has(lane)) and lanes.has(7.0)

  // The last leap goes from cord 14's lane to the right platform's. Each lane is 15 units high.
  last_leap = points_of(tab, ".leap ~ .leap ~ .leap ~ .leap")
  expect 210.0 <= last_leap[0].y <= 225.0 and last_leap.last() == Point { x: 1000.0, y: 247.5 }

  expect tab.texts(css(".summary li"))
    == ["★ Finish the crossing", "★ Never touch the net", "☆ Beat the rehearsal’s 22.0 s"]

  tab.click("Next act")
  expect tab.texts(css(".act strong")) == ["There and Back"]
  tab.reload()
  expect tab.texts(css("nav small"))[..4] == ["☆☆☆", "☆☆☆", "★★☆ Best 22.0 s", "☆☆☆"]
}

test "three saved stars are kept when a crossing in the same time earns only two" {
  set_time_limit(3m)
  tab = start_act(:great_leap)
  tab.store(:local, "bests", `{"by_act":{"great_leap":{"ticks":2636,"stars":3}}}`)
  perform(tab, :great_leap)
  expect summary(tab)[1] == "22.0 s" and tab.count(css(".summary .earned")) == 2
  tab.reload()
  expect tab.texts(css("#act-great_leap small")) == ["★★★ Best 22.0 s"]
}

// She stood for five seconds, so each second is 200 units of the chart.
fn review_of_five_seconds() -> BrowserTab {
  tab = ready_for(:great_leap)
  stand_and_end(tab, 5)
  tab
}

test "the openings that were forecast, and let pass, are the ones that the chart shows" {
  set_time_limit(2m)
  ready = start_act(:great_leap)
  tab = review_of_five_seconds()
  expect tab.is_visible("The story so far") and ready.count(css(".lane rect")) == 6
  expect summary(tab) == ["0 of 4", "5.0 s", "0", "6"]

  second_mark = ".chart rect:nth-of-type(2)"
  expect number_in(tab, second_mark, "y") == -3.0
  for attribute in ["x", "width"] {
    percent = number_in(ready, ".lane-right rect:nth-of-type(2)", attribute)
    expect number_in(tab, second_mark, attribute).is_near(10.0 * percent, 0.1)
  }
}

test "on a rope, green bars that overlap are charted and counted as one missed opening" {
  set_time_limit(2m)
  tab = ready_for(:staircase)
  tab.key_down("right")
  wait_for_clock(tab, 20)
  tab.press("space")

  // The lanes show ticks 480 to 1080 of the crossing, and the chart shows all 1080.
  wait_for_clock(tab, 40)
  lanes = Steer.all.map(steer => lane(tab, steer)).map(bars => bars.blue + bars.green)
  wait_for_clock(tab, 90)
  tab.press("c")
  marks = spans_in(tab, ".chart", 1.08)
  for tick in 0..600 {
    expect marks.any(mark => mark.has(480 + tick))
      == lanes.any(bars => bars.any(bar => bar.has(tick)))
  }

  // The first mark is from before she left the platform, and the rest are in cord 1's lane.
  expect lanes.map(bars => bars.size) == [0, 2, 7] and marks.size == 8 and summary(tab)[3] == "8"
  expect tab.count(css(`.chart .missed[y="12"]`)) == 7
}

test "the seconds and the patterns are written where they happened" {
  tab = review_of_five_seconds()
  expect tab.texts(css(`.second[x="0"], .second[x="600"]`)) == ["0 s", "3 s"]
  expect tab.texts(css(`.formation[x="400"]`)) == ["Two rows"]
}

test "an opening that she climbs through is missed, though it never had a green bar" {
  set_time_limit(2m)
  tab = ready_for(:rows)
  let_go_at(tab, 35, "right")
  wait_for_clock(tab, 53)
  expect whereabouts(tab) == "on cord 2" and advice(tab) == "Climb up to the gold diamond."
  tab.key_down("up")
  for tenths in 53..=59 {
    wait_for_clock(tab, tenths)
    expect Steer.all.all(steer => lane(tab, steer).green.is_empty())
  }

  // The chart's 1000 units are 708 ticks. The marks are in the lanes of the platform and cord 2.
  tab.press("c")
  expect summary(tab)[3] == "2"
  expect spans_in(tab, ".chart", 0.708).map(in_tenths) == [(2, 17), (56, 58)]
  expect [1, 2].map(i => number_in(tab, ".chart rect:nth-of-type({i})", "y")) == [-3.0, 27.0]
}

fn expect_part(tab: BrowserTab, number: Int, ends: (Str, Str)) {
  expect tab.texts(css(".legend h3")) == ["Swings over time, part {number} of 2"]
  seconds = tab.texts(css(".second"))
  expect seconds[0] == ends.0 and seconds[seconds.size - 1] == ends.1
}

test "a crossing of 100 s is charted in two parts, and the slider moves through them" {
  set_time_limit(5m)
  tab = ready_for(:staircase)
  stand_and_end(tab, 100)
  expect summary(tab)[3] == "62"
  expect_part(tab, 2, ("50 s", "100 s"))
  tab.type("Moment of the crossing", "{499 * 12}")
  expect_part(tab, 1, ("0 s", "50 s"))
  tab.type("Moment of the crossing", "{500 * 12}")
  expect_part(tab, 2, ("50 s", "100 s"))
}

test "each missed opening can be shown on the stage, with the leap that was open" {
  tab = review_of_five_seconds()
  var times = List<Text>()
  for _ in 0..7 {
    tab.click("Next missed opening")
    expect tab.count(css(".arc.open")) == 1
    times.push(score(tab)[1])
  }

  expect times[..6] == times[..6].sorted() and Set.of(times).size == 6 and times[6] == times[0]
  tab.type("Moment of the crossing", "120")
  expect tab.count(css(".arc")) == 0 and tab.attribute(css(".cursor"), "d") == "M200 -3V273"
}

test "a replay runs from the start, stops at the end, and gives way to the slider" {
  tab = review_of_five_seconds()
  tab.click("Replay")
  wait(1s)
  expect "0.8 s" <= score(tab)[1] <= "1.0 s"
  tab.type("Moment of the crossing", "480")
  wait(1s)
  expect score(tab)[1] == "4.0 s"
  tab.click("Replay")
  wait(2s)
  expect score(tab)[1] == "5.0 s" and tab.attribute("Replay", "aria-pressed") == "false"
}

test "pressing on the chart shows that moment, and passing over it doesn't" {
  set_time_limit(2m)
  tab = review_of_five_seconds()
  tab.point_at(css(".chart"), 400.0, 50.0)
  tab.pointer_down()
  expect score(tab)[1] == "2.0 s"
  tab.point_at(css(".chart"), 600.0, 50.0)
  tab.pointer_up()
  tab.point_at(css(".chart"), 100.0, 50.0)
  expect score(tab)[1] == "3.0 s"
}

test "a chart that doesn't fit stays still under the mouse, and then follows the slider again" {
  set_time_limit(2m)
  tab = review_of_five_seconds()
  tab.resize(390, 900)
  wait(300ms)
  left_edge = tab.bounding_box(css(".chart")).x
  tab.point_at(css(".chart"), 800.0, 50.0)
  tab.pointer_down()
  wait(300ms)
  tab.point_at(css(".chart"), 700.0, 50.0)
  tab.pointer_up()
  wait(300ms)
  expect score(tab)[1] == "3.5 s" and tab.bounding_box(css(".chart")).x == left_edge

  tab.type("Moment of the crossing", "0")
  expect_cursor_in_view(tab)
  expect tab.bounding_box(css(".chart")).x > left_edge
}

test "dragging to the chart's right edge reaches the crossing's last moment" {
  set_time_limit(2m)
  tab = review_of_five_seconds()
  tab.point_at(css(".chart"), 400.0, 50.0)
  tab.pointer_down()
  tab.point_at(css(".chart"), 1010.0, 50.0)
  tab.pointer_up()
  expect tab.value("Moment of the crossing") == "600"
}

test "ending in the middle of a fall charts the fall" {
  tab = start_act(:staircase)
  tab.key_down("left")
  tab.press("space")
  wait(1500ms)
  tab.press("c")
  expect summary(tab)[2] == "1" and tab.count(css(".trail.doomed")) == 1
  expect points_of(tab, ".chart .fall").map(point => point.y).max() == 270.0

  // The top bar follows the replay, but the summary is of the whole crossing.
  whole = summary(tab)
  tab.type("Moment of the crossing", "0")
  expect score(tab) == ["0 of 9", "0.0 s", "0"] and summary(tab) == whole
}

test "an unfinished crossing saves nothing, and All acts goes back to its rehearsal" {
  set_time_limit(2m)
  tab = ready_for(:staircase)
  let_go_at(tab, 20, "right")
  wait_for_clock(tab, 30)
  tab.press("c")
  expect tab.is_visible("The story so far") and summary(tab) == ["1 of 9", "3.0 s", "0", "1"]
  expect tab.texts(css(".summary button")) == ["Try again", "All acts"]

  tab.click("All acts")
  expect tab.is_visible("Now rehearsing") and tab.texts(css(".act strong")) == ["The Staircase"]
  expect score(tab)[1] == "0.0 s" and tab.stored(:local, "bests") is none
  expect tab.texts(css("nav small")) == ["☆☆☆", "☆☆☆", "☆☆☆", "☆☆☆", "Press again for another"]
}

test "a crossing that's ended before it begins has an empty chart" {
  tab = start_act(:staircase)
  tab.press("c")
  expect summary(tab) == ["0 of 9", "0.0 s", "0", "0"] and tab.is_disabled("Next missed opening")
  tab.click("Replay")
  wait(200ms)
  tab.click("Try again")
  expect tab.is_visible("Ready?") and tab.stored(:local, "bests") is none
}

fn expect_names_apart(tab: BrowserTab) {
  names = tab.bounding_boxes(css(".formation"))

  // On any chart, the names are kept apart by giving each this much room, so they have to fit in
  // it.
  room = chart.name_width * tab.bounding_box(css(".chart")).width / 1084.0
  expect names.size == 9 and names.all(name => name.width + 3.0 < room)
  for i in 1..names.size {
    expect names[i - 1].x + names[i - 1].width + 3.0 < names[i].x
  }
}

fn expect_cursor_in_view(tab: BrowserTab) {
  wait(300ms)
  (cursor, visible) = (tab.bounding_box(css(".cursor")), tab.bounding_box(css("#chart-scroller")))
  expect visible.x <= cursor.x and cursor.x + cursor.width <= visible.x + visible.width

  // The lanes' names are in view too, and don't hide it.
  (names, whole) = (tab.bounding_boxes(css(".lane-name")), tab.bounding_box(css(".chart")))
  expect names.size == 18
  for lane, name in names {
    expect visible.x <= name.x and name.x + name.width < cursor.x
    y = if lane == 17 { 270.0 } else { 15.0 * F64(lane) + 7.5 }
    expect (name.y + name.height / 2.0).is_near(whole.y + (y + 20.0) * whole.width / 1084.0, 1.0)
  }
}

test "a chart of 88 s can be read, before and after the window narrows" {
  set_time_limit(5m)
  tab = ready_for(:staircase)
  stand_and_end(tab, 88)
  expect_names_apart(tab)
  tab.resize(390, 800)
  expect_names_apart(tab)
  expect_cursor_in_view(tab)
  expect tab.bounding_box(css(".chart")).x < -300.0
}

test "the cursor stays in view however the window changes, wherever it is on the chart" {
  set_time_limit(3m)
  tab = review_of_five_seconds()
  for moment in ["600", "400", "0"] {
    tab.type("Moment of the crossing", moment)
    for (width, height) in [
      (1280, 500), (1280, 800), (390, 800), (800, 390), (320, 550), (550, 320), (920, 800),
      (1280, 800),
    ] {
      tab.resize(width, height)
      expect_cursor_in_view(tab)
    }
  }
}
