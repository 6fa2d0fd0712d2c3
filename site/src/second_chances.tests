// Second chances, as a player meets them.
import test_tabs { BrowserTab, becomes_true, css, wait }
import ./helpers {
  in_tenths, is_on, land_short_of_the_mark, lane, let_go_at, number_in, perform, place_of,
  ready_for, score, spans_in, summary, wait_for_clock, whereabouts,
}
import ./rules/point { Point }

with test_tabs

fn heading(tab: BrowserTab) -> List<Text> { tab.texts(css(".placard h2")) }

fn staircase_with_second_chances() -> BrowserTab {
  tab = ready_for(:staircase)
  tab.press("t")
  tab
}

fn wait_for_second_chance(tab: BrowserTab) {
  expect becomes_true(3s, () => heading(tab) == ["Second chance"])
}

fn fall_at(tab: BrowserTab, tenths: Int) {
  let_go_at(tab, tenths, "left")
  wait_for_second_chance(tab)
  tab.key_up("left")
}

// Where she and every weight are drawn.
fn picture(tab: BrowserTab) -> List<Point> {
  List.filled_by(15, i => place_of(tab, "#weight-{i + 1}")) + [place_of(tab, ".acrobat")]
}

test "a fall goes back to a second before she let go, from where she can leap again" {
  set_time_limit(2m)
  tab = staircase_with_second_chances()
  tab.press("space")
  wait_for_clock(tab, 20)
  then = picture(tab)
  let_go_at(tab, 30, "left")
  wait_for_clock(tab, 49)
  expect score(tab)[2] == "0" and whereabouts(tab) == "leaping from the left platform"

  wait(1s)
  expect heading(tab) == ["Second chance"] and score(tab) == ["0 of 9", "2.0 s", "1"]
  expect whereabouts(tab) == "on the left platform" and picture(tab) == then
  expect in_tenths(lane(tab, :right).green[0]).1 == 4
  expect in_tenths(lane(tab, :right).green[1]) == (12, 24)

  tab.key_up("left")
  tab.press("space")
  wait_for_clock(tab, 21)
  expect heading(tab) == [] and whereabouts(tab) == "on the left platform"
  let_go_at(tab, 22, "right")
  wait_for_clock(tab, 32)
  expect whereabouts(tab) == "on cord 1" and score(tab) == ["1 of 9", "3.2 s", "1"]
  tab.press("p")
  expect heading(tab) == ["Paused"]
}

test "each fall counts once, and the switch lasts until the page is reloaded" {
  set_time_limit(2m)
  tab = staircase_with_second_chances()
  for (let_go, time, falls) in [(5, "0.0 s", "1"), (30, "2.0 s", "2"), (25, "1.5 s", "3")] {
    fall_at(tab, let_go)
    expect score(tab) == ["0 of 9", time, falls]
  }

  tab.press("r")
  expect heading(tab) == ["Ready?"] and score(tab)[2] == "0" and is_on(tab, "Second chances")
  tab.press("b")
  tab.click("Perform this act")
  expect is_on(tab, "Second chances")
  tab.reload()
  tab.click("Perform this act")
  expect not is_on(tab, "Second chances")
  tab.click("Second chances")
  expect is_on(tab, "Second chances") and heading(tab) == ["Ready?"]
}

test "the pause outlasts the help and the switch, and ends as any other does" {
  set_time_limit(2m)
  tab = staircase_with_second_chances()
  fall_at(tab, 15)
  tab.press("h")
  expect tab.has_text(css(".help"), "To try a fallen leap again, switch on Second chances")
  for key in ["escape", "t"] { tab.press(key) }
  wait(1s)
  expect heading(tab) == ["Second chance"] and score(tab)[1] == "0.5 s"
  tab.press(each("p", "g", "up"))
  wait(500ms)
  expect heading(tab) == [] and score(tab)[1] != "0.5 s"
}

test "a bar that had nearly passed comes back too" {
  set_time_limit(2m)
  tab = staircase_with_second_chances()
  tab.press("space")
  wait_for_clock(tab, 24)
  expect in_tenths(lane(tab, :right).green[0]).1 == 0
  fall_at(tab, 34)
  expect score(tab)[1] == "2.4 s" and in_tenths(lane(tab, :right).green[0]).1 == 0
}

test "she goes back no further than her landing, and has its blue bars" {
  set_time_limit(2m)
  tab = land_short_of_the_mark()
  tab.press("t")
  tab.key_up("right")
  wait_for_clock(tab, 25)
  tab.press("space")
  wait_for_clock(tab, 44)
  wait_for_second_chance(tab)
  expect whereabouts(tab) == "on cord 1" and score(tab)[1..] == ["1.9 s", "1"]

  // She landed at 1.93 s, and the bars are from 3.3 s to 3.7 s and from 5.3 s to 5.7 s.
  expect in_tenths(lane(tab, :right).blue[0]) == (14, 18)
  expect in_tenths(lane(tab, :right).blue[1]) == (33, 38)
}

test "she goes back to the grip that she had, and not the one that she left" {
  set_time_limit(2m)
  tab = land_short_of_the_mark()
  tab.press("t")
  tab.key_up("right")
  wait_for_clock(tab, 35)
  then = picture(tab)
  wait_for_clock(tab, 40)
  tab.key_down("up")
  wait_for_clock(tab, 45)
  expect place_of(tab, ".acrobat").distance_to(place_of(tab, "#weight-1")).is_near(116.0, 0.2)
  tab.press("space")
  wait_for_clock(tab, 65)
  wait_for_second_chance(tab)
  expect score(tab)[1] == "3.5 s" and picture(tab) == then and then[15].distance_to(then[0]) < 110.0
}

test "the chart and the replay leave out the time that was undone" {
  set_time_limit(2m)
  tab = staircase_with_second_chances()
  fall_at(tab, 46)
  expect score(tab)[1] == "3.6 s"
  let_go_at(tab, 38, "right")
  wait_for_clock(tab, 50)
  tab.press("c")
  expect summary(tab)[..3] == ["1 of 9", "5.0 s", "1"]
  expect tab.count(css(".chart .leap")) == 1 and tab.count(css(".chart .fall, .trail.doomed")) == 0

  // These are in the left platform's lane. The chart's 1000 units are 600 ticks.
  expect tab.count(css(`.chart .missed[y="-3"]`)) == 2
  expect spans_in(tab, ".chart", 0.6)[..2].map(in_tenths) == [(0, 4), (12, 24)]
  for i in 1..=2 {
    expect number_in(tab, ".chart rect:nth-of-type({i})", "y") == -3.0
  }

  for tenths in 0..=50 {
    tab.type("Moment of the crossing", "{12 * tenths}")
    expect score(tab)[2] == if tenths < 36 { "0" } else { "1" }
    expect (whereabouts(tab) == "on the left platform") == (tenths <= 38)
    expect whereabouts(tab) != "bouncing back from the net"
  }
}

test "the fall costs its star, and the other stars and the best go by the clock" {
  set_time_limit(3m)
  tab = staircase_with_second_chances()
  fall_at(tab, 20)
  expect score(tab)[1] == "1.0 s"
  perform(tab, :staircase)
  expect summary(tab)[..3] == ["9 of 9", "34.6 s", "1"]
  expect tab.texts(css(".summary li b")) == ["★", "☆", "★"]
  tab.press("b")
  expect tab.texts(css("#act-staircase small")) == ["★★☆ Best 34.6 s"]
}

test "it's the switch as she meets the net that counts, and C lets her come down" {
  set_time_limit(2m)
  tab = ready_for(:staircase)
  let_go_at(tab, 30, "left")
  wait_for_clock(tab, 51)
  tab.press("t")
  wait(1300ms)
  expect whereabouts(tab) == "bouncing back from the net"
  wait(200ms)
  expect whereabouts(tab) == "on the left platform" and score(tab)[1..] == ["6.6 s", "1"]
  expect heading(tab) == []

  tab.key_up("left")
  for key in ["t", "r"] { tab.press(key) }
  let_go_at(tab, 30, "left")
  wait_for_clock(tab, 40)
  tab.press("t")
  wait_for_second_chance(tab)
  expect score(tab)[1..] == ["2.0 s", "1"]

  tab.key_up("left")
  tab.press("r")
  let_go_at(tab, 30, "left")
  wait_for_clock(tab, 40)
  tab.press("c")
  expect summary(tab)[1..3] == ["6.5 s", "1"]
  expect tab.count(css(".chart .fall")) == 1
}

test "she keeps a ribbon that she took as she fell, even back at the very start" {
  set_time_limit(2m)
  tab = staircase_with_second_chances()
  let_go_at(tab, 1, "right")
  wait_for_clock(tab, 6)
  tab.key_down("left")
  wait_for_clock(tab, 9)
  for key in ["left", "right"] { tab.key_up(key) }
  expect score(tab)[0] == "1 of 9"
  wait_for_second_chance(tab)
  expect score(tab) == ["1 of 9", "0.0 s", "1"] and tab.count(css(".streamer")) == 1

  // Her mark is now cord 1, so the leap that was green is blue.
  expect tab.texts(css(".ribbon.next")) == ["2"] and tab.count(css(".lane-right .blue")) > 0
  tab.press("c")
  expect summary(tab) == ["1 of 9", "0.0 s", "1", "0"]
  expect tab.texts(css(".ribbon-mark")) == ["1"]
}

test "later second chances take that ribbon and its fall further back" {
  set_time_limit(2m)
  tab = staircase_with_second_chances()
  let_go_at(tab, 51, "right")
  wait_for_clock(tab, 55)
  tab.key_up("right")
  wait_for_second_chance(tab)
  expect score(tab) == ["1 of 9", "4.1 s", "1"]
  fall_at(tab, 41)
  expect score(tab) == ["1 of 9", "3.1 s", "2"]
  fall_at(tab, 31)
  expect score(tab) == ["1 of 9", "2.1 s", "3"]

  tab.press("c")
  expect summary(tab) == ["1 of 9", "2.1 s", "3", "2"] and tab.count(css(".chart .fall")) == 0
  expect tab.texts(css(".ribbon-mark")) == ["1"]
  expect place_of(tab, ".ribbon-mark") == Point { x: 1000.0, y: 7.5 }
  tab.type("Moment of the crossing", "240")
  expect score(tab) == ["0 of 9", "2.0 s", "0"]
}

test "a fall from the coach's leap leaves her with the player, and the crossing coached" {
  set_time_limit(2m)
  tab = staircase_with_second_chances()
  tab.press("g")
  expect becomes_true(5s, () => whereabouts(tab) == "leaping from the left platform")
  tab.key_down("left")
  wait_for_second_chance(tab)
  expect tab.attribute("Show me", "aria-pressed") == "false"
  expect tab.texts(css("header .coached")) == ["Coached"]

  // The coach can take her on from there.
  tab.press("g")
  expect becomes_true(10s, () => heading(tab) == ["Paused"])
  expect whereabouts(tab) == "on cord 1" and score(tab)[0] == "1 of 9" and score(tab)[2] == "1"
}
