import math { tau }
import test_tabs { BrowserTab, css, open_tab }
import ../helpers { number_in, place_of, points_of, ready_for, wait_for_clock }
import ../rules/flight { Flier }
import ../rules/point { Point }

with test_tabs

// The Staircase starts six seconds before the end of a cycle.
const staircase_start = 54 * 120

// The station that she'd catch, if she dropped past a point at this tick.
fn caught_at(position: Point, tick: Int) -> Int? {
  some(:caught(hold)) =
    Flier { position, velocity: Point { y: 100.0 } }.ending(tick) else return none
  hold.station()
}

// The angles and lengths here are worked out from the spec, and not by wave.stet or rig.stet.
fn expect_swinging(tab: BrowserTab, cord: Int, tick: Int) {
  swings = F64(31 - cord)
  angle = 0.31 * (tau * swings * F64(tick) / 7200.0).cos()
  hanging = Point { x: angle.sin(), y: angle.cos() } * (600.0 * (16.0 / swings).powi(2))
  pivot = points_of(tab, "#cord-{cord} .wire")[0]
  expect points_of(tab, ".strut").has(pivot)

  // The page rounds each coordinate to a tenth.
  expect place_of(tab, "#weight-{cord}").distance_to(pivot + hanging) < 0.15
}

fn expect_catchable(tab: BrowserTab, cord: Int, tick: Int) {
  [top, weight] = points_of(tab, "#cord-{cord} .rope") else panic("a rope has two ends")
  expect points_of(tab, "#cord-{cord} .wire")[1] == top
    and place_of(tab, "#weight-{cord}") == weight
  expect points_of(tab, "#cord-{cord} .twist") == [top, weight]

  up = (top - weight) / top.distance_to(weight)
  foot = weight + up * number_in(tab, "#weight-{cord} .ball", "r")
  for hands in [top - up, top.toward(foot, 0.5), foot + up] {
    // Where two ropes are within reach, she gets the one with the lower number.
    caught = caught_at(hands, tick) else panic("she fell through a rope")
    expect caught == cord or (caught < cord and distance_to_rope(tab, caught, hands) < 15.2)
  }

  expect caught_at(top + up, tick) != cord and caught_at(foot - up, tick) != cord
}

fn distance_to_rope(tab: BrowserTab, cord: Int, hands: Point) -> F64 {
  ends = points_of(tab, "#cord-{cord} .rope")
  List.filled_by(101, i => ends[0].toward(ends[1], F64(i) / 100.0).distance_to(hands)).min()
    else panic("there are no points")
}

fn expect_row(tab: BrowserTab, tick: Int) {
  for cord in 1..=15 {
    expect_swinging(tab, cord, tick)
    expect_catchable(tab, cord, tick)
  }
}

test "in a rehearsal, each rope is drawn where she can catch it" {
  tab = open_tab("/")
  tab.set_frame_rate(10)
  tab.click(css("#act-rows"))
  for tenths in [3, 17] {
    wait_for_clock(tab, tenths)
    expect_row(tab, 19 * 120 + 12 * tenths)
  }
}

test "so it is in play, in a pause, and at any moment of a replay" {
  set_time_limit(2m)
  tab = ready_for(:staircase)
  tab.press("space")
  wait_for_clock(tab, 13)
  expect_row(tab, staircase_start + 156)

  wait_for_clock(tab, 31)
  tab.press("p")
  expect_row(tab, staircase_start + 372)

  tab.press("c")
  for moment in [1, 205] {
    tab.type("Moment of the crossing", "{moment}")
    expect_row(tab, staircase_start + moment)
  }
}

test "all fifteen cords are drawn at one angle when a cycle ends" {
  set_time_limit(2m)
  tab = ready_for(:staircase)
  tab.press("space")
  wait_for_clock(tab, 60)
  expect tab.is_visible("In line")
  for cord in 1..=15 {
    hanging = place_of(tab, "#weight-{cord}") - points_of(tab, "#cord-{cord} .wire")[0]
    expect hanging.x.atan2(hanging.y).is_near(0.31, 0.0005)
  }
}
