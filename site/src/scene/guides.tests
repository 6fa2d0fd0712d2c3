import test_tabs { becomes_true, css, open_tab, wait }
import ../helpers { place_of, points_of, ready_for, score, start_act, wait_for_clock, whereabouts }
import ../rules/acts { Act }
import ../rules/rig

with test_tabs

test "the arc is plain for a safe leap, red for a fall, and green for an opening" {
  tab = start_act(:staircase)
  expect tab.count(css(".arc")) == 1 and tab.count(css(".arc.open, .arc.doomed")) == 0
  tab.key_down("left")
  expect tab.count(css(".arc.doomed")) == 1 and place_of(tab, ".arc circle").y > 690.0
  tab.key_down("right")
  wait(2s)
  expect tab.count(css(".arc.open")) == 1
}

test "she lands where the arc ends" {
  tab = start_act(:staircase)
  tab.key_down("right")
  wait(2s)
  promised = place_of(tab, ".arc circle")
  tab.press("space")
  wait(300ms)
  expect place_of(tab, ".arc circle") == promised
  expect becomes_true(1s, () => place_of(tab, ".acrobat").distance_to(promised) < 3.0)
  expect score(tab)[0] == "1 of 9"
}

test "a diamond marks where the next ribbon's leap took off" {
  set_time_limit(2m)
  tab = start_act(:staircase)
  tab.key_down("right")
  wait(2s)
  tab.press("space")
  wait(2s)

  // The second leap of the rehearsal leaves from the foot of cord 1.
  expect place_of(tab, ".takeoff").distance_to(place_of(tab, "#weight-1")).is_near(56.0, 0.2)
}

test "each of a rehearsal's leaps from a rope takes off from the diamond" {
  set_time_limit(2m)
  course = Act.great_leap.course()
  tab = open_tab("/")
  tab.set_frame_rate(10)
  tab.click(css("#act-great_leap"))
  expect course.ribbons.any(ribbon => ribbon.leap.from is :rope(_, 90))
  for ribbon in course.ribbons[1..] {
    wait_for_clock(tab, (ribbon.leap.tick - course.start) / 12)
    expect place_of(tab, ".takeoff") == place_of(tab, ".acrobat")
  }
}

test "the arc of a leap backward is plain on the rope and in the air, though it takes the ribbon" {
  set_time_limit(2m)
  tab = ready_for(:staircase)
  tab.key_down("right")
  wait_for_clock(tab, 20)
  tab.press("space")
  wait_for_clock(tab, 39)
  tab.key_down("left")
  expect tab.count(css(".lane-left rect")) == 0
  tab.press("space")
  for _ in 0..8 {
    expect tab.count(css(".arc")) == 1 and tab.count(css(".arc.open, .arc.doomed")) == 0
    wait(100ms)
  }

  wait(1s)
  expect score(tab)[0] == "2 of 9"
  expect whereabouts(tab) == "on the left platform"
}

test "no arc crosses the title, its text or its button while The Staircase is rehearsed" {
  set_time_limit(5m)
  tab = open_tab("/")
  tab.resize(1280, 800)
  tab.set_frame_rate(10)
  (picture, words) = (tab.bounding_box(css(".moving")), tab.bounding_boxes(css(".placard > *")))
  scale = picture.width / rig.width

  // This leaves room for the ring at an arc's end.
  margin = 12.0
  var arcs = 0
  while score(tab)[0] != "9 of 9" {
    wait(100ms)
    if tab.count(css(".arc")) == 0 { continue }
    arcs += 1
    for point in points_of(tab, ".arc path") {
      (x, y) = (picture.x + scale * point.x, picture.y + scale * point.y)
      expect not words.any(box => {
        box.x - margin < x < box.x + box.width + margin
          and box.y - margin < y < box.y + box.height + margin
      })
    }
  }

  expect words.size == 3 and arcs > 200
}
