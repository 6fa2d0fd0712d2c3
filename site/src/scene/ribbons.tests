import test_tabs { BrowserTab, css, open_tab, wait }
import ../helpers { copy_leaps, place_of, points_of, ready_for, score, take_off, wait_for_clock }
import ../rules/acts { Act }
import ../rules/point { Point }

with test_tabs

// Each ribbon that's showing, as the number that's written on it and its place.
fn drawn_ribbons(tab: BrowserTab) -> List<(Int, Point)> {
  tab.texts(css(".ribbon")).map(label => {
    (label.to_int() else panic("that isn't a number"), place_of(tab, "#ribbon-{label}"))
  })
}

test "all through a rehearsal, the next four ribbons are drawn halfway along their own leaps" {
  set_time_limit(3m)
  act = each(Act.great_leap, Act.round_trip)
  course = act.course()
  tab = open_tab("/")
  tab.set_frame_rate(10)
  tab.click(css("#act-{act.name}"))
  for collected, next in course.ribbons {
    wait_for_clock(tab, (next.leap.tick - course.start) / 12)
    drawn = drawn_ribbons(tab)
    expect drawn.map(it => it.0)
      == List.filled_by(min(4, course.ribbons.size - collected), i => collected + i + 1)
    expect tab.texts(css(".ribbon.next")) == ["{collected + 1}"]
    expect tab.texts(css(".ribbon.locked")) == if 4 <= collected <= 6 { ["8"] } else { [] }

    for (number, place) in drawn {
      path = course.ribbons[number - 1].leap.fly().path
      expect place.distance_to(path[path.size / 2].position) < 0.1
    }
  }
}

test "a player gains each ribbon in the frame where she's first drawn within reach of it" {
  set_time_limit(2m)
  course = Act.staircase.course()
  tab = ready_for(:staircase)
  tab.press("space")
  for collected, ribbon in course.ribbons[..3] {
    keys = take_off(tab, course, ribbon)
    place = place_of(tab, ".ribbon.next")
    expect points_of(tab, ".arc.open path").any(point => point.distance_to(place) <= 24.0)
    while place_of(tab, ".acrobat").distance_to(place) > 24.0 {
      expect score(tab)[0] == "{collected} of 9"
      wait(100ms)
    }

    expect score(tab)[0] == "{collected + 1} of 9" and place_of(tab, "g:has(> .burst)") == place
    wait(1s)
    for key in keys { tab.key_up(key) }
  }
}

test "ribbon 8 is drawn locked until she lands at the turn, in a crossing and in its replay" {
  set_time_limit(3m)
  tab = ready_for(:round_trip)
  tab.press("space")
  copy_leaps(tab, Act.round_trip.course(), 6)
  for key in ["up", "right"] { tab.key_down(key) }
  wait_for_clock(tab, 274)
  tab.press("space")
  wait_for_clock(tab, 286)
  expect place_of(tab, ".acrobat").distance_to(place_of(tab, "#ribbon-8")) < 24.0
  expect score(tab)[0] == "7 of 14" and tab.texts(css(".ribbon.locked")) == ["8"]
  expect tab.count(css(".arc.open")) == 1
    and tab.count(css(`.acrobat[transform*="scale(1 1)"]`)) == 1

  wait_for_clock(tab, 300)
  expect score(tab)[0] == "7 of 14" and tab.count(css(".ribbon.locked")) == 0
  expect tab.count(css(".lane-left rect")) == 1

  tab.press("c")
  for (tenths, locked) in [(285, 1), (290, 0)] {
    tab.type("Moment of the crossing", "{tenths * 12}")
    expect score(tab)[0] == "7 of 14" and tab.count(css(".ribbon.locked")) == locked
  }

  tab.press("h")
  expect tab.is_visible("There and Back turns on the right platform.")
}
