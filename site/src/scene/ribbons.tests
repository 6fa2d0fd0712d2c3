import test_tabs { BrowserTab, css, open_tab, wait }
import ../helpers { place_of, points_of, score, start_act, take_off, wait_for_clock }
import ../rules/acts { Act }
import ../rules/point { Point }

with test_tabs

// Each ribbon that's showing, as the number that's written on it and its place.
fn drawn_ribbons(tab: BrowserTab) -> List<(Int, Point)> {
  tab.texts(css(".ribbon")).map(label => {
    (label.to_int() else panic("that isn't a number"), place_of(tab, "#ribbon-{label}"))
  })
}

test "all through a rehearsal, the next four ribbons are drawn halfway along their own leaps" {
  set_time_limit(3m)
  act = each(Act.great_leap, Act.round_trip)
  course = act.course()
  tab = open_tab("/")
  tab.set_frame_rate(10)
  tab.click(css("#act-{act.name}"))
  for leaps_made, next in course.ribbons {
    wait_for_clock(tab, (next.leap.tick - course.start) / 12)

    // The round trip's last leap out also takes the first ribbon of the way home.
    collected = leaps_made + if next.leap.from == :platform(:right) { 1 } else { 0 }
    drawn = drawn_ribbons(tab)
    expect drawn.map(it => it.0)
      == List.filled_by(min(4, course.ribbons.size - collected), i => collected + i + 1)
    expect tab.texts(css(".ribbon.next")) == ["{collected + 1}"]

    for (number, place) in drawn {
      path = course.ribbons[number - 1].leap.fly().path
      expect place.distance_to(path[path.size / 2].position) < 0.1
    }
  }
}

test "a player gains each ribbon in the frame where she's first drawn within reach of it" {
  set_time_limit(2m)
  course = Act.staircase.course()
  tab = start_act(:staircase)
  tab.set_frame_rate(10)
  tab.press("space")
  for collected, ribbon in course.ribbons[..3] {
    keys = take_off(tab, course, ribbon)
    place = place_of(tab, ".ribbon.next")
    expect points_of(tab, ".arc.open path").any(point => point.distance_to(place) <= 24.0)
    while place_of(tab, ".acrobat").distance_to(place) > 24.0 {
      expect score(tab)[0] == "{collected} of 9"
      wait(100ms)
    }

    expect score(tab)[0] == "{collected + 1} of 9" and place_of(tab, "g:has(> .burst)") == place
    wait(1s)
    for key in keys { tab.key_up(key) }
  }
}
