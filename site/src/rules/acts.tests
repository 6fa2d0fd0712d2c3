import ./acrobat { Acrobat, Controls }
import ./autopilot
import ./flight { Leap }

fn expect_playable(course: Course) {
  var acrobat = Acrobat(course.start)
  for _ in 0..course.rehearsal_ticks() {
    expect not acrobat.has_finished(course)
    acrobat.step(course, autopilot.controls_for(acrobat, course))
  }

  expect acrobat.has_finished(course) and acrobat.falls == 0
}

test "every act can be finished with a player's controls, in the rehearsal's time" {
  for act in Act.all { expect_playable(act.course()) }
}

test "so can every encore" {
  set_time_limit(3m)
  for second in 0..60 { expect_playable(Act.encore.course(second)) }
}

test "every encore has another to follow it, even if its own second is drawn again" {
  set_time_limit(3m)
  second: Second = each(0..30)

  // This leads to one of the other thirty, so it tries every pair.
  shown = Act.encore.course(second)
  expect Act.encore.course_after(shown, second).start == shown.start + 3600
}

test "every ribbon forgives letting go a tenth of a second early or late" {
  for act in Act.all {
    for ribbon in act.course().ribbons {
      for error in [-12, -5, 7, 12] {
        flown = Leap { ..ribbon.leap, tick: ribbon.leap.tick + error }.fly()
        expect flown.ending != :net and flown.path.any(flier => ribbon.is_touched_by(flier))
      }
    }
  }
}

test "the acts are as their blurbs say" {
  expect Act.staircase.course().ribbons.all(ribbon => 1 <= ribbon.stride() <= 3)
  expect Act.great_leap.course().ribbons.any(ribbon => ribbon.stride() == 7)
  expect wave.seconds(Act.round_trip.course().rehearsal_ticks()).is_near(60.0, 1.5)
}

test "the bill runs in order, and ends with encores" {
  expect Act.all.map(act => act.next()) == [:rows, :great_leap, :round_trip, :encore, :encore]
}
