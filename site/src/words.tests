import ./rules/acrobat { Controls }
import ./rules/acts { Act }
import ./rules/autopilot
import ./rules/course { Course }
import ./rules/openings

fn is_told_to_wait(acrobat: Acrobat, course: Course) -> Bool {
  forecast = Forecast(acrobat).filled(acrobat, course)
  advice(forecast.advice(acrobat, course)).lower_ascii().contains("wait")
}

// Every cycle is the same, so a chance that doesn't come in one never will.
fn is_worth_waiting(take acrobat: Acrobat, course: Course) -> Bool {
  for _ in 0..wave.cycle_ticks {
    if openings.open_leap(acrobat, course) is not none { return true }
    acrobat.step(course, Controls {})
  }

  false
}

test "at the turn of There and Back, she isn't told to wait for an opening that never comes" {
  set_time_limit(2m)
  course = Act.round_trip.course()
  var acrobat = Acrobat(course.start)
  while acrobat.hold != :platform(:right) {
    acrobat.step(course, autopilot.controls_for(acrobat, course))
  }

  expect not is_told_to_wait(acrobat, course) or is_worth_waiting(acrobat, course)
}

test "nor is she after any other landing, whether or not she got its ribbon" {
  set_time_limit(3m)
  course = each(Act.great_leap, Act.round_trip).course()

  // On this course, her next ribbon is the one that she has just flown past.
  missed_one = Course { ..course, ribbons: [course.ribbons[0]] + course.ribbons }
  var acrobat = Acrobat(course.start)
  for ribbon in course.ribbons[..course.ribbons.size - 1] {
    while acrobat.tick < ribbon.landing_tick() {
      acrobat.step(course, autopilot.controls_for(acrobat, course))
    }

    for ahead in [course, missed_one] {
      expect not is_told_to_wait(acrobat, ahead) or is_worth_waiting(acrobat, ahead)
    }
  }
}
