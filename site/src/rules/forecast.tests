import ./acrobat { Controls }
import ./acts { Act }
import ./autopilot

fn advice_for(acrobat: Acrobat, course: Course, effort: Int = horizon_ticks) -> Advice {
  var forecast = Forecast(acrobat)
  forecast.extend(acrobat, course, effort)
  forecast.advice(acrobat, course)
}

test "each leap of a rehearsal falls in an opening of the forecast" {
  course = Act.rows.course()
  var acrobat = Acrobat(course.start)
  var forecast = Forecast(acrobat)
  while not acrobat.has_finished(course) {
    forecast.extend(acrobat, course, 12)
    controls = autopilot.controls_for(acrobat, course)
    if controls.lets_go {
      expect forecast.openings_for(controls.steer)[0].has(acrobat.tick)
    }

    acrobat.step(course, controls)
  }
}

test "whoever lets go when they're told to gains a ribbon, and doesn't fall" {
  course = each(Act.staircase, Act.rows, Act.great_leap, Act.round_trip).course()
  var acrobat = Acrobat(course.start)
  var forecast = Forecast(acrobat)
  for _ in 0..20 * 120 {
    forecast.extend(acrobat, course, 12)
    if not acrobat.has_finished(course) and forecast.advice(acrobat, course) is :let_go(steer) {
      had = acrobat.ribbons
      acrobat.step(course, Controls { steer, lets_go: true })
      while acrobat.posture is :flying(_) { acrobat.step(course, Controls { steer }) }
      expect acrobat.falls == 0 and (acrobat.ribbons > had or acrobat.has_finished(course))
    } else {
      acrobat.step(course, Controls {})
    }
  }

  expect acrobat.ribbons > 0
}

test "with no opening in sight, the advice leads to where the ribbon's leap took off" {
  course = Act.staircase.course()
  var acrobat = Acrobat(course.start)
  while acrobat.hold != :rope(1, 0) {
    acrobat.step(course, autopilot.controls_for(acrobat, course))
  }

  // On this course, her next ribbon is one that was flown from cord 5.
  far_off = Course { ..course, ribbons: course.ribbons[3..] }
  expect advice_for(acrobat, far_off) == :go_to(5)
  expect advice_for(acrobat, far_off, effort: 10) == :undecided

  acrobat.step(course, Controls { climb: :up })
  expect advice_for(acrobat, course, effort: 0) == :climb(:down)
}
