// These show that real play meets the promises' conditions, so that they aren't empty.
import ./acts { Act }

test "each act's first leap takes its ribbon, even with Let go and a climbing key held down" {
  for act in Act.all {
    course = act.course()
    first = course.ribbons[0]
    var acrobat = Acrobat(first.leap.tick)
    held = Controls { steer: first.leap.steer, climb: :up, lets_go: true }
    leap_for_ribbon(edit acrobat, course, 0, List.filled(first.flight.ticks(), held))
    expect acrobat.ribbons == 1 and acrobat.posture is :holding and acrobat.hold == first.landing
  }
}

test "each act can be crossed" {
  for act in Act.all {
    course = act.course()
    expect cross(course).has_finished(course)
  }
}

test "There and Back turns after seven ribbons, and no other act turns at all" {
  for act in Act.all {
    for i, hung in act.course().ribbons {
      expect (hung.leap.from == :platform(:right)) == (act == :round_trip and i == 7)
    }
  }
}

test "a fall from halfway up a rope ends on the same grip, with the ribbon that she had" {
  course = Act.staircase.course()
  first = course.ribbons[0]
  var acrobat = Acrobat(first.leap.tick)
  leap_anyhow(edit acrobat, course, List.filled(600, Controls { steer: :right, lets_go: true }))

  // At this moment, cord 1 is swinging left at full speed.
  plunge = Leap { from: :rope(1, 45), tick: 60 * 120 + 60, steer: :left }
  climb_for(edit acrobat, course, plunge)
  held = Controls { steer: :left, climb: :up, lets_go: true }
  repeat_leap(edit acrobat, course, plunge, plunge.fly(), List.filled(plunge.fly().ticks(), held))
  expect acrobat.posture is :bouncing and acrobat.falls == 1

  bounce_back(edit acrobat, course, List.filled(179, held))
  expect acrobat.position().distance_to(plunge.from.position(acrobat.tick)) < 8.0
  acrobat.step(course, held)
  expect acrobat.position() == plunge.from.position(acrobat.tick) and acrobat.ribbons == 1
}
