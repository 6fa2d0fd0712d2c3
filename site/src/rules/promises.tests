// These show that real play meets the promises' conditions, so that they aren't empty.
import ./acts { Act }

test "each act's first leap takes its ribbon, even with Let go and a climbing key held down" {
  for act in Act.all {
    course = act.course()
    first = course.ribbons[0]
    var acrobat = Acrobat(first.leap.tick)
    held = Controls { steer: first.leap.steer, climb: :up, lets_go: true }
    leap_for_ribbon(edit acrobat, course, 0, List.filled(first.flight.ticks(), held))
    expect acrobat.ribbons == 1 and acrobat.posture is :holding and acrobat.hold == first.landing
  }
}

test "each act can be crossed" {
  for act in Act.all {
    course = act.course()
    expect cross(course).has_finished(course)
  }
}
