import ./flight { Leap }
import ./helpers { leap }

// These leaps both leave the left platform. The first lands on cord 1, and the second comes back.
const step_off = Leap { from: :platform(:left), tick: 240, steer: :right }
const hop = Leap { from: :platform(:left), tick: 0, steer: :straight }

fn course_of(leaps: [Leap], goal: rig.Side = :right) -> Course {
  Course { start: 0, ribbons: leaps.map(it => ribbon.hang_on(it) else panic("she fell")), goal }
}

fn Acrobat.idle(edit self, course: Course, ticks: Int, controls: Controls = Controls {}) {
  for _ in 0..ticks { @step(course, controls) }
}

test "a player's leap follows the program's flight exactly" (tick: u16, steer: Steer) {
  var acrobat = Acrobat(240)
  leap(edit acrobat, course_of([]), :right)
  acrobat.idle(course_of([]), tick % 7200)
  flown = Leap { from: acrobat.hold, tick: acrobat.tick, steer }.fly()
  for flier in flown.path[1..] {
    acrobat.step(course_of([]), Controls { steer, lets_go: true })
    reached = if acrobat.posture is :flying(_) { acrobat.position() } else { acrobat.changed_from }
    expect reached == flier.position
  }

  expect flown.ending == if acrobat.posture is :holding { :caught(acrobat.hold) } else { :net }
}

test "a ribbon that's touched out of turn stays where it is" {
  course = course_of([step_off, hop])
  var acrobat = Acrobat(0)
  leap(edit acrobat, course, :straight)
  expect acrobat.ribbons == 0
}

test "she keeps a ribbon that she takes on the way into the net, and is thrown back" {
  course = course_of([hop, step_off])
  var acrobat = Acrobat(0)
  acrobat.idle(course, 40, Controls { lets_go: true })
  leap(edit acrobat, course, :left)
  expect acrobat.posture is :bouncing and acrobat.ribbons == 1 and acrobat.falls == 1

  acrobat.idle(course, 179, Controls { lets_go: true })
  expect acrobat.posture is :bouncing
  expect acrobat.position().distance_to(acrobat.hold.position(0)) < 5.0
  acrobat.idle(course, 1)
  expect acrobat.posture is :holding and acrobat.hold == :platform(:left) and acrobat.ribbons == 1
}

test "she finishes only with every ribbon, and standing on the goal" {
  (home, away) = (course_of([hop], goal: :left), course_of([hop], goal: :right))
  var acrobat = Acrobat(0)
  expect not acrobat.has_finished(home)
  acrobat.idle(home, 70, Controls { lets_go: true })
  expect acrobat.ribbons == 1 and not acrobat.has_finished(home)
  leap(edit acrobat, home, :straight)
  expect acrobat.has_finished(home) and not acrobat.has_finished(away)
}
