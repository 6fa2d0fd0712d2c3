// What a player can count on over many ticks. A claim can't call a method that changes an acrobat,
// so each function here plays with a player's controls, and claims how that turns out. They're here
// to be proved, and the page calls none of them.
import ./acrobat { Acrobat, Controls }
import ./course { Course }
import ./flight { Flight, Leap, is_flight_of }

spec fn is_ready_for(acrobat: Acrobat, leap: Leap) -> Bool {
  acrobat.posture is :holding and acrobat.hold == leap.from and acrobat.tick == leap.tick
}

// `presses` has the controls for each tick. They let go and keep steering as the leap does, and
// may climb or press Let go again as they like.
spec fn makes_leap(presses: [Controls], leap: Leap) -> Bool {
  presses.size > 0
    and presses[0].lets_go
    and every controls in presses { controls.steer == leap.steer }
}

// She's exactly where the flight is after so many ticks, or has ended as it does.
spec fn has_followed(acrobat: Acrobat, flown: Flight, ticks: Int) -> Bool {
  flier = flown.path.get(ticks) else return false
  if ticks < flown.path.size - 1 { return identical(acrobat.posture, :flying(flier)) }
  identical(acrobat.changed_from, flier.position) and match flown.ending {
    :caught(hold) => acrobat.posture is :holding and acrobat.hold == hold
    :net => acrobat.posture is :bouncing
  }
}

// A player who makes a leap that the program has flown follows that flight. The presses may stop at
// any tick of it, so this covers every tick.
pub fn repeat_leap(
  edit acrobat: Acrobat,
  course: Course,
  leap: Leap,
  flown: Flight,
  presses: [Controls],
) {
  proved require is_flight_of(leap, flown) and is_ready_for(acrobat, leap)
  proved require makes_leap(presses, leap) and presses.size <= flown.ticks()

  claim acrobat.tick == leap.tick + presses.size and has_followed(acrobat, flown, presses.size)
  claim if flown.ending != :net { acrobat.falls == old acrobat.falls }

  // She takes the next ribbon just if the flight does.
  claim acrobat.ribbons >= old acrobat.ribbons
  claim if presses.size == flown.ticks() and course.ribbons.get(old acrobat.ribbons) is some(next) {
    (acrobat.ribbons > old acrobat.ribbons) == next.is_taken_by(flown)
  }

  for i, controls in presses {
    invariant acrobat.tick == leap.tick + i
    invariant if i == 0 { is_ready_for(acrobat, leap) } else { has_followed(acrobat, flown, i) }
    invariant if flown.ending != :net { acrobat.falls == old acrobat.falls }
    invariant acrobat.ribbons >= old acrobat.ribbons
    invariant if course.ribbons.get(old acrobat.ribbons) is some(next) {
      (acrobat.ribbons > old acrobat.ribbons)
        == any j in 1..=i { next.is_touched_by(flown.path[j]) }
    }

    acrobat.step(course, controls)
  }
}

// A player who has the ribbons before this one, and makes its leap, has it too and lands safely.
pub fn leap_for_ribbon(edit acrobat: Acrobat, course: Course, index: Size, presses: [Controls]) {
  proved require index < course.ribbons.size and acrobat.ribbons >= index
  proved require is_ready_for(acrobat, course.ribbons[index].leap)
  proved require makes_leap(presses, course.ribbons[index].leap)
  proved require presses.size == course.ribbons[index].flight.ticks()

  claim acrobat.ribbons > index and acrobat.falls == old acrobat.falls
  claim acrobat.posture is :holding and acrobat.hold == course.ribbons[index].landing

  ribbon = course.ribbons[index]
  repeat_leap(edit acrobat, course, ribbon.leap, ribbon.flight, presses)
}
