// What a player can count on over many ticks. A claim can't call a method that changes an acrobat,
// so each function here plays with a player's controls, and claims how that turns out. They're here
// to be proved, and the page calls none of them.
import ./acrobat { Acrobat, Controls }
import ./course { Course }
import ./flight { Flight, Leap, is_flight_of }
import ./wave { ticks_per_second }
import ./rig { Hold }

const second_and_a_half = ticks_per_second * 3 / 2

spec fn is_ready_for(acrobat: Acrobat, leap: Leap) -> Bool {
  acrobat.posture is :holding and acrobat.hold == leap.from and acrobat.tick == leap.tick
}

// `presses` has the controls for each tick. They let go and keep steering as the leap does, and
// may climb or press Let go again as they like.
spec fn makes_leap(presses: [Controls], leap: Leap) -> Bool {
  presses.size > 0
    and presses[0].lets_go
    and every controls in presses { controls.steer == leap.steer }
}

// She's exactly where the flight is after so many ticks, or has ended as it does.
spec fn has_followed(acrobat: Acrobat, flown: Flight, ticks: Int) -> Bool {
  flier = flown.path.get(ticks) else return false
  if ticks < flown.path.size - 1 { return identical(acrobat.posture, :flying(flier)) }
  identical(acrobat.changed_from, flier.position) and match flown.ending {
    :caught(hold) => acrobat.posture is :holding and acrobat.hold == hold
    :net => acrobat.posture is :bouncing
  }
}

// A player who makes a leap that the program has flown follows that flight. The presses may stop at
// any tick of it, so this covers every tick.
pub fn repeat_leap(
  edit acrobat: Acrobat,
  course: Course,
  leap: Leap,
  flown: Flight,
  presses: [Controls],
) {
  proved require is_flight_of(leap, flown) and is_ready_for(acrobat, leap)
  proved require makes_leap(presses, leap) and presses.size <= flown.ticks()

  claim acrobat.tick == leap.tick + presses.size and has_followed(acrobat, flown, presses.size)
  claim if flown.ending != :net { acrobat.falls == old acrobat.falls }

  // She takes the next ribbon just if the flight does, unless she owes the turn.
  claim old acrobat.ribbons <= acrobat.ribbons <= max(old acrobat.ribbons, course.ribbons.size)
  claim if presses.size == flown.ticks() and course.ribbons.get(old acrobat.ribbons) is some(next) {
    (acrobat.ribbons > old acrobat.ribbons)
      == (next.is_taken_by(flown) and not (old acrobat).owes_the_turn(course))
  }

  for i, controls in presses {
    invariant acrobat.tick == leap.tick + i
    invariant if i == 0 { is_ready_for(acrobat, leap) } else { has_followed(acrobat, flown, i) }
    invariant if flown.ending != :net { acrobat.falls == old acrobat.falls }
    invariant old acrobat.ribbons
      <= acrobat.ribbons
      <= max(old acrobat.ribbons, course.ribbons.size)
    invariant if course.ribbons.get(old acrobat.ribbons) is some(next) {
      (acrobat.ribbons > old acrobat.ribbons)
        == (not (old acrobat).owes_the_turn(course)
          and any j in 1..=i { next.is_touched_by(flown.path[j]) })
    }

    invariant i == flown.ticks() or acrobat.has_turned == old acrobat.has_turned

    acrobat.step(course, controls)
  }
}

// A player who has the ribbons before this one, and makes its leap, has it too and lands safely.
pub fn leap_for_ribbon(edit acrobat: Acrobat, course: Course, index: Size, presses: [Controls]) {
  proved require index < course.ribbons.size and index <= acrobat.ribbons <= course.ribbons.size
  proved require is_ready_for(acrobat, course.ribbons[index].leap)
  proved require acrobat.hold != :platform(:right) or not acrobat.owes_the_turn(course)
  proved require makes_leap(presses, course.ribbons[index].leap)
  proved require presses.size == course.ribbons[index].flight.ticks()

  claim index < acrobat.ribbons <= course.ribbons.size and acrobat.falls == old acrobat.falls
  claim acrobat.posture is :holding and acrobat.hold == course.ribbons[index].landing

  ribbon = course.ribbons[index]
  repeat_leap(edit acrobat, course, ribbon.leap, ribbon.flight, presses)
}

// Two seconds are enough to climb to a takeoff, from anywhere on its rope.
pub fn climb_for(edit acrobat: Acrobat, course: Course, leap: Leap) {
  proved require acrobat.posture is :holding and acrobat.hold.station() == leap.from.station()
  proved require leap.tick >= acrobat.tick + 2 * ticks_per_second

  claim is_ready_for(acrobat, leap)
  claim acrobat.ribbons == old acrobat.ribbons and acrobat.falls == old acrobat.falls
  claim acrobat.hold != :platform(:right) or not acrobat.owes_the_turn(course)

  while acrobat.tick < leap.tick {
    invariant acrobat.posture is :holding and acrobat.hold.station() == leap.from.station()
    invariant acrobat.tick + grips_between(acrobat.hold, leap.from) <= leap.tick
    invariant acrobat.tick == old acrobat.tick
      or acrobat.hold != :platform(:right)
      or not acrobat.owes_the_turn(course)

    acrobat.step(course, Controls { climb: acrobat.climb_toward(leap.from) })
  }
}

spec fn grips_between(one: Hold, other: Hold) -> Int {
  (:rope(_, grip), :rope(_, other_grip)) = (one, other) else return 0
  (grip - other_grip).abs()
}

// A player can finish any course whose leaps join up, in the rehearsal's time and without a fall.
pub fn cross(course: Course) -> Acrobat {
  proved require course.leads_to_goal()

  claim result.has_finished(course) and result.falls == 0
  claim result.tick == course.start + course.rehearsal_ticks()

  var acrobat = Acrobat(course.start)
  for index, ribbon in course.ribbons {
    invariant acrobat.posture is :holding and acrobat.hold == course.hold_after(index)
    invariant acrobat.tick == course.tick_after(index)
    invariant index <= acrobat.ribbons <= course.ribbons.size and acrobat.falls == 0

    climb_for(edit acrobat, course, ribbon.leap)
    held = Controls { steer: ribbon.leap.steer, lets_go: true }
    leap_for_ribbon(edit acrobat, course, index, List.filled(ribbon.flight.ticks(), held))
  }

  acrobat
}

// She lets go, and then presses anything at all, until she has a hold again or the presses run out.
// If she fell, the hold that the net returns her to is the one that she left, to the very grip.
pub fn leap_anyhow(edit acrobat: Acrobat, course: Course, presses: [Controls]) {
  proved require acrobat.posture is :holding and presses.size > 0 and presses[0].lets_go

  claim if acrobat.falls != old acrobat.falls { acrobat.hold == old acrobat.hold }
  claim acrobat.ribbons >= old acrobat.ribbons

  for i, controls in presses {
    invariant acrobat.hold == old acrobat.hold and acrobat.ribbons >= old acrobat.ribbons
    invariant (acrobat.posture is :holding) == (i == 0)
    invariant acrobat.falls == old acrobat.falls or acrobat.posture is :bouncing

    acrobat.step(course, controls)
    if acrobat.posture is :holding { return }
  }
}

// She has just met the net. Whatever she presses, she's back on her hold after a second and a half,
// and no sooner, with just the ribbons that she had.
pub fn bounce_back(edit acrobat: Acrobat, course: Course, presses: [Controls]) {
  proved require acrobat.posture is :bouncing and acrobat.changed_at == acrobat.tick
  proved require presses.size <= second_and_a_half

  claim acrobat.posture == if presses.size == second_and_a_half { :holding } else { :bouncing }
  claim acrobat.hold == old acrobat.hold and acrobat.ribbons == old acrobat.ribbons

  for i, controls in presses {
    invariant if i == second_and_a_half {
      acrobat.posture is :holding
    } else {
      acrobat.posture is :bouncing and acrobat.tick == acrobat.changed_at + i
    }

    acrobat.step(course, controls)
  }
}

spec fn stands_on_the_right_with(acrobat: Acrobat, ribbons: Int) -> Bool {
  acrobat.posture is :holding and acrobat.hold == :platform(:right) and acrobat.ribbons == ribbons
}

// A round trip has so many ribbons on the way out. Whatever she presses, she has no more than those
// until she has stood on the right platform with them all. This returns her as she was at each
// tick.
pub fn play_round_trip(course: Course, outward: Size, presses: [Controls]) -> List<Acrobat> {
  proved require outward < course.ribbons.size
  proved require every i, hung in course.ribbons {
    (hung.leap.from == :platform(:right)) == (i == outward)
  }

  claim result.size == presses.size
  claim every now, later in result {
    later.ribbons <= outward
      or any then in 0..now { stands_on_the_right_with(result[then], outward) }
  }

  var acrobat = Acrobat(course.start), seen = List<Acrobat>()
  for controls in presses {
    invariant acrobat.has_turned or acrobat.ribbons <= outward
    invariant not acrobat.has_turned
      or any then in 0..seen.size { stands_on_the_right_with(seen[then], outward) }
    invariant every now, later in seen {
      later.ribbons <= outward
        or any then in 0..now { stands_on_the_right_with(seen[then], outward) }
    }

    acrobat.step(course, controls)
    seen.push(acrobat)
  }

  seen
}
