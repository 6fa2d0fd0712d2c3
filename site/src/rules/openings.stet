// An opening is a stretch of time in which letting go, and steering one way throughout, takes the
// next ribbon and lands safely, without going backward unless she has overshot. While she owes a
// platform, at the turn or at the end, it's one that lands there. Each way of steering has its own
// openings, and one that's too brief can't be eked out by another's.
//
// An opening is drawn as a green bar. A blue bar is the same kind of stretch, but for a leap that
// lands her nearer to her mark.
import ./acrobat { Acrobat }
import ./course { Course }
import ./flight { Flight, Leap, Steer }
import ./ribbon { Ribbon }
import ./rig { Hold }
import ./spans { Span }
import ./wave { ticks_per_second }

// Nobody could aim for a bar that's briefer than this, so it isn't shown or counted.
pub const briefest_ticks = ticks_per_second / 10

pub fn is_fair(span: Span) -> Bool { span.ticks() >= briefest_ticks }

// Whether a flight from her hold, or the rest of one, does what she has to do next. Green
// bars are made of these.
pub fn makes_progress(flown: Flight, acrobat: Acrobat, course: Course) -> Bool {
  // She's never sent into the net, or further behind the takeoff for her next ribbon.
  claim if result { flown.ending != :net }
  claim if result and flown.ending is :caught(hold) and acrobat.aim(course) is :take_ribbon(next) {
    (from, to, takeoff) = (acrobat.hold.station(), hold.station(), next.leap.from.station())
    not (to < from <= takeoff < next.landing.station())
      and not (to > from >= takeoff > next.landing.station())
  }

  // The rehearsal's own leap always counts.
  claim if acrobat.aim(course) is :take_ribbon(next) and acrobat.hold == next.leap.from {
    result or not identical(flown, next.flight)
  }

  :caught(landing) = flown.ending else return false
  match acrobat.aim(course) {
    :land_on(side) => landing == :platform(side)
    :take_ribbon(ribbon) =>
      ribbon.is_taken_by(flown) and not loses_ground(acrobat.hold, landing, ribbon)
  }
}

// Forward is the way that the rehearsal went for this ribbon.
fn loses_ground(from: Hold, landing: Hold, ribbon: Ribbon) -> Bool {
  forward = ribbon.stride().sign()
  is_backward = forward * (landing.station() - from.station()) < 0
  has_overshot = forward * (from.station() - ribbon.leap.from.station()) > 0
  is_backward and not has_overshot
}

// Whether a flight from her hold, or the rest of one, ends fewer places from her mark. Blue bars
// are made of these.
pub fn lands_nearer(flown: Flight, acrobat: Acrobat, course: Course) -> Bool {
  // She's never sent into the net, or off her mark.
  claim if result { flown.ending != :net }
  claim if acrobat.hold.station() == acrobat.mark(course).station() { not result }

  :caught(landing) = flown.ending else return false
  mark = acrobat.mark(course).station()
  (landing.station() - mark).abs() < (acrobat.hold.station() - mark).abs()
}

pub fn is_waiting_to_leap(acrobat: Acrobat, course: Course) -> Bool {
  acrobat.posture is :holding and not acrobat.has_finished(course)
}

// A leap that's open to her at this very tick.
pub fn open_leap(acrobat: Acrobat, course: Course) -> Leap? {
  if not is_waiting_to_leap(acrobat, course) { return none }
  for steer in Steer.all {
    leap = Leap { from: acrobat.hold, tick: acrobat.tick, steer }
    if makes_progress(leap.fly(), acrobat, course) { return leap }
  }

  none
}
