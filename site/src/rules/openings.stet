// An opening is a stretch of time in which letting go, and steering one way throughout, takes the
// next ribbon and lands safely, without going backward unless she has overshot. While she owes a
// platform, at the turn or at the end, it's one that lands there. Each way of steering has its own
// openings, and one that's too brief can't be eked out by another's.
//
// A step is the same kind of stretch, but for a leap that lands her nearer to her mark.
import ./acrobat { Acrobat }
import ./course { Course }
import ./flight { Flight, Leap, Steer }
import ./ribbon { Ribbon }
import ./rig { Hold }
import ./spans { Span, add_tick, covers, cut_off, still_to_end }
import ./wave { ticks_per_second }

// Nobody could aim for an opening that's briefer than this, so it isn't shown or counted.
pub const briefest_ticks = ticks_per_second / 10

pub fn is_fair(span: Span) -> Bool { span.ticks() >= briefest_ticks }

// The ticks at which each way of steering would work. The bars and the chart both keep one.
pub type Chances { by_steer: List<List<Span>>, steps_by_steer: List<List<Span>> }
  claim @by_steer.size == 3 and @steps_by_steer.size == 3

pub fn Chances.new() -> Chances {
  Chances { by_steer: [[], [], []], steps_by_steer: [[], [], []] }
}

// Whether a tick is in one of a lane's spans, green or blue.
pub spec fn Chances.has(self, steer: Steer, tick: Int) -> Bool {
  covers(@spans_for(steer), tick) or covers(@step_spans_for(steer), tick)
}

pub spec fn Chances.are_safe_from(self, from: Hold) -> Bool {
  every steer: Steer {
    every tick: Int {
      not @has(steer, tick) or Leap { from, tick, steer }.is_safe()
    }
  }
}

// Flies the three leaps from her hold. The ticks have to be tried in order.
pub fn Chances.try_tick(edit self, acrobat: Acrobat, course: Course, tick: Int) {
  claim if (old self).are_safe_from(acrobat.hold) { @are_safe_from(acrobat.hold) }

  for steer in Steer.all {
    flown = Leap { from: acrobat.hold, tick, steer }.fly()
    if makes_progress(flown, acrobat, course) { add_tick(edit @by_steer[Int(steer)], tick) }
    if lands_nearer(flown, acrobat, course) { add_tick(edit @steps_by_steer[Int(steer)], tick) }
  }
}

// These include the spans that are too brief to be openings.
pub fn Chances.spans_for(self, steer: Steer) -> [Span] { @by_steer[Int(steer)] }

// And these include those that are too brief to be steps.
pub fn Chances.step_spans_for(self, steer: Steer) -> [Span] { @steps_by_steer[Int(steer)] }

pub fn Chances.forget_before(edit self, tick: Int) {
  claim every steer: Steer {
    every other: Int { not @has(steer, other) or (old self).has(steer, other) }
  }

  @by_steer = @by_steer.map(spans => still_to_end(spans, tick))
  @steps_by_steer = @steps_by_steer.map(spans => still_to_end(spans, tick))
}

// The ticks from this one on can then be tried again.
pub fn Chances.forget_from(edit self, tick: Int) {
  @by_steer = @by_steer.map(spans => cut_off(spans, tick))
  @steps_by_steer = @steps_by_steer.map(spans => cut_off(spans, tick))
}

// Whether a flight from her hold, or the rest of one, does what she has to do next.
pub fn makes_progress(flown: Flight, acrobat: Acrobat, course: Course) -> Bool {
  // She's never sent into the net, or further behind the takeoff for her next ribbon.
  claim if result { flown.ending != :net }
  claim if result and flown.ending is :caught(hold) and acrobat.aim(course) is :take_ribbon(next) {
    (from, to, takeoff) = (acrobat.hold.station(), hold.station(), next.leap.from.station())
    not (to < from <= takeoff < next.landing.station())
      and not (to > from >= takeoff > next.landing.station())
  }

  // The rehearsal's own leap always counts.
  claim if acrobat.aim(course) is :take_ribbon(next) and acrobat.hold == next.leap.from {
    result or not identical(flown, next.flight)
  }

  :caught(landing) = flown.ending else return false
  match acrobat.aim(course) {
    :land_on(side) => landing == :platform(side)
    :take_ribbon(ribbon) =>
      ribbon.is_taken_by(flown) and not loses_ground(acrobat.hold, landing, ribbon)
  }
}

// Forward is the way that the rehearsal went for this ribbon.
fn loses_ground(from: Hold, landing: Hold, ribbon: Ribbon) -> Bool {
  forward = ribbon.stride().sign()
  is_backward = forward * (landing.station() - from.station()) < 0
  has_overshot = forward * (from.station() - ribbon.leap.from.station()) > 0
  is_backward and not has_overshot
}

// Whether a flight from her hold, or the rest of one, ends fewer places from her mark.
pub fn lands_nearer(flown: Flight, acrobat: Acrobat, course: Course) -> Bool {
  // She's never sent into the net, or off her mark.
  claim if result { flown.ending != :net }
  claim if acrobat.hold.station() == acrobat.mark(course).station() { not result }

  :caught(landing) = flown.ending else return false
  mark = acrobat.mark(course).station()
  (landing.station() - mark).abs() < (acrobat.hold.station() - mark).abs()
}

pub fn is_waiting_to_leap(acrobat: Acrobat, course: Course) -> Bool {
  acrobat.posture is :holding and not acrobat.has_finished(course)
}

// A leap that's open to her at this very tick.
pub fn open_leap(acrobat: Acrobat, course: Course) -> Leap? {
  if not is_waiting_to_leap(acrobat, course) { return none }
  for steer in Steer.all {
    leap = Leap { from: acrobat.hold, tick: acrobat.tick, steer }
    if makes_progress(leap.fly(), acrobat, course) { return leap }
  }

  none
}
