// An opening is a stretch of time in which letting go, and steering one way throughout, takes the
// next ribbon and lands safely. Once she has every ribbon, it's one that lands on the goal.
import ./acrobat { Acrobat }
import ./course { Course }
import ./flight { Flight, Leap, Steer }
import ./wave { ticks_per_second }

// Nobody could aim for an opening that's briefer than this, so it isn't shown or counted.
const briefest_ticks = ticks_per_second / 10

// This includes `from`, but not `until`.
pub data Span { from: Int, until: Int }

pub fn Span.ticks(self) -> Int { @until - @from }

pub fn Span.middle(self) -> Int { @from + @ticks() / 2 }

pub fn Span.has(self, tick: Int) -> Bool { @from <= tick < @until }

pub fn Span.is_fair(self) -> Bool { @ticks() >= briefest_ticks }

// Lengthens the last span if it ends just before `tick`, and otherwise starts a new one.
pub fn add_tick(edit spans: List<Span>, tick: Int) {
  if not spans.is_empty() and spans[spans.size - 1].until == tick {
    spans[spans.size - 1].until += 1
  } else {
    spans.push(Span { from: tick, until: tick + 1 })
  }
}

// Whether a flight does what's needed next, for someone who has `collected` so many ribbons.
pub fn makes_progress(flown: Flight, course: Course, collected: Int) -> Bool {
  :caught(landing) = flown.ending else return false
  ribbon = course.ribbons.get(collected) else return landing == :platform(course.goal)
  ribbon.is_taken_by(flown)
}

// A leap that's open to her at this very tick.
pub fn open_leap(acrobat: Acrobat, course: Course) -> Leap? {
  if acrobat.posture is not :holding or acrobat.has_finished(course) { return none }
  for steer in Steer.all {
    leap = Leap { from: acrobat.hold, tick: acrobat.tick, steer }
    if makes_progress(leap.fly(), course, acrobat.ribbons) { return leap }
  }

  none
}
