// What the rules' tests share.
import ./acrobat { Acrobat, Controls }
import ./autopilot
import ./course { Course }
import ./crossing { Crossing }
import ./flight { Steer }
import ./wave

// What the crossing's clock shows at a tick.
pub fn clock(tick: Int, course: Course) -> Text { wave.shown_seconds(tick - course.start) }

// She copies the rehearsal until the crossing's clock has run for so many ticks.
pub fn copying(course: Course, ticks: Int) -> Crossing {
  var crossing = Crossing(Frozen.of(course))
  for _ in 0..ticks {
    crossing.step(autopilot.controls_for(crossing.acrobat, course))
  }

  crossing
}

// She has just landed from so many of the rehearsal's leaps.
pub fn after_leaps(course: Course, leaps: Int) -> Crossing {
  copying(
    course,
    if leaps == 0 { 0 } else { course.ribbons[leaps - 1].landing_tick() - course.start },
  )
}

// She has copied the whole rehearsal.
pub fn performed(course: Course) -> Crossing { copying(course, course.rehearsal_ticks()) }

// She lets go now, and steers one way until she has a hold or meets the net.
pub fn leap(edit acrobat: Acrobat, course: Course, steer: Steer) {
  acrobat.step(course, Controls { steer, lets_go: true })
  while acrobat.posture is :flying(_) { acrobat.step(course, Controls { steer }) }
}

// She holds the controls until the crossing's clock shows so many tenths of a second.
pub fn play_until(edit crossing: Crossing, tenths: Int, controls: Controls = Controls {}) {
  while crossing.span().ticks() < 12 * tenths { crossing.step(controls) }
}

// She lets go at that time, and steers one way until she has a hold or meets the net.
pub fn leap_at(edit crossing: Crossing, tenths: Int, steer: Steer) {
  play_until(edit crossing, tenths)
  crossing.step(Controls { steer, lets_go: true })
  while crossing.acrobat.posture is :flying(_) { crossing.step(Controls { steer }) }
}

// She keeps still until the crossing's clock has run for so many ticks, and she has a hold.
pub fn wait_until(edit acrobat: Acrobat, course: Course, ticks: Int = 0) {
  while acrobat.tick < course.start + ticks or acrobat.posture is not :holding {
    acrobat.step(course, Controls {})
  }
}

// Each move is some controls, and the ticks for which they're held.
pub type Moves = List<(Controls, u8)> where it.size <= 6
