// Slow models of README.md's rules, which share nothing with the code that they check.
import ./acrobat { Acrobat, Controls }
import ./course { Course }
import ./crossing { Crossing }
import ./flight { Steer }
import ./spans { Span }

// Whether this tick could be in a green bar. It tries the leap with a player's controls.
pub fn would_succeed(take acrobat: Acrobat, course: Course, steer: Steer) -> Bool {
  if acrobat.posture is not :holding or acrobat.has_finished(course) { return false }
  (had, from) = (acrobat.ribbons, acrobat.hold.station())
  owed_the_turn = course.goal == :left and had == 7 and not acrobat.has_turned
  acrobat.step(course, Controls { steer, lets_go: true })
  while acrobat.posture is :flying(_) { acrobat.step(course, Controls { steer }) }
  if had == course.ribbons.size { return acrobat.has_finished(course) }
  if owed_the_turn {
    return acrobat.posture is :holding and acrobat.hold == :platform(:right)
  }

  if acrobat.ribbons == had or acrobat.posture is not :holding { return false }
  (to, takeoff) = (acrobat.hold.station(), course.ribbons[had].leap.from.station())
  is_homeward = course.goal == :left and had >= 7
  if is_homeward { to <= from or from < takeoff } else { to >= from or from > takeoff }
}

// The same for a blue bar.
pub fn would_come_nearer(take acrobat: Acrobat, course: Course, steer: Steer) -> Bool {
  mark = if acrobat.ribbons == course.ribbons.size {
    if course.goal == :left { 0 } else { 16 }
  } else if course.goal == :left and acrobat.ribbons == 7 and not acrobat.has_turned {
    16
  } else {
    course.ribbons[acrobat.ribbons].leap.from.station()
  }

  places = (acrobat.hold.station() - mark).abs()
  acrobat.step(course, Controls { steer, lets_go: true })
  while acrobat.posture is :flying(_) { acrobat.step(course, Controls { steer }) }
  acrobat.posture is :holding and mark - places < acrobat.hold.station() < mark + places
}

// The stretches of a crossing in which something is true at every tick.
pub fn stretches(crossing: Crossing, is_true: fn(Int) -> Bool) -> List<Span> {
  var found = List<Span>(), from = crossing.course.start
  for tick in crossing.course.start..=crossing.acrobat.tick {
    if tick < crossing.acrobat.tick and is_true(tick) { continue }
    if from < tick { found.push(Span { from, until: tick }) }
    from = tick + 1
  }

  found
}

fn held_through(crossing: Crossing, span: Span) -> Bool {
  crossing.replay(span.until).posture is :holding
}

// Whether a chance lasted a tenth of a second, or would have if she hadn't let go.
fn is_long_enough(crossing: Crossing, steer: Steer, span: Span) -> Bool {
  if held_through(crossing, span) { return span.until - span.from >= 12 }
  var stayed = crossing.replay(span.until - 1)
  while stayed.tick < span.from + 12 {
    if not would_succeed(stayed, crossing.course, steer) { return false }
    stayed.step(crossing.course, Controls {})
  }

  true
}

// The missed openings of a crossing that had no coach.
pub fn model_missed(crossing: Crossing) -> List<Span> {
  bars = Steer.all.flat_map(steer => {
    stretches(crossing, tick => would_succeed(crossing.replay(tick), crossing.course, steer))
      .filter(span => is_long_enough(crossing, steer, span))
  })

  joined = stretches(crossing, tick => bars.any(bar => bar.from <= tick < bar.until))
  joined.filter(span => held_through(crossing, span))
}

// A second chance. `lived` has her as she was at each tick that hasn't been undone, and the last is
// in the net. This cuts it back to the moment that she returns to.
pub fn model_going_back(edit lived: List<Acrobat>) {
  while lived[lived.size - 1].posture is not :holding { _ = lived.pop() }
  for _ in 0..120 {
    if lived.size > 1 and lived[lived.size - 2].posture is :holding { _ = lived.pop() }
  }
}
