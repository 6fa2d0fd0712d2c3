// One attempt at a course, with the record that its chart and its replay are made from.
import ./acrobat { Acrobat, Controls }
import ./coach { Coach }
import ./course { Course }
import ./flight { Ending, Leap, Steer }
import ./forecast { Forecast }
import ./lanes { Lanes }
import ./openings
import ./rig { Hold }
import ./spans { Span }
import ./wave { ticks_per_second }

// A leap that the player made, however it was steered.
pub data Jump { from: Hold, ending: Ending, span: Span }

// The controls stay the same from one keyframe to the next, so the ticks between can be run again.
data Keyframe { acrobat: Acrobat, controls: Controls }

pub type Crossing {
  pub readonly course: Frozen<Course>,
  pub readonly acrobat: Acrobat,
  pub readonly jumps: List<Jump> = [],
  // The tick at which each ribbon was collected, or that she went back to with it.
  pub readonly ribbon_ticks: List<Int> = [],
  // This is none while she's the player's.
  pub readonly coach: Coach? = none,
  // The ticks for which the coach had her, in order.
  pub readonly coach_spans: List<Span> = [],
  // Whether the coach has ever climbed or let go.
  pub readonly is_coached: Bool = false,
  // The leaps that would have been green, from wherever she was at each tick.
  green: Lanes = Lanes(),
  keyframes: List<Keyframe> = [],
  // While she's off her hold, this is the tick that a second chance would take her back to.
  retry_tick: Int = 0,
  // The acrobat as she really was at each tick from the start, without the time that was undone.
  lived: ProofOnly<List<Acrobat>>,
}
  claim @lived.size == @acrobat.tick - @course.start + 1
    and identical(@lived.last(), some(@acrobat))
  claim every i, then in @lived { then.tick == @course.start + i }
  claim are_keyframes_of(@keyframes, @lived, @course)
  claim has_stayed(
    @lived,
    (if @acrobat.posture is :holding { @acrobat.tick } else { @retry_tick }) - @course.start,
    @acrobat.hold.station(),
  )
  claim @ribbon_ticks.size == @acrobat.ribbons <= @course.ribbons.size
  claim every taken in @ribbon_ticks { taken <= @acrobat.tick }
  claim every method { @keeps_ribbons_of(old self) }
  // Nothing makes a coached crossing the player's own again.
  claim every method { @is_coached or not old @is_coached }

// Each keyframe has her as she was, and its controls lead from there to the tick before the next.
spec fn are_keyframes_of(keyframes: [Keyframe], lived: [Acrobat], course: Course) -> Bool {
  (if keyframes.is_empty() { lived.size == 1 } else { keyframes[0].acrobat.tick == course.start })
    and every k, keyframe in keyframes {
      from = keyframe.acrobat.tick - course.start
      until = if k + 1 < keyframes.size {
        keyframes[k + 1].acrobat.tick - course.start
      } else {
        lived.size
      }

      0 <= from < lived.size
        and from <= until <= lived.size
        and identical(keyframe.acrobat, lived[from])
        and every i in from + 1..until {
          leads_to(lived[i - 1], keyframe.controls, lived[i], course)
        }
    }
}

spec fn leads_to(before: Acrobat, controls: Controls, after: Acrobat, course: Course) -> Bool {
  opaque
  identical(after, before.stepped(course, controls))
}

// She had a hold on this rope or platform at every tick from when she got there to `lived[last]`.
spec fn has_stayed(lived: [Acrobat], last: Int, station: Int) -> Bool {
  0 <= last < lived.size and every i in 0..=last {
    lived[i].tick < lived[last].changed_at
      or (lived[i].posture is :holding
        and lived[i].changed_at == lived[last].changed_at
        and lived[i].hold.station() == station)
  }
}

// Every ribbon that was collected still is, with its time, or with the present one if the clock has
// gone back past that. A landing at the turn still counts, and the course is the same.
pub spec fn Crossing.keeps_ribbons_of(self, earlier: Crossing) -> Bool {
  @acrobat.ribbons >= earlier.acrobat.ribbons
    and every i, taken in earlier.ribbon_ticks { @ribbon_ticks.get(i) == min(taken, @acrobat.tick) }
    and (@acrobat.has_turned or not earlier.acrobat.has_turned)
    and identical(@course, earlier.course)
}

// She's where she was, with the same clock, ribbons and record. Only who has her may differ.
pub spec fn Crossing.is_just_as(self, earlier: Crossing) -> Bool {
  identical(self, Crossing { ..earlier, coach: @coach })
}

pub fn Crossing.new(take course: Frozen<Course>) -> Crossing {
  acrobat = Acrobat(course.start)
  Crossing { lived: proof_only([acrobat]), acrobat, course }
}

pub fn Crossing.is_finished(self) -> Bool { @acrobat.has_finished(@course) }

pub fn Crossing.span(self) -> Span { Span { from: @course.start, until: @acrobat.tick } }

pub fn Crossing.can_hand_over(self) -> Bool {
  @coach is none and openings.is_waiting_to_leap(@acrobat, @course)
}

pub fn Crossing.hand_over(edit self) {
  claim @is_just_as(old self)
  claim (@coach is none)
    == (old @coach is none and (@acrobat.posture is not :holding or @is_finished()))

  if @can_hand_over() { @coach = Coach(@acrobat) }
}

pub fn Crossing.take_back(edit self) {
  claim @is_just_as(old self) and @coach is none

  @coach = none
}

// One tick of play. While the coach has her, it goes by the forecast, and what the player has
// pressed is ignored. A coach that's done hands her back, and the forecast is extended.
pub fn Crossing.play(edit self, pressed: Controls, edit forecast: Forecast) {
  claim if old @coach is none {
    identical(@acrobat, (old @acrobat).stepped(@course, pressed))
  }

  // The coach has only a player's controls, and handing her back adds nothing to their step.
  claim any controls: Controls {
    identical(@acrobat, (old @acrobat).stepped(@course, controls))
  }

  if edit @coach is some(coach) { coach.decide(@acrobat, @course, forecast) }
  @step(@coach?.pressing else pressed)
  if @coach is some(coach) and coach.is_done(@acrobat, @course) { @coach = none }
  forecast.extend(@acrobat, @course)
}

// Moves her on by one tick, and keeps the record.
pub fn Crossing.step(edit self, controls: Controls) {
  // The player's acrobat takes one step and nothing more, so promises.stet holds for her.
  claim identical(@acrobat, (old @acrobat).stepped(@course, controls))

  claim identical(@lived, old @lived + [@acrobat])

  // It becomes coached just when she leaves her grip in the coach's hands.
  claim @is_coached
    == (old @is_coached
      or (old @coach is not none
        and (@acrobat.posture is not :holding or @acrobat.hold != old @acrobat.hold)))

  before = copy @acrobat
  @record_keyframe(controls)
  @record_green_leaps()
  @record_retry_tick()
  @move_acrobat(controls)
  if ended_jump(before, @acrobat) is some(jump) { @jumps.push(jump) }
  if @coach is not none { @record_coaching(before) }
}

// There's one at least every second, so that a replay never has far to run.
fn Crossing.record_keyframe(edit self, controls: Controls) {
  if @keyframes.last()?.controls != controls or @acrobat.tick % ticks_per_second == 0 {
    @keyframes.push(Keyframe { acrobat: @acrobat, controls })
  }
}

fn Crossing.record_green_leaps(edit self) {
  if not openings.is_waiting_to_leap(@acrobat, @course) { return }
  for steer in Steer.all {
    leap = Leap { from: @acrobat.hold, tick: @acrobat.tick, steer }
    if openings.makes_progress(leap.fly(), @acrobat, @course) { @green.add(leap) }
  }
}

fn Crossing.record_retry_tick(edit self) {
  if @acrobat.posture is not :holding { return }
  @retry_tick = max(@acrobat.tick - ticks_per_second, max(@acrobat.changed_at, @course.start))
}

// The keyframes and the retry tick have to be ready for this move.
fn Crossing.move_acrobat(edit self, controls: Controls) {
  proved require @keyframes.last()?.controls == controls
  proved require @acrobat.posture is not :holding
    or max(@acrobat.changed_at, @course.start) <= @retry_tick <= @acrobat.tick

  had = @acrobat.ribbons
  @acrobat.step(@course, controls)
  @lived = proof_only(@lived + [@acrobat])
  if @acrobat.ribbons > had { @ribbon_ticks.push(@acrobat.tick) }
}

fn Crossing.record_coaching(edit self, before: Acrobat) {
  spans.add_tick(edit @coach_spans, before.tick)
  if @acrobat.posture is not :holding or @acrobat.hold != before.hold { @is_coached = true }
}

fn ended_jump(before: Acrobat, after: Acrobat) -> Jump? {
  if before.posture is not :flying(_) or after.posture is :flying(_) { return none }
  Jump {
    from: before.hold,
    ending: if after.posture is :holding { :caught(after.hold) } else { :net },
    // She let go on the tick before her first one in the air.
    span: Span { from: before.changed_at - 1, until: after.tick },
  }
}

// A second chance, in place of the bounce. It undoes the leap and the second before it, or as much
// of that second as she spent on the same rope or platform. Her ribbons and falls aren't undone,
// and a coached crossing stays coached.
pub fn Crossing.go_back(edit self) {
  proved require @acrobat.has_just_met_the_net()

  // She's on the rope or platform that she left, just as she really was at that moment.
  claim @acrobat.posture is :holding and @acrobat.hold.station() == old @acrobat.hold.station()
  claim (old @lived).get(@acrobat.tick - @course.start) is some(then)
    and @acrobat.is_placed_as(then)
  claim identical(@lived, (old @lived)[..@acrobat.tick - @course.start] + [@acrobat])

  // The fall was counted as she met the net. It's neither undone nor counted again.
  claim @acrobat.falls == old @acrobat.falls and @acrobat.ribbons == old @acrobat.ribbons
  claim @is_coached == old @is_coached

  tick = @retry_tick
  @acrobat.go_back_to(@replay(tick), @course)
  @lived = proof_only(@lived[..tick - @course.start] + [@acrobat])

  @jumps.retain(jump => jump.span.until <= tick)
  @ribbon_ticks = @ribbon_ticks.map(taken => min(taken, tick))
  @coach_spans = spans.cut_off(@coach_spans, tick)
  @green.forget_from(tick)
  @keyframes.truncate(@keyframes.find_where(it => it.acrobat.tick >= tick) else @keyframes.size)
  @keyframes.push(Keyframe { acrobat: @acrobat, controls: Controls {} })
}

// The forecast to go on with when the clock has just been set. It's begun a little earlier, since a
// bar that has nearly passed would otherwise seem too brief to show.
pub fn Crossing.new_forecast(self) -> Forecast {
  claim result.hold == @acrobat.hold

  from = max(@acrobat.tick - openings.briefest_ticks, @course.start)
  var forecast = Forecast(@replay(from))
  for tick in from..@acrobat.tick { forecast.extend(@replay(tick), @course) }
  forecast.filled(@acrobat, @course)
}

// Lets a leap or a bounce play out, so that a crossing which is cut short still ends on a hold. The
// coach keeps steering through a leap of its own.
pub fn Crossing.settle(edit self) {
  claim @acrobat.posture is :holding
  claim if old @acrobat.posture is :holding { identical(self, old self) }

  while @acrobat.posture is not :holding { @step(@coach?.pressing else Controls {}) }
}

// The openings that she held on through. Those that overlap count as one, since she could only have
// taken one of them, and none of them is missed if she let go, or the coach had her, during any.
pub fn Crossing.missed_openings(self) -> List<Span> {
  claim every missed in result {
    every coached in @coach_spans {
      every tick: Int { not (missed.has(tick) and coached.has(tick)) }
    }
  }

  // She still has her hold as the tick of letting go begins, so a span that she cut short has that
  // tick in it, and its `until` is the next.
  cut_at = Set.of(@jumps.map(jump => jump.span.from + 1))
  offered = Steer.all.flat_map(steer => {
    @green.spans_for(steer).filter(span => {
      openings.is_fair(span) or (cut_at.has(span.until) and @would_have_been_fair(span, steer))
    })
  })

  spans.join(offered).filter(span => {
    not cut_at.has(span.until) and @coach_spans.all(coached => coached.overlap(span) is none)
  })
}

// Letting go cuts a span short, so it's judged as its green bar was, by supposing that she stayed.
fn Crossing.would_have_been_fair(self, span: Span, steer: Steer) -> Bool {
  leaving = @replay(span.until - 1)
  for tick in span.until..span.from + openings.briefest_ticks {
    flown = Leap { from: leaving.hold, tick, steer }.fly()
    if not openings.makes_progress(flown, leaving, @course) { return false }
  }

  true
}

// The acrobat as she was at an earlier tick.
pub fn Crossing.replay(self, tick: Int) -> Acrobat {
  claim if @course.start <= tick <= @acrobat.tick {
    identical(result, @lived[tick - @course.start])
  }

  if tick >= @acrobat.tick { return @acrobat }
  keyframe = @keyframes.last_where(it => it.acrobat.tick <= tick) else return Acrobat(@course.start)
  var replayed = copy keyframe.acrobat
  while replayed.tick < tick {
    invariant keyframe.acrobat.tick <= replayed.tick <= tick
    invariant identical(replayed, @lived[replayed.tick - @course.start])

    replayed.step(@course, keyframe.controls)
  }

  replayed
}
