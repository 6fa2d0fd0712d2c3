import ./acts { Act }
import ./forecast { Forecast, horizon_ticks }
import ./helpers { Moves, after_leaps, clock, copying, leap_at, performed, play_until }
import ./models { model_going_back, model_missed, stretches, would_succeed }

test "the record of a rehearsal has its leaps, with a ribbon in each" {
  crossing = performed(Act.rows.course())
  expect crossing.jumps == crossing.course.ribbons.map(ribbon => Jump {
    from: ribbon.leap.from,
    ending: :caught(ribbon.landing),
    span: Span { from: ribbon.leap.tick, until: ribbon.landing_tick() },
  })

  for i, jump in crossing.jumps { expect jump.span.has(crossing.ribbon_ticks[i]) }
}

test "the missed openings are the times when letting go would have worked, but she held on" {
  set_time_limit(2m)
  crossing = performed(each(Act.staircase, Act.great_leap, Act.round_trip).course())
  expect crossing.missed_openings() == model_missed(crossing)
  expect not crossing.missed_openings().is_empty()
}

const staircase = Act.staircase.course()
const round_trip = Act.round_trip.course()

test "a replay shows what happened, and no play loses a ribbon" (moves: List<(Controls, u8)>) {
  set_time_limit(2m)
  var crossing = Crossing(Frozen.of(staircase)), seen = List<Acrobat>()
  for (controls, ticks) in moves[..min(moves.size, 8)] {
    for _ in 0..ticks {
      seen.push(crossing.acrobat)
      crossing.step(controls)
    }
  }

  crossing.settle()
  for then in seen {
    expect crossing.replay(then.tick) == then and then.ribbons <= crossing.acrobat.ribbons
  }

  expect crossing.jumps.count(jump => jump.ending == :net) == crossing.acrobat.falls
}

test "the missed openings follow the model, however she climbs, leaps and falls" (moves: Moves) {
  set_time_limit(3m)

  // Starting at the first takeoff saves trying the same wait on the platform in every run.
  var crossing = after_leaps(Course { ..staircase, start: staircase.ribbons[0].leap.tick }, 1)
  for (controls, ticks) in moves {
    for _ in 0..ticks { crossing.step(controls) }
  }

  crossing.settle()
  expect crossing.missed_openings() == model_missed(crossing)
}

test "the missed openings follow the model before the turn and after it, and so does a replay" {
  set_time_limit(3m)
  var crossing = copying(round_trip, 281 * 12)

  // She falls with seven ribbons, lets one bar pass, takes the next, and waits on the platform.
  while crossing.acrobat.tick < 316 * 12 { crossing.step(Controls { steer: :left }) }
  while crossing.acrobat.tick < 370 * 12 {
    crossing.step(Controls { steer: :right, lets_go: crossing.acrobat.tick == 316 * 12 })
  }

  expect crossing.missed_openings() == model_missed(crossing)
  since_the_fall = crossing.missed_openings().filter(span => span.from > 304 * 12)
  replayed = since_the_fall.map(span => crossing.replay(span.from))
  expect replayed.map(it => (it.hold.station(), it.ribbons, it.has_turned))
    == [(14, 7, false), (16, 7, true)]
}

fn bars_ahead(crossing: Crossing) -> List<Span> {
  forecast = Forecast(crossing.acrobat).filled(crossing.acrobat, crossing.course)
  Steer.all.flat_map(steer => forecast.bars(:green, steer))
}

// She holds still for five seconds. This returns the green bars that were forecast for them.
fn let_bars_pass(edit crossing: Crossing) -> List<Span> {
  bars = bars_ahead(crossing)
  for _ in 0..horizon_ticks { crossing.step(Controls {}) }
  bars
}

test "on every rope of the staircase, the chart marks just the ticks that had a green bar" {
  set_time_limit(2m)
  leaps = each(1..9)
  var crossing = after_leaps(staircase, leaps)
  landed = crossing.acrobat.tick
  bars = let_bars_pass(edit crossing)

  // From where she catches cord 10, only leaps backward would make a bar.
  expect bars.is_empty() == (leaps == 6)
  expect crossing.missed_openings().filter(span => span.from >= landed)
    == stretches(crossing, tick => bars.any(bar => bar.has(tick)))
}

test "whenever she lets go, she has missed just the green bars that had wholly passed" {
  set_time_limit(2m)
  var crossing = after_leaps(staircase, each(0..9))
  for _ in 0..90 { crossing.step(Controls { climb: :up }) }
  (arrived, ahead) = (crossing.acrobat.tick, bars_ahead(crossing))

  // A bar that was already open as she arrived may have begun during her climb.
  bars = spans.join(ahead).filter(bar => bar.from > arrived)
  for tick in arrived..arrived + horizon_ticks - 12 {
    var leapt = copy crossing
    leapt.step(Controls { lets_go: true })
    leapt.settle()
    expect leapt.missed_openings().filter(span => span.from > arrived)
      == bars.filter(bar => bar.until <= tick)
    crossing.step(Controls {})
  }
}

test "two chances that are too brief for a green bar don't add up to a missed opening" {
  set_time_limit(2m)
  var crossing = after_leaps(staircase, 6)
  while crossing.acrobat.tick < 15600 { crossing.step(Controls { climb: :up }) }
  bars = let_bars_pass(edit crossing)

  // Steering right works for the first 11 of these ticks, and not steering for the last 10.
  for tick in 15678..15697 {
    expect Steer.all.any(steer => would_succeed(crossing.replay(tick), staircase, steer))
    expect not bars.any(bar => bar.has(tick))
    expect not crossing.missed_openings().any(span => span.has(tick))
  }
}

test "letting go just after a green bar misses it, though other steering had a brief chance" {
  set_time_limit(2m)
  var crossing = after_leaps(staircase, 4)
  while crossing.acrobat.tick < 9050 { crossing.step(Controls { climb: :up }) }
  expect Steer.all.count(steer => would_succeed(crossing.acrobat, staircase, steer)) == 1
  expect not would_succeed(crossing.acrobat, staircase, :right)
  crossing.step(Controls { steer: :right, lets_go: true })
  crossing.settle()
  expect crossing.missed_openings().last() == Span { from: 8814, until: 9043 }
}

test "an opening isn't missed if the coach had her for even one tick of it" {
  set_time_limit(2m)
  var alone = Crossing(Frozen.of(staircase))
  _ = let_bars_pass(edit alone)
  [first, second, third] = alone.missed_openings() else panic("three openings should have passed")
  (tick, is_missed) = each(
    (second.from - 1, true),
    (second.from, false),
    (second.until - 1, false),
    (second.until, true),
  )

  var crossing = Crossing(Frozen.of(staircase)), forecast = Forecast(crossing.acrobat)
  for _ in 0..horizon_ticks {
    if crossing.acrobat.tick == tick { crossing.hand_over() }
    crossing.play(Controls {}, edit forecast)
    crossing.take_back()
  }

  expect crossing.missed_openings().has(second) == is_missed
  expect crossing.missed_openings().filter(span => span != second) == [first, third]
}

test "a second chance goes back a second, or to the start, and takes the later falls with it" {
  var crossing = Crossing(Frozen.of(staircase))
  for falls, (let_go, back_to) in [(5, 0), (30, 240), (25, 180)] {
    leap_at(edit crossing, let_go, :left)
    crossing.go_back()
    expect crossing.span().ticks() == back_to and crossing.acrobat.falls == falls + 1
    expect crossing.acrobat.posture is :holding and crossing.acrobat.hold == :platform(:left)
  }

  play_until(edit crossing, 30)
  expect [0, 179, 180, 240].map(ticks => crossing.replay(staircase.start + ticks).falls)
    == [1, 1, 3, 3]
  expect crossing.jumps.is_empty()
}

test "a second chance goes back no further than her landing, and to the grip that she had" {
  (climbs, let_go, net, back_to) = each((25, 25, "4.5", "1.9"), (40, 45, "6.6", "3.5"))
  var crossing = Crossing(Frozen.of(Act.rows.course()))
  leap_at(edit crossing, 10, :right)
  landed = copy crossing.acrobat
  play_until(edit crossing, climbs)
  play_until(edit crossing, let_go, Controls { climb: :up })
  expect (crossing.acrobat.hold == :rope(1, 90)) == (climbs < let_go)
  leap_at(edit crossing, let_go, :straight)
  expect clock(crossing.acrobat.tick, crossing.course) == net

  crossing.go_back()
  expect clock(crossing.acrobat.tick, crossing.course) == back_to
    and crossing.acrobat.hold == landed.hold
  expect crossing.acrobat.tick >= landed.tick and crossing.jumps.size == 1
}

test "a second chance goes back no further than the end of a bounce, which stays in the record" {
  var crossing = Crossing(Frozen.of(staircase))
  leap_at(edit crossing, 30, :left)
  leap_at(edit crossing, 70, :left)
  crossing.go_back()
  expect clock(crossing.acrobat.tick, crossing.course) == "6.5"
    and crossing.acrobat.posture is :holding
  expect crossing.acrobat.falls == 2 and crossing.jumps.map(jump => jump.ending) == [:net]
}

test "a second chance undoes the coach's part, but the crossing stays coached" {
  var crossing = Crossing(Frozen.of(staircase)), forecast = Forecast(crossing.acrobat)
  crossing.hand_over()
  while crossing.acrobat.posture is :holding { crossing.play(Controls {}, edit forecast) }

  crossing.take_back()
  while crossing.acrobat.posture is :flying(_) { crossing.step(Controls { steer: :left }) }
  crossing.go_back()
  expect crossing.is_coached and crossing.coach is none
  expect crossing.coach_spans == [crossing.span()] and crossing.span().ticks() > 0
}

test "a second chance leaves her the ribbon that she took as she fell, and her turn" {
  var crossing = after_leaps(round_trip, 7)
  leap_at(edit crossing, 305, :left)
  expect crossing.acrobat.ribbons == 8 and crossing.acrobat.posture is :bouncing
  earlier_ticks = crossing.ribbon_ticks[..7].list()
  crossing.go_back()
  expect clock(crossing.acrobat.tick, crossing.course) == "29.5"
    and crossing.acrobat.hold == :platform(:right)
  expect crossing.acrobat.ribbons == 8 and crossing.acrobat.has_turned
  expect crossing.ribbon_ticks == earlier_ticks + [295 * 12]

  play_until(edit crossing, 300)
  expect [295 * 12 - 1, 295 * 12, 298 * 12].map(tick => crossing.replay(tick).ribbons) == [7, 8, 8]
}

// All of her but what a second chance leaves alone.
fn bearing(acrobat: Acrobat) -> Text {
  "{acrobat.tick} {acrobat.hold} {acrobat.posture} {acrobat.changed_at} {acrobat.changed_from}"
}

type SwitchedMoves = List<(Controls, u8, Bool)> where it.size <= 8

test "second chances follow the model, in the crossing, its replay and its missed openings" (
  is_on_a_rope: Bool,
  moves: SwitchedMoves,
) {
  set_time_limit(3m)
  course = Course { ..staircase, start: staircase.ribbons[0].leap.tick }
  var crossing = after_leaps(course, if is_on_a_rope { 1 } else { 0 })
  var lived = List.filled_by(crossing.span().ticks() + 1, i => crossing.replay(course.start + i))
  var (bounces, second_chances) = (0, 0)
  for (controls, ticks, is_switched_off) in moves {
    for _ in 0..ticks {
      was_flying = crossing.acrobat.posture is :flying(_)
      crossing.step(controls)
      lived.push(crossing.acrobat)
      if not (was_flying and crossing.acrobat.posture is :bouncing) { continue }
      if is_switched_off {
        bounces += 1
        continue
      }

      second_chances += 1
      ribbons = crossing.acrobat.ribbons
      crossing.go_back()
      model_going_back(edit lived)
      expect bearing(crossing.acrobat) == bearing(lived[lived.size - 1])
      expect crossing.acrobat.ribbons == ribbons
      lived[lived.size - 1] = crossing.acrobat
    }
  }

  expect crossing.acrobat.falls == bounces + second_chances
  expect crossing.jumps.count(jump => jump.ending == :net) == bounces
  crossing.settle()
  for then in lived { expect crossing.replay(then.tick) == then }
  expect crossing.missed_openings() == model_missed(crossing)
}
