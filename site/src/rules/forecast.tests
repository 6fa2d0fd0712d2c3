import ./acrobat { Controls }
import ./acts { Act }
import ./autopilot
import ./flight { Leap }
import ./helpers { Moves, after_leaps, clock, copying, leap, wait_until }
import ./models { would_come_nearer, would_succeed }
import ./ribbon

fn advice_for(acrobat: Acrobat, course: Course, effort: Int = horizon_ticks) -> Advice {
  var forecast = Forecast(acrobat)
  forecast.extend_by(effort, acrobat, course)
  forecast.advice(acrobat, course)
}

test "each leap of a rehearsal falls in an opening of the forecast" {
  course = Act.rows.course()
  var acrobat = Acrobat(course.start)
  var forecast = Forecast(acrobat)
  while not acrobat.has_finished(course) {
    forecast.extend(acrobat, course)
    controls = autopilot.controls_for(acrobat, course)
    if controls.lets_go {
      expect forecast.bars(:green, controls.steer)[0].has(acrobat.tick)
    }

    acrobat.step(course, controls)
  }
}

// Returns the seconds that the crossing took, after she had dawdled.
fn follow_advice(course: Course, dawdling_seconds: Int) -> F64 {
  start = course.start + dawdling_seconds * 120
  var acrobat = Acrobat(start)
  var forecast = Forecast(acrobat)
  while not acrobat.has_finished(course) {
    expect acrobat.falls == 0 and acrobat.tick < start + 3 * 7200
    forecast.extend(acrobat, course)
    match forecast.advice(acrobat, course) {
      :let_go(:green, steer) => {
        before = copy acrobat
        leap(edit acrobat, course, steer)
        expect acrobat.ribbons > before.ribbons
          or acrobat.has_turned != before.has_turned
          or acrobat.has_finished(course)
      }
      :let_go(:blue, steer) => leap(edit acrobat, course, steer)
      :climb_to_the_bottom => acrobat.step(course, Controls { climb: :down })
      :climb(climb) => acrobat.step(course, Controls { climb })
      else => acrobat.step(course, Controls {})
    }
  }

  wave.seconds(acrobat.tick - start)
}

test "following the advice earns all three stars, and still gets across after a late start" {
  set_time_limit(3m)
  for act in Act.all {
    course = act.course()
    expect follow_advice(course, 0) < wave.seconds(course.rehearsal_ticks())
    expect follow_advice(course, 23) < 60.0
  }
}

test "with no opening in sight, the advice leads to where the ribbon's leap took off" {
  course = Act.staircase.course()
  var acrobat = Acrobat(course.start)
  while acrobat.hold != :rope(1, 0) {
    acrobat.step(course, autopilot.controls_for(acrobat, course))
  }

  // On this course, her next ribbon is one that was flown from cord 5.
  far_off = Course { ..course, ribbons: course.ribbons[3..] }
  expect acrobat.mark(far_off).station() == 5
  expect advice_for(acrobat, far_off) == :get_ready(:blue, :straight)
  expect advice_for(acrobat, far_off, effort: 10) == :undecided

  acrobat.step(course, Controls { climb: :up })
  expect advice_for(acrobat, course, effort: 0) == :climb(:down)
}

test "a chance with 11 ticks left as the net returns her gets no green bar" {
  course = Act.staircase.course()
  var acrobat = Acrobat(course.start)
  var forecast = Forecast(acrobat)

  // She's back on the platform at tick 7001, and steering right works until 7012.
  while acrobat.tick < 7002 {
    acrobat.step(course, Controls { steer: :left, lets_go: acrobat.tick == 6580 })
    forecast.extend(acrobat, course)
  }

  expect acrobat.falls == 1 and acrobat.changed_at == 7001
  expect forecast.bars(:green, :right) == []
}

type Leaps = List<(u8, Steer)> where it.size <= 4

test "however she comes to a hold, the forecast is as if she'd started there" (leaps: Leaps) {
  set_time_limit(2m)
  first =
    ribbon.hang_on(Leap { from: :platform(:left), tick: 240, steer: :right }) else panic("she fell")
  course = Course { start: 0, ribbons: [first], goal: :right }
  var acrobat = Acrobat(0)
  var kept = Forecast(acrobat)
  for (delay, steer) in leaps {
    takeoff = acrobat.tick + delay
    while acrobat.tick <= takeoff or acrobat.posture is not :holding {
      acrobat.step(course, Controls { steer, lets_go: acrobat.tick == takeoff })
      kept.extend_by(2, acrobat, course)
    }

    var fresh = Forecast(acrobat)
    fresh.extend_by(2, acrobat, course)
    expect kept == fresh
  }
}

// One lane's bars of one color, by the crossing's clock.
fn bars(acrobat: Acrobat, course: Course, color: Color, steer: Steer) -> List<Text> {
  forecast = Forecast(acrobat).filled(acrobat, course)
  forecast.bars(color, steer).map(bar => "{clock(bar.from, course)} to {clock(bar.until, course)}")
}

test "a player who copies There and Back has a green bar off the right platform" {
  course = Act.round_trip.course()
  acrobat = after_leaps(course, 7).acrobat
  expect acrobat.hold == :platform(:right) and clock(acrobat.tick, course) == "28.8"
  expect bars(acrobat, course, :green, :left) == ["28.8 to 29.3", "32.1 to 33.1"]
    and acrobat.ribbons == 7

  turned = after_leaps(course, 8).acrobat
  expect turned.ribbons == 8 and turned.hold.station() == 15

  home = after_leaps(course, 14).acrobat
  expect home.has_finished(course) and clock(home.tick, course) == "59.6"
  expect home.ribbons == 14 and home.falls == 0
}

fn expect_a_bar_at_each_takeoff(course: Course) {
  var acrobat = Acrobat(course.start)
  for hung in course.ribbons {
    while acrobat.tick < hung.leap.tick {
      acrobat.step(course, autopilot.controls_for(acrobat, course))
    }

    var forecast = Forecast(acrobat)
    forecast.extend(acrobat, course)
    expect forecast.advice(acrobat, course, hung.leap.steer) == :let_go(:green, hung.leap.steer)
  }
}

test "no act strands a player who copies it" {
  for act in Act.all { expect_a_bar_at_each_takeoff(act.course()) }
}

test "nor does any encore" {
  set_time_limit(3m)
  for second in 0..60 { expect_a_bar_at_each_takeoff(Act.encore.course(second)) }
}

test "while she owes the turn, the bars and the advice lead to the right platform" {
  course = Act.round_trip.course()
  var acrobat = copying(course, 281 * 12).acrobat
  leap(edit acrobat, course, :left)
  wait_until(edit acrobat, course)
  expect acrobat.hold == :rope(14, 90) and clock(acrobat.tick, course) == "30.4"
  expect acrobat.ribbons == 7 and acrobat.falls == 1
  expect bars(acrobat, course, :green, :right)
    == ["30.8 to 31.2", "31.4 to 31.8", "34.3 to 34.7", "34.9 to 35.3"]
  expect advice_for(acrobat, course) == :get_ready(:green, :right)

  wait_until(edit acrobat, course, each(310, 316, 345, 351) * 12)
  expect advice_for(acrobat, course) == :let_go(:green, :right)
  leap(edit acrobat, course, :right)
  expect acrobat.hold == :platform(:right) and acrobat.ribbons == 7 and acrobat.has_turned
}

test "a leap backward gets no bar or advice, but still takes the ribbon" {
  course = Act.staircase.course()
  var acrobat = after_leaps(course, 1).acrobat
  expect bars(acrobat, course, :green, :left) == []
    and clock(acrobat.tick + horizon_ticks, course) == "7.9"
  expect bars(acrobat, course, :green, :straight) != []
    and bars(acrobat, course, :green, :right) != []

  wait_until(edit acrobat, course, 39 * 12)
  expect advice_for(acrobat, course) is not :let_go(:green, :left) | :get_ready(:green, :left)
  leap(edit acrobat, course, :left)
  expect acrobat.ribbons == 2 and acrobat.hold == :platform(:left)
}

test "once she has overshot, a leap backward has its bar" {
  course = Act.staircase.course()
  var acrobat = after_leaps(course, 2).acrobat
  wait_until(edit acrobat, course, 80 * 12)
  leap(edit acrobat, course, :right)
  expect acrobat.hold.station() == 5 and acrobat.ribbons == 3
  expect bars(acrobat, course, :green, :left).has("11.0 to 11.5")

  wait_until(edit acrobat, course, 112 * 12)
  leap(edit acrobat, course, :left)
  expect acrobat.hold.station() == 3 and acrobat.ribbons == 4
}

// She lets go at 1.0 s of Scattered Rows, and comes down a cord short of the rehearsal.
fn short_of_the_mark(course: Course) -> Acrobat {
  var acrobat = Acrobat(course.start)
  wait_until(edit acrobat, course, 120)
  leap(edit acrobat, course, :right)
  acrobat
}

test "with no green bar, a blue one leads to the mark, where there are no blue ones" {
  course = Act.rows.course()
  var acrobat = short_of_the_mark(course)
  expect acrobat.hold.station() == 1 and clock(acrobat.tick, course) == "1.9"
  expect acrobat.ribbons == 1 and acrobat.mark(course).station() == 2
  expect Steer.all.all(steer => bars(acrobat, course, :green, steer) == [])

  // The first ends at just 3.75 s.
  expect bars(acrobat, course, :blue, :right) == ["3.3 to 3.8", "5.3 to 5.7"]
  expect advice_for(acrobat, course) == :get_ready(:blue, :right)

  wait_until(edit acrobat, course, 35 * 12)
  expect advice_for(acrobat, course) == :let_go(:blue, :right)
  leap(edit acrobat, course, :right)
  expect acrobat.hold == :rope(2, 90) and bars(acrobat, course, :green, :right)[0] == "5.2 to 5.9"
  expect Steer.all.all(steer => bars(acrobat, course, :blue, steer) == [])
}

test "with no bar of either color, off the mark, the advice is to climb down" {
  course = Act.rows.course()
  var acrobat = short_of_the_mark(course)

  // A bar may yet be found for where she has landed.
  expect advice_for(acrobat, course, effort: effort_per_tick) == :undecided
  while acrobat.tick < course.start + 35 * 12 { acrobat.step(course, Controls { climb: :up }) }
  for steer in Steer.all {
    expect bars(acrobat, course, :green, steer) == [] and bars(acrobat, course, :blue, steer) == []
  }

  expect advice_for(acrobat, course) == :climb_to_the_bottom
  while acrobat.hold != :rope(1, 0) {
    expect advice_for(acrobat, course, effort: effort_per_tick) == :climb_to_the_bottom
    acrobat.step(course, Controls { climb: :down })
  }

  expect advice_for(acrobat, course, effort: effort_per_tick) == :undecided
  expect bars(acrobat, course, :blue, :right)[0] == "5.1 to 5.6"
}

test "the advice waits for a green bar, even while a blue one is at the line" {
  course = Act.staircase.course()
  var acrobat = after_leaps(course, 2).acrobat
  wait_until(edit acrobat, course, 80 * 12)
  leap(edit acrobat, course, :right)
  expect acrobat.hold.station() == 5 and acrobat.mark(course).station() == 3
  expect bars(acrobat, course, :blue, :left).has("10.5 to 11.5")
  expect bars(acrobat, course, :green, :left).has("11.0 to 11.5")
  wait_until(edit acrobat, course, 107 * 12)
  expect advice_for(acrobat, course) == :get_ready(:green, :left)
}

test "after a fall with ribbon 8, a blue bar leads off the right platform" {
  course = Act.round_trip.course()
  var acrobat = after_leaps(course, 7).acrobat
  wait_until(edit acrobat, course, 305 * 12)
  leap(edit acrobat, course, :left)
  wait_until(edit acrobat, course)
  expect acrobat.hold == :platform(:right) and clock(acrobat.tick, course) == "33.3"
  expect acrobat.ribbons == 8 and acrobat.falls == 1
  expect bars(acrobat, course, :blue, :left) == ["35.9 to 36.8"]
}

const round_trip = Act.round_trip.course()

test "the green and blue bars follow the model wherever she strays, on the way out or home" (
  leaps: u8,
  moves: Moves,
) {
  set_time_limit(3m)
  var acrobat = Acrobat(round_trip.start)
  while acrobat.tick < round_trip.ribbons[leaps % 13].landing_tick() {
    acrobat.step(round_trip, autopilot.controls_for(acrobat, round_trip))
  }

  for (controls, ticks) in moves {
    for _ in 0..ticks { acrobat.step(round_trip, controls) }
  }

  while acrobat.posture is not :holding { acrobat.step(round_trip, Controls {}) }

  // A crossing that's finished shows no bars.
  if acrobat.has_finished(round_trip) { return }
  var forecast = Forecast(acrobat)
  for _ in 0..240 {
    forecast.try_next_tick(acrobat, round_trip)
    for steer in Steer.all {
      expect forecast.green.spans_for(steer).any(span => span.has(acrobat.tick))
        == would_succeed(acrobat, round_trip, steer)
      expect forecast.blue.spans_for(steer).any(span => span.has(acrobat.tick))
        == would_come_nearer(acrobat, round_trip, steer)
    }

    acrobat.step(round_trip, Controls {})
  }
}
