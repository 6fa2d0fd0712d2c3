import ./acts { Act }
import ./crossing { Crossing }
import ./helpers { Moves, after_leaps, clock, copying, leap_at }

const round_trip = Act.round_trip.course()

// Hands her over, and plays as the page does, until she's handed back or `stop` says so. All the
// while, the player is pressing what would make her fall.
fn coach_until(edit crossing: Crossing, stop: fn(Crossing) -> Bool) {
  crossing.hand_over()
  expect crossing.coach is not none
  var forecast = Forecast(crossing.acrobat)
  deadline = crossing.acrobat.tick + 60 * 120
  while crossing.coach is not none and not stop(crossing) {
    expect crossing.acrobat.tick < deadline
    crossing.play(Controls { steer: :left, climb: :up, lets_go: true }, edit forecast)
  }
}

fn leave_to_the_coach(edit crossing: Crossing) { coach_until(edit crossing, _ => false) }

test "the coach can't be started in the air or the net, and goes by cord 15 to ribbon 9" {
  set_time_limit(2m)
  var crossing = copying(round_trip, 305 * 12)
  crossing.step(Controls { steer: :left, lets_go: true })
  while crossing.acrobat.posture is not :holding {
    crossing.hand_over()
    expect crossing.coach is none
    crossing.step(Controls { steer: :left })
  }

  expect crossing.acrobat.ribbons == 8 and crossing.jumps.size == 8
  leave_to_the_coach(edit crossing)
  expect crossing.jumps[8].ending is :caught(:rope(15, _)) and crossing.jumps.size > 9
  expect crossing.acrobat.posture is :holding and crossing.is_coached
  expect crossing.acrobat.ribbons == 9 and crossing.acrobat.falls == 1
}

test "the coach hands her back on the platform that she owed, with no new ribbon" {
  set_time_limit(2m)
  var crossing = copying(round_trip, 281 * 12)
  leap_at(edit crossing, 281, :left)
  crossing.settle()
  expect crossing.acrobat.hold.station() == 14 and crossing.acrobat.owes_the_turn(round_trip)
  leave_to_the_coach(edit crossing)
  expect crossing.acrobat.hold == :platform(:right) and crossing.acrobat.ribbons == 7
  expect not crossing.acrobat.owes_the_turn(round_trip)
}

test "the coach waits half a second, even on a green bar, and waiting isn't coaching" {
  staircase = Act.staircase.course()
  var crossing = copying(staircase, staircase.ribbons[0].leap.tick - staircase.start - 60)
  handed = crossing.acrobat.tick
  coach_until(edit crossing, it => it.is_coached)
  expect crossing.acrobat.tick == handed + 61 and crossing.acrobat.posture is :flying(_)
}

test "with no bar in sight the coach climbs down, and that makes the crossing coached" {
  var crossing = copying(Act.rows.course(), 120)
  leap_at(edit crossing, 10, :right)
  for _ in 0..90 { crossing.step(Controls { climb: :up }) }
  coach_until(edit crossing, it => it.is_coached)
  expect crossing.acrobat.hold == :rope(1, 89) and crossing.coach?.pressing.climb == :down
}

test "the coach lets a blue bar pass if there's a green one to come" {
  staircase = Act.staircase.course()
  var crossing = after_leaps(staircase, 2)
  leap_at(edit crossing, 80, :right)
  leave_to_the_coach(edit crossing)
  expect crossing.jumps.size == 4 and crossing.acrobat.ribbons == 4
  expect clock(crossing.jumps[3].span.from, staircase) == "11.0"
}

test "a crossing that's ended lets the coach finish its leap, unless she has been taken back" {
  var crossing = copying(Act.staircase.course(), 0)
  coach_until(edit crossing, it => it.is_coached)
  var taken_back = copy crossing
  taken_back.take_back()
  taken_back.settle()
  crossing.settle()
  expect crossing.acrobat.hold.station() == 1 and crossing.acrobat.ribbons == 1
  expect taken_back.acrobat.hold == :platform(:left) and taken_back.is_coached
}

test "the coach takes her right across each act, and a replay shows what it did" {
  set_time_limit(3m)
  var crossing = copying(each(Act.staircase, Act.rows, Act.great_leap, Act.round_trip).course(), 0)
  var seen = List<Acrobat>()
  while not crossing.is_finished() {
    coach_until(edit crossing, it => {
      if it.acrobat.tick % 7 == 0 { seen.push(it.acrobat) }
      false
    })
  }

  expect crossing.acrobat.falls == 0 and crossing.coach_spans == [crossing.span()]
  expect crossing.missed_openings().is_empty()
  for then in seen { expect crossing.replay(then.tick) == then }
}

test "wherever she strays, the coach gets her on within a minute, and without a fall" (
  leaps: u8,
  moves: Moves,
) {
  set_time_limit(3m)
  var crossing = copying(round_trip, round_trip.ribbons[leaps % 14].leap.tick)
  for (controls, ticks) in moves {
    for _ in 0..ticks { crossing.step(controls) }
  }

  crossing.settle()
  if crossing.is_finished() { return }
  before = copy crossing.acrobat
  leave_to_the_coach(edit crossing)
  after = crossing.acrobat
  expect after.posture is :holding and after.falls == before.falls
  if before.ribbons == 14 {
    expect after.hold == :platform(:left)
  } else if before.ribbons == 7 and not before.has_turned {
    expect after.hold == :platform(:right)
  } else {
    expect after.ribbons > before.ribbons
  }
}
