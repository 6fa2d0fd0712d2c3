import ./acrobat { Controls }
import ./autopilot
import ./course { Course }
import ./flight { Leap }
import ./forecast { Forecast }
import ./ribbon
import ../words

fn stars_of(crossing: Crossing) -> List<Star> {
  Star.all.filter(star => star.is_earned_by(crossing))
}

// The whole course is one hop on the left platform, which the rehearsal makes at `rehearsed`.
fn hop_at(tick: Int, falls_first: Bool = false, rehearsed: Int = 1000) -> Crossing {
  hop = ribbon.hang_on(Leap { from: :platform(:left), tick: rehearsed, steer: :straight })
    else panic("she fell")
  var crossing = Crossing(Frozen.of(Course { start: 0, ribbons: [hop], goal: :left }))
  while not crossing.is_finished() {
    now = crossing.acrobat.tick
    steer = if now < tick { flight.Steer.left } else { flight.Steer.straight }
    crossing.step(Controls { steer, lets_go: now == tick or (falls_first and now == 0) })
  }

  crossing
}

test "a fall costs one star, and a tie with the rehearsal costs another" {
  expect stars_of(hop_at(988)) == [:crossed, :no_falls, :beat_rehearsal]
  expect stars_of(hop_at(1000)) == [:crossed, :no_falls]
  expect stars_of(hop_at(988, falls_first: true)) == [:crossed, :beat_rehearsal]
}

test "an unfinished crossing earns nothing, and an encore isn't kept" {
  unfinished = Crossing(Frozen.of(Act.rows.course()))
  expect stars_of(unfinished).is_empty() and result_of(:rows, unfinished) is none
  expect result_of(:encore, hop_at(988)) is none and result_of(:rows, hop_at(988))?.stars == 3
}

test "the best time and the most stars are kept apart" {
  var bests = Bests {}
  bests.add(:rows, Best { ticks: 3000, stars: 3 })
  bests.add(:rows, Best { ticks: 2500, stars: 2 })
  expect bests.of(:rows) == Best { ticks: 2500, stars: 3 } and bests.of(:staircase) is none
}

// She copies The Great Leap, but makes its last leap so many ticks early.
fn great_leap_early_by(ticks: Int) -> Crossing {
  var crossing = Crossing(Frozen.of(Act.great_leap.course()))
  takeoff = crossing.course.ribbons[3].leap.tick - ticks
  while not crossing.is_finished() {
    copied = autopilot.controls_for(crossing.acrobat, crossing.course)
    crossing.step(Controls {
      ..copied,
      lets_go: copied.lets_go or crossing.acrobat.tick == takeoff,
    })
  }

  crossing
}

test "22.0 s doesn't beat The Great Leap's 22.0 s, and 21.8 s does" {
  for (early, time, stars) in [(2, "22.0 s", 2), (12, "21.8 s", 3)] {
    crossing = great_leap_early_by(early)
    expect words.duration(crossing.span().ticks()) == time and stars_of(crossing).size == stars
  }
}

fn as_read(ticks: Int) -> F64 {
  words.duration(ticks).replace(" s", "").to_float() else panic("that isn't a time")
}

test "the third star goes to just the times that read as less than the rehearsal's" {
  set_time_limit(2m)
  for rehearsed in 14..26 {
    for tick in rehearsed - 14..=rehearsed + 14 {
      crossing = hop_at(tick, rehearsed: rehearsed)
      expect Star.beat_rehearsal.is_earned_by(crossing)
        == (as_read(crossing.span().ticks()) < as_read(crossing.course.rehearsal_ticks()))
    }
  }
}

// Times that are halfway between two tenths don't all round the same way.
test "any two close times of up to two minutes compare as they read" {
  set_time_limit(2m)
  readings = List.filled_by(120 * 120, as_read)
  for rival in 14..readings.size - 14 {
    for ticks in rival - 14..=rival + 14 {
      expect beats(ticks, rival) == (readings[ticks] < readings[rival])
    }
  }
}

// The coach has her for so many ticks of the hop's course, and the player then hops if it hasn't.
fn hop_after_coaching(ticks: Int) -> Crossing {
  var crossing = Crossing(hop_at(0).course), forecast = Forecast(crossing.acrobat)
  crossing.hand_over()
  while not crossing.is_finished() {
    if crossing.acrobat.tick == ticks { crossing.take_back() }
    crossing.play(Controls { lets_go: true }, edit forecast)
  }

  crossing
}

test "once the coach has let go there are no stars and no result, but its waiting costs nothing" {
  waited = hop_after_coaching(60)
  expect stars_of(waited).size == 3 and result_of(:rows, waited)?.stars == 3
  for coached in [hop_after_coaching(61), hop_after_coaching(1000)] {
    expect stars_of(coached).is_empty() and result_of(:rows, coached) is none
  }
}
