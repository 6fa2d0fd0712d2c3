fn rehearsed(plan: Plan) -> Course { rehearse(plan) else panic("the rehearsal got stuck") }

test "each leap starts on the station where the last one landed, after a rest" {
  course = rehearsed(Plan { start: 600, strides: [3] })
  var station = 0, tick = 600
  for found in course.ribbons {
    expect found.leap.from.station() == station and found.landing.station() > station
    expect found.leap.tick >= tick + 240
    (station, tick) = (found.landing.station(), found.landing_tick())
  }

  expect station == 16 and course.goal == :right
  expect course.rehearsal_ticks() == tick - 600
}

test "a round trip turns on the right platform, and ends on the left one" {
  course = rehearsed(Plan { start: 0, strides: [3], is_round_trip: true })
  expect course.ribbons.count(found => found.landing == :platform(:right)) == 1
  expect course.last_hold() == :platform(:left) and course.goal == :left
}

test "a wish that's out of reach gets the longest leaps on offer" {
  course = rehearsed(Plan { start: 3600, strides: [15] })
  expect course.ribbons.map(found => found.stride()) == [2, 5, 7, 2]
}
