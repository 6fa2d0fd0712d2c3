test "a leap into the net gets no ribbon" {
  expect hang_on(Leap { from: :platform(:left), tick: 0, steer: :left }) is none
}

test "the same leap takes its ribbon and lands, in any later cycle" (
  from: Hold,
  tick: u16,
  steer: flight.Steer,
  cycles: u8,
) {
  ribbon = hang_on(Leap { from, tick, steer }) else return
  again = Leap { from, tick: Int(tick) + Int(cycles) * 7200, steer }.fly()
  expect again.path[1..].any(flier => ribbon.is_touched_by(flier))
  expect again.ending == :caught(ribbon.landing)
}

test "a ribbon has to be within her reach" {
  ribbon =
    hang_on(Leap { from: :platform(:left), tick: 0, steer: :straight }) else panic("she fell")
  expect ribbon.is_touched_by(Flier {
    position: ribbon.spot + Point { x: 23.0 },
    velocity: Point {},
  })

  expect not ribbon.is_touched_by(Flier {
    position: ribbon.spot + Point { y: 25.0 },
    velocity: Point {},
  })
}
