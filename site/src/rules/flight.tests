fn dropping_at(position: Point) -> Flier { Flier { position, velocity: Point { y: 100.0 } } }

test "a leap straight up from a platform comes down on it, as schoolbook physics says" {
  side = each(Side.left, Side.right)
  flight = Leap { from: :platform(side), tick: 0, steer: :straight }.fly()
  expect flight.ending == :caught(:platform(side))
  expect wave.seconds(flight.ticks()).is_near(2.0 * 310.0 / 560.0, 0.02)

  top = flight.path.map(flier => flier.position.y).min() else panic("the path is empty")
  expect (flight.path[0].position.y - top).is_near(310.0 * 310.0 / (2.0 * 560.0), 2.0)
}

test "she keeps the speed of the swing" {
  expect launch(:rope(1, 0), 60).velocity.x < -100.0
  expect launch(:rope(1, 0), 180).velocity.x > 100.0
}

test "steering bends her path its own way" {
  start = launch(:platform(:right), 0)
  expect start.moved(:left).position.x < start.position.x < start.moved(:right).position.x
  expect start.moved(:straight).position.x == start.position.x
}

test "steering closes a hundredth of the gap to her top speed at each tick" {
  var flier = Flier { position: Point { x: 700.0 }, velocity: Point {} }
  for _ in 0..120 { flier = flier.moved(:right) }
  expect flier.velocity.x.is_near(280.0 / 1.2 * (1.0 - F64(0.99).powi(120)), 1e-6)
}

test "she catches a rope where she meets it, but only on the way down" {
  hold = Hold.rope(8, 40)
  expect dropping_at(hold.position(0)).ending(0) == :caught(hold)
  expect Flier { position: hold.position(0), velocity: Point { y: -1.0 } }.ending(0) is none
}

test "she can't catch bare wire, a weight, or a rope that's out of reach" {
  expect dropping_at(rig.on_cord(8, each(0.0, 120.0), 0)).ending(0) is none
  expect dropping_at(rig.on_cord(8, 70.0, 0) + Point { x: 12.0 }).ending(0) is not none
  expect dropping_at(rig.on_cord(8, 70.0, 0) + Point { x: 20.0 }).ending(0) is none
}

test "a leap that misses everything ends in the net" {
  expect Leap { from: :platform(:left), tick: 0, steer: :left }.fly().ending == :net
}

test "every leap stays in the tent, and ends within three seconds" (
  from: Hold,
  tick: u16,
  steer: Steer,
) {
  flight = Leap { from, tick, steer }.fly()
  expect wave.seconds(flight.ticks()) < 3.0
  for flier in flight.path {
    expect 0.0 < flier.position.x < rig.width and 0.0 < flier.position.y < rig.net_y
    expect flier.velocity.y * wave.seconds(1) < deck_thickness
  }
}

// Only gravity acts on her height after that, however she steers, so every flight ends.
test "from every grip, at every tick of the cycle, she springs upward from inside the tent" {
  set_time_limit(2m)
  cord: Cord = each(1..=15)
  for grip in 0..=90 {
    for tick in 0..7200 {
      flier = launch(:rope(cord, grip), tick)
      expect -360.0 < flier.velocity.y < -260.0 and 0.0 < flier.position.y < rig.net_y
    }
  }
}

// How many cords further on she can land from the foot of cord 6, between two times in seconds.
fn strides_between(from: Int, until: Int) -> List<Int> {
  var strides = List<Int>()
  for tick in from * 120..until * 120 {
    flight = Leap { from: :rope(6, 0), tick, steer: :right }.fly()
    :caught(hold) = flight.ending else continue
    if not strides.has(hold.station() - 6) { strides.push(hold.station() - 6) }
  }

  strides.sorted()
}

test "the smooth snake offers a staircase, and the scattered rows offer a huge leap" {
  expect strides_between(2, 5) == [0, 1, 2, 3, 4]
  expect strides_between(16, 19).max() == 6
}
