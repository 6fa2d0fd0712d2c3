test "counting a pendulum's passes through the middle gives its swings" {
  cord: Cord = each(1..=15)
  var passes = 0
  for tick in 0..7200 {
    if angle(cord, tick) > 0.0 >= angle(cord, tick + 1) { passes += 1 }
  }

  expect passes == [30, 29, 28, 27, 26, 25, 24, 23, 22, 21, 20, 19, 18, 17, 16][cord - 1]
}

test "every pendulum is at the far right when a cycle ends, even years later" {
  expect angle(each(1..=15), each(0, 1, 2, 5_000_000) * 7200) == 0.31
}

test "halfway through a cycle, neighbors are at opposite ends of their swings" {
  cord: Cord = each(1..=15)
  expect sway(cord, 3600) == if cord % 2 == 1 { 1.0 } else { -1.0 }
}
