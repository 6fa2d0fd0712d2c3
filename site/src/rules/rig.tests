test "every cord has the length that one and the same gravity asks for" {
  cord: Cord = each(1..=15)
  swings = F64(31 - cord)
  expect (length(cord) * swings * swings).is_near(600.0 * 256.0, 1e-6)
}

test "a cord never stretches, and its weight clears the platforms and the net" (
  cord: Cord,
  tick: u16,
) {
  at = weight(cord, tick)
  expect at.distance_to(pivot(cord)).is_near(length(cord), 1e-9)
  expect deck(:left).x + platform_half_width + 16.0 < at.x
  expect at.x < deck(:right).x - platform_half_width - 16.0
  expect at.y < net_y - acrobat_height
}

test "a rope is still at the end of a swing, and its low end is the faster in the middle" {
  (low, high) = (Hold.rope(1, 0), Hold.rope(1, top_grip))
  expect low.velocity(0).length() < 1e-6
  expect low.velocity(60).x < high.velocity(60).x < 0.0
}

test "each grip is the nearest one to its own height" (grip: Grip) {
  expect nearest_grip(grip_height(grip)) == grip
}

test "a climb stops at each end of the rope, and a platform can't be climbed" {
  expect Hold.rope(4, 10).climbed(1) == :rope(4, 11)
  expect Hold.rope(4, top_grip).climbed(1) == :rope(4, top_grip)
  expect Hold.rope(4, 0).climbed(-1) == :rope(4, 0)
  expect Hold.platform(:left).climbed(1) == :platform(:left)
}
