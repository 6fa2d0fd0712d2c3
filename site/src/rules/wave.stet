// The timing of the fifteen pendulums. Time is counted in whole ticks, and a pendulum's place in
// its swing is worked out afresh from the tick, so no rounding can build up.
import math { tau }

pub const cord_count = 15
pub const ticks_per_second = 120
pub const cycle_ticks = 60 * ticks_per_second

// How far every pendulum swings to each side, in radians.
pub const widest_angle = 0.31

// The cords are numbered from the left, where the shortest and quickest one hangs.
pub type Cord = Int where 1 <= it <= cord_count

pub fn seconds(ticks: Int) -> F64 { F64(ticks) / F64(ticks_per_second) }

// A time is shown in tenths of a second.
pub fn shown_seconds(ticks: Int) -> Text { seconds(ticks).to_fixed(1) }

// A swing is one trip there and back.
pub fn swings_per_cycle(cord: Cord) -> Int { 31 - cord }

// How far through a swing a pendulum is, where `cycle_ticks` would be the whole swing.
pub fn phase(cord: Cord, tick: Int) -> Int {
  claim 0 <= result < cycle_ticks

  swings_per_cycle(cord) * tick.floor_mod(cycle_ticks) % cycle_ticks
}

// This runs from 1 at the far right of a swing to -1 at the far left.
pub fn sway(cord: Cord, tick: Int) -> F64 {
  (tau * F64(phase(cord, tick)) / F64(cycle_ticks)).cos()
}

pub fn angle(cord: Cord, tick: Int) -> F64 { widest_angle * sway(cord, tick) }

// Each tick adds the same share of a swing, and a cycle's shares come to `swings_per_cycle` whole
// swings. So no pendulum has to jump at the end of a cycle to get back in line.
pub proof fn swings_evenly(cord: Cord, tick: Size) {
  claim phase(cord, tick + 1) == (phase(cord, tick) + swings_per_cycle(cord)) % cycle_ticks
}

pub proof fn neighbors_differ_by_one_swing(left: Cord, right: Cord) {
  claim if right == left + 1 { swings_per_cycle(left) == swings_per_cycle(right) + 1 }
}

pub proof fn all_line_up_when_a_cycle_ends(a: Cord, b: Cord, tick: Size) {
  claim if tick % cycle_ticks == 0 {
    phase(a, tick) == 0 and identical(angle(a, tick), angle(b, tick))
  }
}

pub proof fn neighbors_are_in_step_at_no_other_time(left: Cord, right: Cord, tick: Size) {
  claim if right == left + 1 and tick % cycle_ticks != 0 { phase(left, tick) != phase(right, tick) }
}

pub proof fn never_drifts(cord: Cord, tick: Size) {
  claim identical(angle(cord, tick + cycle_ticks), angle(cord, tick))
}
