// Where everything hangs in the tent, and the places that the acrobat can hold on to.
import ./point { Point }
import ./wave { Cord, cord_count }

pub const width = 1520.0
pub const height = 800.0
pub const net_y = 745.0

// The acrobat's position is that of her raised hands, and her feet are this far below them.
pub const acrobat_height = 50.0

pub const platform_half_width = 44.0

// Most of a cord is bare wire. Only the rope at its end can be held, between these distances above
// the middle of its weight.
pub const rope_bottom = 16.0
pub const rope_top = 116.0

// She climbs by one grip each tick, from just above the weight to the top of the rope.
pub const top_grip = 90
const lowest_grip_height = 56.0

pub type Grip = Int where 0 <= it <= top_grip
pub type Side = left | right
pub type Hold = platform(Side) | rope(cord: Cord, grip: Grip)

// The stations are numbered from the left platform, through the cords, to the right platform.
pub const last_station = cord_count + 1
pub type Station = Int where 0 <= it <= last_station

// As for a real pendulum, the length goes with the square of the time that a swing takes.
pub fn length(cord: Cord) -> F64 {
  ratio = F64(wave.swings_per_cycle(cord_count)) / F64(wave.swings_per_cycle(cord))
  600.0 * ratio * ratio
}

// The pivots follow a sagging curve, which puts the resting weights on one straight slope.
pub fn pivot(cord: Cord) -> Point {
  Point { x: 130.0 + 70.0 * F64(cord), y: 205.0 + 30.5 * F64(cord) - length(cord) }
}

// The point of a cord that's `above` the middle of its weight.
pub fn on_cord(cord: Cord, above: F64, tick: Int) -> Point {
  angle = wave.angle(cord, tick)
  pivot(cord) + Point { x: angle.sin(), y: angle.cos() } * (length(cord) - above)
}

pub fn weight(cord: Cord, tick: Int) -> Point { on_cord(cord, 0.0, tick) }

// The middle of a platform's deck.
pub table deck(side: Side) -> Point {
  :left  => Point { x: 72.0, y: 240.0 }
  :right => Point { x: 1446.0, y: 660.0 }
}

fn grip_height(grip: Grip) -> F64 {
  lowest_grip_height + (rope_top - lowest_grip_height) * F64(grip) / F64(top_grip)
}

pub fn nearest_grip(above: F64) -> Grip {
  share = (above - lowest_grip_height) / (rope_top - lowest_grip_height)
  (share * F64(top_grip)).round().to_int_clamped(0, top_grip)
}

pub fn Hold.position(self, tick: Int) -> Point {
  match self {
    :platform(side) => deck(side) - Point { y: acrobat_height }
    :rope(cord, grip) => on_cord(cord, grip_height(grip), tick)
  }
}

// In units a second.
pub fn Hold.velocity(self, tick: Int) -> Point {
  (@position(tick + 1) - @position(tick - 1)) / wave.seconds(2)
}

pub fn Hold.station(self) -> Station {
  match self {
    :platform(:left) => 0
    :platform(:right) => last_station
    :rope(cord, _) => cord
  }
}

// The hold that's `grips` further up the same rope, as far as the rope goes.
pub fn Hold.climbed(self, grips: Int) -> Hold {
  claim result.station() == @station()

  :rope(cord, grip) = self else return self
  :rope(cord, (grip + grips).clamp(0, top_grip))
}
