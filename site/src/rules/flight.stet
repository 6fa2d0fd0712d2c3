// How the acrobat moves through the air. The player's leaps and the program's own use these same
// steps.
import ./point { Point }
import ./rig { Hold, Side }
import ./wave { Cord, cord_count }

// These are in units and seconds. She falls more gently than the weights would, to leave time to
// steer.
const gravity = 560.0
const push_off_speed = 310.0
const steering = 280.0
const drag = 1.2

// How far to each side she can reach for a rope.
const reach = 15.0

// She doesn't fall this far in one tick, so she can't drop through a platform.
const deck_thickness = 12.0

pub table Steer | direction: F64 {
  left          | -1.0
  straight      | 0.0
  right         | 1.0
}

pub data Flier { position: Point, velocity: Point }
pub type Ending = caught(Hold) | net

// She springs upward, and keeps the speed of the rope that she leaves.
pub fn launch(hold: Hold, tick: Int) -> Flier {
  Flier {
    position: hold.position(tick),
    velocity: hold.velocity(tick) - Point { y: push_off_speed },
  }
}

// Where she is one tick later.
pub fn Flier.moved(self, steer: Steer) -> Flier {
  pull = Point { x: steering * steer.direction - drag * @velocity.x, y: gravity }
  velocity = @velocity + pull * wave.seconds(1)
  position = @position + velocity * wave.seconds(1)
  Flier { position: Point { ..position, x: position.x.clamp(20.0, rig.width - 20.0) }, velocity }
}

pub fn Flier.seconds_to_peak(self) -> F64 { max(0.0, -@velocity.y / gravity) }

// She somersaults on the way up, and only catches hold on the way down.
pub fn Flier.ending(self, tick: Int) -> Ending? {
  claim if result is some(:caught(_)) { @position.is_finite() }

  if @velocity.y <= 0.0 { return none }
  if @position.y + rig.acrobat_height >= rig.net_y { return :net }

  for side in Side.all {
    if lands_on(side, @position) { return :caught(:platform(side)) }
  }

  for cord in 1..=cord_count {
    if grab(cord, @position, tick) is some(hold) { return :caught(hold) }
  }

  none
}

fn lands_on(side: Side, hands: Point) -> Bool {
  deck = rig.deck(side)
  (hands.x - deck.x).abs() <= rig.platform_half_width
    and 0.0 <= hands.y + rig.acrobat_height - deck.y <= deck_thickness
}

fn grab(cord: Cord, hands: Point, tick: Int) -> Hold? {
  (pivot, length) = (rig.pivot(cord), rig.length(cord))

  // Most cords never swing this far, and this rules them out cheaply.
  if (hands.x - pivot.x).abs() > length * wave.widest_angle + reach { return none }

  above = length - hands.distance_to(pivot)
  if not rig.rope_bottom <= above <= rig.rope_top { return none }
  if hands.distance_to(rig.on_cord(cord, above, tick)) > reach { return none }
  :rope(cord, rig.nearest_grip(above))
}

// A leap that's steered the same way from start to finish.
pub data Leap { from: Hold, tick: Int, steer: Steer }

// `path[i]` is the acrobat i ticks after she lets go.
pub data Flight { path: List<Flier>, ending: Ending }

pub fn Flight.ticks(self) -> Int { @path.size - 1 }

pub fn Leap.fly(self) -> Flight {
  claim is_flight_of(self, result)

  launch(@from, @tick).fly_on(@tick, @steer)
}

pub spec fn Leap.is_safe(self) -> Bool {
  opaque
  @fly().ending != :net
}

// The rest of her flight from `tick`, if she keeps steering one way.
pub fn Flier.fly_on(self, tick: Int, steer: Steer) -> Flight {
  var flier = self
  var path: List<Flier> = [flier]
  loop {
    flier = flier.moved(steer)
    ending = flier.ending(tick + path.size)
    path.push(flier)
    if ending is some(found) { return Flight { path, ending: found } }
  }
}

// The flight starts with the leap's launch, follows the rules at every tick, and stops at the first
// thing that she meets.
pub spec fn is_flight_of(leap: Leap, flight: Flight) -> Bool {
  path = flight.path
  path.size >= 2
    and leap.tick + path.size - 1 <= Int.max_value()
    and identical(path[0], launch(leap.from, leap.tick))
    and every i in 1..path.size { identical(path[i], path[i - 1].moved(leap.steer)) }
    and every i in 1..path.size - 1 { path[i].ending(leap.tick + i) is none }
    and path[path.size - 1].ending(leap.tick + path.size - 1) == flight.ending
}

// A position that's infinite or not a number would stay so, and nothing could be caught from it.
pub proof fn is_finite_before_a_catch(leap: Leap, flight: Flight, at: Int) {
  require is_flight_of(leap, flight) and flight.ending != :net and 1 <= at < flight.path.size
  decreases flight.path.size - at
  claim flight.path[at].position.is_finite()

  if at < flight.path.size - 1 {
    is_finite_before_a_catch(leap, flight, at + 1)
    was_finite(flight.path[at - 1], leap.steer)
  }
}

proof fn was_finite(flier: Flier, steer: Steer) {
  claim if flier.moved(steer).moved(steer).position.is_finite() {
    flier.moved(steer).position.is_finite()
  }
}
