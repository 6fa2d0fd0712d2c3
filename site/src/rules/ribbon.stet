// A ribbon can only be made here, by flying the leap that it hangs on.
import ./flight { Flier, Flight, Leap, is_flight_of }
import ./point { Point }
import ./rig { Hold }

// How near her hands have to come to take a ribbon.
pub const reach = 24.0

pub type Ribbon {
  pub readonly leap: Leap,
  pub readonly flight: Flight,
  pub readonly landing: Hold,
  pub readonly spot: Point,
}
  claim is_flight_of(@leap, @flight)
  claim any flier in @flight.path { identical(flier.position, @spot) }
  // That flight comes near enough to take it.
  claim any i in 1..@flight.path.size { @flight.path[i].position.distance_to(@spot) <= reach }
  // No ribbon lures her into the net.
  claim @flight.ending == :caught(@landing)

// Flies the leap, and hangs a ribbon halfway through the flight, unless that ends in the net.
pub fn hang_on(leap: Leap) -> Ribbon? {
  claim (result is none) == (leap.fly().ending == :net)
  claim if result is some(ribbon) { ribbon.leap == leap }

  flown = leap.fly()
  :caught(landing) = flown.ending else return none
  spot = flown.path[flown.path.size / 2].position
  prove spot.distance_to(spot) <= reach by {
    flight.is_finite_before_a_catch(leap, flown, flown.path.size / 2)
  }

  Ribbon { leap, flight: flown, landing, spot }
}

pub fn Ribbon.is_touched_by(self, flier: Flier) -> Bool {
  flier.position.distance_to(@spot) <= reach
}

pub fn Ribbon.is_taken_by(self, flown: Flight) -> Bool {
  flown.path[1..].any(flier => @is_touched_by(flier))
}

// Only a round trip leaves the right platform, and this is the first ribbon of its way home.
pub fn Ribbon.follows_the_turn(self) -> Bool { @leap.from == :platform(:right) }

pub fn Ribbon.landing_tick(self) -> Int { @leap.tick + @flight.ticks() }

// How many stations its leap goes to the right.
pub fn Ribbon.stride(self) -> Int { @landing.station() - @leap.from.station() }
