// Flies every leap that there is: from each hold, at each tick of the cycle, steering each way.
import parallel
import ../site/src/rules/flight { Leap, Steer }
import ../site/src/rules/point { Point }
import ../site/src/rules/ribbon { Ribbon }
import ../site/src/rules/rig { Hold, top_grip }
import ../site/src/rules/wave { cord_count, cycle_ticks }

// The holds are numbered from the left platform, up each rope in turn, to the right platform.
const grip_count = top_grip + 1
pub const hold_count = cord_count * grip_count + 2

pub fn hold_at(number: Int) -> Hold {
  if number == 0 { return :platform(:left) }
  if number == hold_count - 1 { return :platform(:right) }
  :rope((number - 1) / grip_count + 1, (number - 1) % grip_count)
}

pub fn number_of(hold: Hold) -> Int {
  match hold {
    :platform(:left) => 0
    :platform(:right) => hold_count - 1
    :rope(cord, grip) => 1 + (cord - 1) * grip_count + grip
  }
}

// A hold's leaps are numbered too, with three to each tick.
pub const leap_count = 3 * cycle_ticks

pub fn leap_number(tick: Int, steer: Steer) -> Int { tick % cycle_ticks * 3 + Int(steer) }

pub data Landing { hold: u16, ticks: u16 }

// A leap into the net has no landing. `takers` lists the safe leaps that take each ribbon.
pub data Leaps { landings: List<Landing?>, takers: List<List<u16>> }

// The answer has an item for each hold.
pub fn fly_all(ribbons: [Ribbon]) -> List<Leaps> {
  nearby = ribbons_by_square(ribbons)
  parallel.filled_by(hold_count, number => fly_from(hold_at(number), ribbons, nearby))
}

fn fly_from(from: Hold, ribbons: [Ribbon], nearby: [List<Int>]) -> Leaps {
  var landings: List<Landing?> = List.filled(leap_count, none)
  var takers = List.filled(ribbons.size, List<u16>())
  for tick in 0..cycle_ticks {
    for steer in Steer.all {
      flown = Leap { from, tick, steer }.fly()
      :caught(hold) = flown.ending else continue
      leap = u16(leap_number(tick, steer))
      landings[leap] = Landing { hold: u16(number_of(hold)), ticks: u16(flown.ticks()) }
      for flier in flown.path[1..] {
        for i in nearby[square_of(flier.position)] {
          if takers[i].last() != leap and ribbons[i].is_touched_by(flier) { takers[i].push(leap) }
        }
      }
    }
  }

  Leaps { landings, takers }
}

// The picture is cut into squares, so that each point of a flight need only try a few ribbons.
const squares_across = 128

fn square_of(at: Point) -> Int {
  (at.x / 12.0).to_int_clamped(0, squares_across - 1) * squares_across
    + (at.y / 12.0).to_int_clamped(0, squares_across - 1)
}

fn ribbons_by_square(ribbons: [Ribbon]) -> List<List<Int>> {
  var nearby = List.filled(squares_across * squares_across, List<Int>())
  reach = ribbon.reach.to_int_clamped() + 1
  for i, hung in ribbons {
    for x in -reach..=reach {
      for y in -reach..=reach {
        edit listed = nearby[square_of(hung.spot + Point { x: F64(x), y: F64(y) })]
        if not listed.has(i) { listed.push(i) }
      }
    }
  }

  nearby
}
