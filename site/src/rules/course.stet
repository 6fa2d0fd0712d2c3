// The program lays out a course by rehearsing it. At each hold it flies the leaps that the next few
// seconds offer, picks one that leaves room for a person's timing, and goes on from its landing.
import ./flight { Leap, Steer }
import ./ribbon { Ribbon }
import ./rig { Hold, Side, top_grip }
import ./wave { cycle_ticks, ticks_per_second }

// The rehearsal rests this long before each leap, which is enough to climb a whole rope.
const rest_ticks = 2 * ticks_per_second

// It then chooses among the leaps of this many ticks, which cover a swing of the slowest cord.
const patience_ticks = 4 * ticks_per_second

// It only tries one tick in this many.
const search_step = 6

// A leap has to work as well if it's this many ticks early or late.
const leeway = 12

// A ribbon hangs at least this far from where each of its two cords would rest.
const ribbon_margin = 24.0

// A plan wishes for strides of so many cords, in turn and over again. The pattern may not offer
// them, and then the rehearsal takes the nearest that it can get.
pub data Plan { start: Int, strides: List<Int>, is_round_trip: Bool = false } where strides.size > 0

// She starts on the left platform at the tick `start`, and finishes on the platform `goal`.
pub data Course { start: Int, ribbons: List<Ribbon>, goal: Side }

// This is none if the rehearsal waits a whole cycle on one cord and finds no way on.
pub fn rehearse(plan: Plan) -> Course? {
  var course = Course { start: plan.start, ribbons: [], goal: :right }
  if not course.extend_to_goal(plan.strides) { return none }
  if plan.is_round_trip {
    course.goal = :left
    if not course.extend_to_goal(plan.strides) { return none }
  }

  course
}

pub fn Course.rehearsal_ticks(self) -> Int { @last_tick() - @start }

fn Course.last_tick(self) -> Int { @ribbons.last()?.landing_tick() else @start }

fn Course.last_hold(self) -> Hold { @ribbons.last()?.landing else :platform(:left) }

fn Course.extend_to_goal(edit self, strides: [Int]) -> Bool {
  onward = if @goal == :right { Steer.right } else { Steer.left }
  while @last_hold() != :platform(@goal) {
    wish = strides[@ribbons.size % strides.size]
    next = choose_leap(@last_hold(), @last_tick() + rest_ticks, onward, wish) else return false
    @ribbons.push(next)
  }

  true
}

fn choose_leap(hold: Hold, earliest: Int, onward: Steer, wish: Int) -> Ribbon? {
  var best: Ribbon? = none, best_miss = Int.max_value()
  for tick in earliest..earliest + cycle_ticks by search_step {
    for leap in leaps_from(hold, tick, onward) {
      found = ribbon.hang_on(leap) else continue
      stride = if onward == :right { found.stride() } else { -found.stride() }
      miss = (stride - wish).abs()
      if stride > 0 and miss < best_miss and is_midway(found) and is_forgiving(found) {
        (best, best_miss) = (found, miss)
      }
    }

    if best_miss == 0 or (best is not none and tick >= earliest + patience_ticks) { break }
  }

  best
}

// The rehearsal only leaves from the ends of a rope, which are easy for a player to find.
fn leaps_from(hold: Hold, tick: Int, onward: Steer) -> List<Leap> {
  [hold.climbed(top_grip), hold.climbed(-top_grip)].flat_map(from => {
    [onward, Steer.straight].map(steer => Leap { from, tick, steer })
  })
}

// Keeping each ribbon between its two stations spreads them out in order along the row.
fn is_midway(found: Ribbon) -> Bool {
  (from, to) = (resting_x(found.leap.from), resting_x(found.landing))
  min(from, to) + ribbon_margin <= found.spot.x <= max(from, to) - ribbon_margin
}

fn resting_x(hold: Hold) -> F64 {
  match hold {
    :platform(side) => rig.deck(side).x
    :rope(cord, _) => rig.pivot(cord).x
  }
}

fn is_forgiving(found: Ribbon) -> Bool {
  for error in -leeway..=leeway {
    flown = Leap { ..found.leap, tick: found.leap.tick + error }.fly()
    :caught(hold) = flown.ending else return false
    if hold.station() != found.landing.station() { return false }
    if not found.is_taken_by(flown) { return false }
  }

  true
}
