// The program lays out a course by rehearsing it. At each hold it flies the leaps that the next few
// seconds offer, picks one that leaves room for a person's timing, and goes on from its landing.
import ./flight { Leap, Steer }
import ./ribbon { Ribbon }
import ./rig { Hold, Side, top_grip }
import ./wave { cycle_ticks, ticks_per_second }

// The rehearsal rests this long before each leap, which is enough to climb a whole rope.
const rest_ticks = 2 * ticks_per_second

// It then chooses among the leaps of this many ticks, which cover a swing of the slowest cord.
const patience_ticks = 4 * ticks_per_second

// It only tries one tick in this many.
const search_step = 6

// A leap has to work as well if it's this many ticks early or late.
const leeway = 12

// A ribbon hangs at least this far from where each of its two cords would rest.
const ribbon_margin = 24.0

// A plan wishes for strides of so many cords, in turn and over again. The pattern may not offer
// them, and then the rehearsal takes the nearest that it can get.
pub data Plan { start: Int, strides: List<Int>, is_round_trip: Bool = false } where strides.size > 0

// She starts on the left platform at the tick `start`, and finishes on the platform `goal`.
pub data Course { start: Int, ribbons: List<Ribbon>, goal: Side }

// The leaps lead from the left platform to the goal, with no gap between them.
pub spec fn Course.leads_to_goal(self) -> Bool {
  @joins_up() and @hold_after(@ribbons.size) == :platform(@goal)
}

// Each leap leaves the rope or platform where the last one landed, two seconds later or more.
pub spec fn Course.joins_up(self) -> Bool {
  every i, next in @ribbons {
    next.leap.from.station() == @hold_after(i).station()
      and next.leap.tick >= @tick_after(i) + 2 * ticks_per_second
  }
}

// Where and when the rehearsal has arrived, once it has made so many leaps.
pub spec fn Course.hold_after(self, leaps: Int) -> Hold {
  latest = @ribbons.get(leaps - 1) else return :platform(:left)
  latest.landing
}

pub spec fn Course.tick_after(self, leaps: Int) -> Int {
  latest = @ribbons.get(leaps - 1) else return @start
  latest.leap.tick + latest.flight.path.size - 1
}

// This is none if the rehearsal waits a whole cycle on one cord and finds no way on.
pub fn rehearse(plan: Plan) -> Course? {
  claim if result is some(found) { found.leads_to_goal() and found.start == plan.start }

  // Even a round trip, which ends where it began, goes all the way across.
  claim if result is some(found) {
    (found.goal == :left) == plan.is_round_trip
      and any hung in found.ribbons { hung.landing == :platform(:right) }
  }

  var course = Course { start: plan.start, ribbons: [], goal: :right }
  if not course.extend_to_goal(plan.strides) { return none }
  if plan.is_round_trip {
    course.goal = :left
    if not course.extend_to_goal(plan.strides) { return none }
  }

  course
}

pub fn Course.rehearsal_ticks(self) -> Int { @last_tick() - @start }

fn Course.last_tick(self) -> Int { @ribbons.last()?.landing_tick() else @start }

fn Course.last_hold(self) -> Hold { @ribbons.last()?.landing else :platform(:left) }

fn Course.extend_to_goal(edit self, strides: [Int]) -> Bool {
  proved require @joins_up()
  claim if result { @leads_to_goal() }
  claim @start == old @start and @goal == old @goal
  claim every i, hung in old @ribbons { @ribbons.get(i)?.landing == hung.landing }

  onward = if @goal == :right { Steer.right } else { Steer.left }
  while @last_hold() != :platform(@goal) {
    invariant @joins_up()

    wish = strides[@ribbons.size % strides.size]
    next = choose_leap(@last_hold(), @last_tick() + rest_ticks, onward, wish) else return false
    @ribbons.push(next)
  }

  true
}

fn choose_leap(hold: Hold, earliest: Int, onward: Steer, wish: Int) -> Ribbon? {
  claim if result is some(chosen) {
    chosen.leap.from.station() == hold.station() and chosen.leap.tick >= earliest
  }

  var best: Ribbon? = none, best_miss = Int.max_value()
  for tick in earliest..earliest + cycle_ticks by search_step {
    for leap in leaps_from(hold, tick, onward) {
      found = ribbon.hang_on(leap) else continue
      stride = if onward == :right { found.stride() } else { -found.stride() }
      miss = (stride - wish).abs()
      if stride > 0 and miss < best_miss and is_midway(found) and is_forgiving(found) {
        (best, best_miss) = (found, miss)
      }
    }

    if best_miss == 0 or (best is not none and tick >= earliest + patience_ticks) { break }
  }

  best
}

// The rehearsal only leaves from the ends of a rope, which are easy for a player to find.
fn leaps_from(hold: Hold, tick: Int, onward: Steer) -> List<Leap> {
  claim every leap in result { leap.from.station() == hold.station() and leap.tick == tick }

  [hold.climbed(top_grip), hold.climbed(-top_grip)].flat_map(from => {
    [onward, Steer.straight].map(steer => Leap { from, tick, steer })
  })
}

// Keeping each ribbon between its two stations spreads them out in order along the row.
fn is_midway(found: Ribbon) -> Bool {
  (from, to) = (resting_x(found.leap.from), resting_x(found.landing))
  min(from, to) + ribbon_margin <= found.spot.x <= max(from, to) - ribbon_margin
}

fn resting_x(hold: Hold) -> F64 {
  match hold {
    :platform(side) => rig.deck(side).x
    :rope(cord, _) => rig.pivot(cord).x
  }
}

fn is_forgiving(found: Ribbon) -> Bool {
  for error in -leeway..=leeway {
    flown = Leap { ..found.leap, tick: found.leap.tick + error }.fly()
    :caught(hold) = flown.ending else return false
    if hold.station() != found.landing.station() { return false }
    if not found.is_taken_by(flown) { return false }
  }

  true
}
