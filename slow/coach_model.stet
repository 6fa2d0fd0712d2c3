// A model of README.md's coach, which works out how long it can take from every hold at every tick.
// It shares only the flights with the page. Where the coach could have a choice of bars, the model
// takes the slowest, so its times may be too long, but never too short.
import ../site/src/rules/flight { Steer }
import ../site/src/rules/rig { Hold, top_grip }
import ../site/src/rules/wave { cycle_ticks }
import ./flights { Leaps, hold_at, hold_count, leap_count, leap_number, number_of }

const half_second = 60
const tenth_of_a_second = 12
const five_seconds = 600

// This stands for a wait that never ends.
const forever = 1000000

// `ribbon` is none if she owes the platform at `mark`. `forward` is 1 or -1 for a ribbon.
pub data Task { mark: Hold, ribbon: Int?, forward: Int = 0 }

// One color's bars for one hold. By leap: whether it's in a bar, and whether it has a tenth of a
// second of the bar still to come. By tick: whether a bar shows in the next five seconds.
data Bars { is_open: List<Bool>, stays_open: List<Bool>, is_in_sight: List<Bool> }

fn bars_of(works: [Bool]) -> Bars {
  var is_open = List.filled(leap_count, false), stays_open = List.filled(leap_count, false)
  for tick in 0..cycle_ticks {
    for steer in Steer.all {
      var end = tick
      while end < tick + tenth_of_a_second and works[leap_number(end, steer)] { end += 1 }
      if end < tick + tenth_of_a_second { continue }
      stays_open[leap_number(tick, steer)] = true
      for later in tick..end { is_open[leap_number(later, steer)] = true }
    }
  }

  var is_in_sight = List.filled(cycle_ticks, false), wait = forever
  for tick in reverse 0..2 * cycle_ticks {
    wait = if Steer.all.any(steer => is_open[leap_number(tick, steer)]) { 0 } else { wait + 1 }
    is_in_sight[tick % cycle_ticks] = wait + tenth_of_a_second <= five_seconds
  }

  Bars { is_open, stays_open, is_in_sight }
}

// The ticks that are still to go, for each tick of the cycle. `rested` is for a hold that she has
// had for half a second, and `climbing` for one that she has just climbed to.
data ToGo { rested: List<i32> = [], climbing: List<i32> = [] }

pub type Model { task: Task, by_hold: List<ToGo> }

// A step leads nearer to the mark, and a climb nearer to its end, so in this order each hold only
// needs the times of those before it.
pub fn Model.new(task: Task, leaps: [Leaps]) -> Model {
  var model = Model { task, by_hold: List.filled(hold_count, ToGo {}) }
  holds = List.filled_by(hold_count, hold => hold).filter(hold => task.is_open_at(hold))
  for hold in holds.sorted_by(it => (task.places_from(it), (it - task.climbs_to(it)).abs())) {
    model.by_hold[hold] = model.work_out(hold, leaps[hold])
  }

  model
}

// How long it can be from handing her over, or from a landing, until she's handed back.
pub fn Model.ticks_from(self, hold: Int, tick: Int) -> Int {
  half_second + Int(@by_hold[hold].rested[(tick + half_second) % cycle_ticks])
}

// She can't stand on a platform and still owe it.
pub fn Task.is_open_at(self, hold: Int) -> Bool { @ribbon is not none or @places_from(hold) > 0 }

fn station_of(hold: Int) -> Int { hold_at(hold).station() }

fn Task.places_from(self, hold: Int) -> Int { (station_of(hold) - @mark.station()).abs() }

fn Task.climbs_to(self, hold: Int) -> Int {
  number_of(if @places_from(hold) == 0 { @mark } else { hold_at(hold).climbed(-top_grip) })
}

// The leaps' bars, and for each leap that has one, the ticks from letting go to being handed back.
fn Model.survey(self, hold: Int, leaps: Leaps) -> (Bars, Bars, List<Int>) {
  var takes_ribbon = List.filled(leap_count, false), to_go = List.filled(leap_count, forever)
  var is_green = List.filled(leap_count, false), is_blue = List.filled(leap_count, false)
  if @task.ribbon is some(ribbon) {
    for leap in leaps.takers[ribbon] { takes_ribbon[leap] = true }
  }

  has_overshot = @task.forward * (station_of(hold) - @task.mark.station()) > 0
  for leap, ending in leaps.landings {
    landing = ending else continue
    is_done = takes_ribbon[leap] or not @task.is_open_at(landing.hold)
    is_backward = @task.forward * (station_of(landing.hold) - station_of(hold)) < 0
    is_green[leap] = is_done and (has_overshot or not is_backward)
    is_blue[leap] = @task.places_from(landing.hold) < @task.places_from(hold)
    if is_done {
      to_go[leap] = landing.ticks
    } else if is_blue[leap] {
      to_go[leap] = Int(landing.ticks) + @ticks_from(landing.hold, leap / 3 + landing.ticks)
    }
  }

  (bars_of(is_green), bars_of(is_blue), to_go)
}

// The slowest of a tick's leaps that are allowed, if any is.
fn slowest(allowed: [Bool], to_go: [Int], tick: Int) -> Int? {
  var found: Int? = none
  for steer in Steer.all {
    leap = leap_number(tick, steer)
    if allowed[leap] { found = max(found else 0, to_go[leap]) }
  }

  found
}

fn Model.work_out(self, hold: Int, leaps: Leaps) -> ToGo {
  (green, blue, to_go) = @survey(hold, leaps)
  next_grip = hold + (@task.climbs_to(hold) - hold).sign()
  if next_grip == hold and @task.places_from(hold) > 0 and blue.is_in_sight.has(false) {
    panic("she could be told to climb down when she can't")
  }

  // A wait can run over the end of the cycle, so this goes round twice.
  var rested = List.filled(cycle_ticks, i32(forever))
  for lap_tick in reverse 0..2 * cycle_ticks {
    (tick, next) = (lap_tick % cycle_ticks, (lap_tick + 1) % cycle_ticks)
    rested[tick] = i32(
      if green.is_in_sight[tick] {
        slowest(green.is_open, to_go, tick) else (1 + Int(rested[next]))
      } else if blue.is_in_sight[tick] or next_grip == hold {
        slowest(blue.is_open, to_go, tick) else (1 + Int(rested[next]))
      } else {
        1 + Int(@by_hold[next_grip].climbing[next])
      }
    )
  }

  climbing = List.filled_by(cycle_ticks, tick => {
    // In passing, it sees only the next tenth of a second.
    if next_grip != hold {
      onward = 1 + Int(@by_hold[next_grip].climbing[(tick + 1) % cycle_ticks])
      passing = slowest(blue.stays_open, to_go, tick) else onward
      return i32(slowest(green.stays_open, to_go, tick) else passing)
    }

    // At the end of a climb, it might take any bar before it has seen them all.
    var most = half_second + Int(rested[(tick + half_second) % cycle_ticks])
    for wait in 0..half_second {
      if slowest(green.is_open, to_go, tick + wait) is some(it) { most = max(most, wait + it) }
      if slowest(blue.is_open, to_go, tick + wait) is some(it) { most = max(most, wait + it) }
    }

    i32(most)
  })

  ToGo { rested, climbing }
}
