// The green and blue bars that are coming for the acrobat's present hold. Finding them takes nearly
// two thousand flights, which is too many for one frame, so a forecast is extended a little at a
// time.
import ./acrobat { Acrobat, Climb }
import ./course { Course }
import ./flight { Leap, Steer }
import ./lanes { Lanes }
import ./openings
import ./rig { Hold }
import ./spans { Span }
import ./wave { ticks_per_second }

pub const horizon_ticks = 5 * ticks_per_second

// Each tick of play looks this many ticks further ahead, which fills a forecast in `looking_ticks`.
const effort_per_tick = 12
const looking_ticks = ticks_per_second / 2

// A green bar is an opening, and a blue one leads nearer to her mark. The advice prefers green.
pub type Color = green | blue

pub type Forecast {
  pub readonly hold: Hold,
  collected: Int,
  has_turned: Bool,
  // This is the first tick that hasn't been tried.
  frontier: Int,
  green: Lanes = Lanes(),
  blue: Lanes = Lanes(),
}
  // No bar of either color leads into the net.
  claim @green.are_safe_from(@hold) and @blue.are_safe_from(@hold)

pub fn Forecast.new(acrobat: Acrobat) -> Forecast {
  Forecast {
    hold: acrobat.hold,
    collected: acrobat.ribbons,
    has_turned: acrobat.has_turned,
    frontier: acrobat.tick,
  }
}

// Looks as much further ahead as one tick of play has time for.
pub fn Forecast.extend(edit self, acrobat: Acrobat, course: Course) {
  claim @hold == acrobat.hold

  @extend_by(effort_per_tick, acrobat, course)
}

// This forecast with the rest of the next five seconds tried.
pub fn Forecast.filled(self, acrobat: Acrobat, course: Course) -> Forecast {
  claim result.hold == acrobat.hold
  claim if acrobat.posture is :holding { result.frontier >= acrobat.tick + horizon_ticks }

  var extended = self
  extended.extend_by(horizon_ticks, acrobat, course)
  extended
}

// Tries up to `effort` more ticks, starting over if she has moved or has something new to go for.
fn Forecast.extend_by(edit self, effort: Int, acrobat: Acrobat, course: Course) {
  claim @hold == acrobat.hold

  is_holding = acrobat.posture is :holding
  has_new_aim = @collected != acrobat.ribbons or @has_turned != acrobat.has_turned
  if not is_holding or @hold != acrobat.hold or has_new_aim { self = Forecast(acrobat) }
  if not is_holding { return }

  // If she has come back to the hold that she left, the frontier is a tick from before she had it.
  @frontier = max(@frontier, acrobat.tick)
  until = min(@frontier + effort, acrobat.tick + horizon_ticks)
  while @frontier < until { @try_next_tick(acrobat, course) }
  @green.forget_before(acrobat.tick)
  @blue.forget_before(acrobat.tick)
}

// Each leap is flown once, for both colors.
fn Forecast.try_next_tick(edit self, acrobat: Acrobat, course: Course) {
  for steer in Steer.all {
    leap = Leap { from: @hold, tick: @frontier, steer }
    flown = leap.fly()
    if openings.makes_progress(flown, acrobat, course) { @green.add(leap) }
    if openings.lands_nearer(flown, acrobat, course) { @blue.add(leap) }
  }

  @frontier += 1
}

pub fn Forecast.bars(self, color: Color, steer: Steer) -> List<Span> {
  match color {
    :green => @green.bars_for(steer)
    :blue => @blue.bars_for(steer)
  }
}

pub fn Forecast.has_bars(self, color: Color) -> Bool {
  Steer.all.any(steer => not @bars(color, steer).is_empty())
}

pub type Advice =
  | let_go(Color, Steer)
  | get_ready(Color, Steer)
  | climb(Climb)
  | climb_to_the_bottom
  | be_patient
  | undecided
  | steer_to_safety
  | take_heart

pub fn Forecast.advice(
  self,
  acrobat: Acrobat,
  course: Course,
  steering: Steer? = :straight,
) -> Advice {
  claim if result is :let_go(_, steer) { Leap { from: @hold, tick: acrobat.tick, steer }.is_safe() }

  if acrobat.posture is :flying(_) { return :steer_to_safety }
  if acrobat.posture is :bouncing { return :take_heart }
  for color in [Color.green, Color.blue] {
    (steer, bar) = @best_bar(color, steering) else continue
    return if bar.has(acrobat.tick) { :let_go(color, steer) } else { :get_ready(color, steer) }
  }

  mark = acrobat.mark(course)
  climb = acrobat.climb_toward(mark)
  if climb != :still { return :climb(climb) }
  is_looking = @frontier < acrobat.tick + horizon_ticks
  if acrobat.hold == mark {
    return if is_looking { :undecided } else { :be_patient }
  }

  // Each grip of a climb starts the forecast over, so this can't wait for it on the way down. At
  // the bottom, or on a platform, a filled forecast always has a bar.
  has_just_landed = acrobat.tick - acrobat.changed_at < looking_ticks
  is_at_the_bottom = acrobat.hold.climbed(-1) == acrobat.hold
  if is_looking and (has_just_landed or is_at_the_bottom) {
    :undecided
  } else {
    :climb_to_the_bottom
  }
}

// This keeps to the way that she's steering if it can, so that the advice doesn't flit about. With
// no way to keep to, it's the soonest bar.
fn Forecast.best_bar(self, color: Color, steering: Steer?) -> (Steer, Span)? {
  firsts = Steer.all.filter_map(steer => @bars(color, steer).first().map(span => (steer, span)))
  firsts.min_by(((steer, span)) => (steer != steering, span.from))
}
