// The openings and steps that are coming for the acrobat's present hold. Finding them takes nearly
// two thousand flights, which is too many for one frame, so a forecast is extended a little at a
// time.
import ./acrobat { Acrobat, Climb }
import ./course { Course }
import ./flight { Leap, Steer }
import ./openings { Chances }
import ./rig { Hold }
import ./spans { Span }
import ./wave { ticks_per_second }

pub const horizon_ticks = 5 * ticks_per_second

// Each tick of play looks this many ticks further ahead, which fills a forecast in `looking_ticks`.
pub const effort_per_tick = 12
const looking_ticks = ticks_per_second / 2

pub type Forecast {
  pub readonly hold: Hold,
  collected: Int,
  has_turned: Bool,
  // This is the first tick that hasn't been tried.
  frontier: Int,
  chances: Chances = Chances(),
}
  // No bar of either color leads into the net.
  claim @chances.are_safe_from(@hold)

pub fn Forecast.new(acrobat: Acrobat) -> Forecast {
  Forecast {
    hold: acrobat.hold,
    collected: acrobat.ribbons,
    has_turned: acrobat.has_turned,
    frontier: acrobat.tick,
  }
}

// Tries up to `effort` more ticks, starting over if she has moved or has something new to go for.
pub fn Forecast.extend(edit self, acrobat: Acrobat, course: Course, effort: Int) {
  claim @hold == acrobat.hold

  is_holding = acrobat.posture is :holding
  has_new_aim = @collected != acrobat.ribbons or @has_turned != acrobat.has_turned
  if not is_holding or @hold != acrobat.hold or has_new_aim { self = Forecast(acrobat) }
  if not is_holding { return }

  // If she has come back to the hold that she left, the frontier is a tick from before she had it.
  @frontier = max(@frontier, acrobat.tick)
  until = min(@frontier + effort, acrobat.tick + horizon_ticks)
  while @frontier < until {
    @chances.try_tick(acrobat, course, @frontier)
    @frontier += 1
  }

  @chances.forget_before(acrobat.tick)
}

// This forecast with the rest of the next five seconds tried.
pub fn Forecast.whole(self, acrobat: Acrobat, course: Course) -> Forecast {
  claim result.hold == acrobat.hold
  claim if acrobat.posture is :holding { result.frontier >= acrobat.tick + horizon_ticks }

  var extended = self
  extended.extend(acrobat, course, horizon_ticks)
  extended
}

pub fn Forecast.openings_for(self, steer: Steer) -> List<Span> {
  @chances.spans_for(steer).filter(openings.is_fair)
}

pub fn Forecast.steps_for(self, steer: Steer) -> List<Span> {
  @chances.step_spans_for(steer).filter(openings.is_fair)
}

pub fn Forecast.has_bars(self) -> Bool {
  Steer.all.any(steer => not @openings_for(steer).is_empty() or not @steps_for(steer).is_empty())
}

pub fn Forecast.has_only_steps(self) -> Bool {
  @has_bars() and Steer.all.all(steer => @openings_for(steer).is_empty())
}

pub type Advice =
  | let_go(Steer)
  | get_ready(Steer)
  | step_now(Steer)
  | get_ready_to_step(Steer)
  | climb(Climb)
  | climb_to_the_bottom
  | be_patient
  | undecided
  | steer_to_safety
  | take_heart

pub fn Forecast.advice(
  self,
  acrobat: Acrobat,
  course: Course,
  steering: Steer? = :straight,
) -> Advice {
  claim if result is :let_go(steer) | :step_now(steer) {
    Leap { from: @hold, tick: acrobat.tick, steer }.is_safe()
  }

  if acrobat.posture is :flying(_) { return :steer_to_safety }
  if acrobat.posture is :bouncing { return :take_heart }
  if best_bar(steering, steer => @openings_for(steer)) is some((steer, span)) {
    return if span.has(acrobat.tick) { :let_go(steer) } else { :get_ready(steer) }
  }

  if best_bar(steering, steer => @steps_for(steer)) is some((steer, span)) {
    return if span.has(acrobat.tick) { :step_now(steer) } else { :get_ready_to_step(steer) }
  }

  mark = acrobat.mark(course)
  climb = acrobat.climb_toward(mark)
  if climb != :still { return :climb(climb) }
  is_looking = @frontier < acrobat.tick + horizon_ticks
  if acrobat.hold == mark {
    return if is_looking { :undecided } else { :be_patient }
  }

  // Each grip of a climb starts the forecast over, so this can't wait for it on the way down. At
  // the bottom, or on a platform, a whole forecast always has a bar.
  has_just_landed = acrobat.tick - acrobat.changed_at < looking_ticks
  is_at_the_bottom = acrobat.hold.climbed(-1) == acrobat.hold
  if is_looking and (has_just_landed or is_at_the_bottom) {
    :undecided
  } else {
    :climb_to_the_bottom
  }
}

// This keeps to the way that she's steering if it can, so that the advice doesn't flit about. With
// no way to keep to, it's the soonest bar.
fn best_bar(steering: Steer?, bars_for: fn(Steer) -> List<Span>) -> (Steer, Span)? {
  firsts = Steer.all.filter_map(steer => bars_for(steer).first().map(span => (steer, span)))
  firsts.min_by(((steer, span)) => (steer != steering, span.from))
}
