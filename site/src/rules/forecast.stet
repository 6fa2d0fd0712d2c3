// The openings that are coming for the acrobat's present hold. Finding them takes nearly two
// thousand flights, which is too many for one frame, so a forecast is extended a little at a time.
import ./acrobat { Acrobat, Climb }
import ./course { Course }
import ./flight { Steer }
import ./openings { Chances, Span }
import ./rig { Hold, Station }
import ./wave { ticks_per_second }

pub const horizon_ticks = 5 * ticks_per_second

pub type Forecast {
  hold: Hold,
  collected: Int,
  has_turned: Bool,
  // This is the first tick that hasn't been tried.
  frontier: Int,
  chances: Chances = Chances(),
}

pub fn Forecast.new(acrobat: Acrobat) -> Forecast {
  Forecast {
    hold: acrobat.hold,
    collected: acrobat.ribbons,
    has_turned: acrobat.has_turned,
    frontier: acrobat.tick,
  }
}

// Tries up to `effort` more ticks, starting over if she has moved or has something new to go for.
pub fn Forecast.extend(edit self, acrobat: Acrobat, course: Course, effort: Int) {
  is_holding = acrobat.posture is :holding
  has_new_aim = @collected != acrobat.ribbons or @has_turned != acrobat.has_turned
  if not is_holding or @hold != acrobat.hold or has_new_aim { self = Forecast(acrobat) }
  if not is_holding { return }

  // If she has come back to the hold that she left, the frontier is a tick from before she had it.
  @frontier = max(@frontier, acrobat.tick)
  until = min(@frontier + effort, acrobat.tick + horizon_ticks)
  while @frontier < until {
    @chances.try_tick(acrobat, course, @frontier)
    @frontier += 1
  }

  @chances.forget_before(acrobat.tick)
}

pub fn Forecast.openings_for(self, steer: Steer) -> List<Span> {
  @chances.spans_for(steer).filter(span => span.is_fair())
}

pub type Advice =
  | let_go(Steer)
  | get_ready(Steer)
  | climb(Climb)
  | go_to(Station)
  | be_patient
  | undecided
  | steer_to_safety
  | take_heart

pub fn Forecast.advice(
  self,
  acrobat: Acrobat,
  course: Course,
  steering: Steer = :straight,
) -> Advice {
  if acrobat.posture is :flying(_) { return :steer_to_safety }
  if acrobat.posture is :bouncing { return :take_heart }
  if @best_opening(steering) is some((steer, span)) {
    return if span.has(acrobat.tick) { :let_go(steer) } else { :get_ready(steer) }
  }

  target = match acrobat.aim(course) {
    :take_ribbon(ribbon) => ribbon.leap.from
    :land_on(side) => Hold.platform(side)
  }

  climb = acrobat.climb_toward(target)
  if climb != :still { return :climb(climb) }
  if @frontier < acrobat.tick + horizon_ticks { return :undecided }
  if acrobat.hold == target { :be_patient } else { :go_to(target.station()) }
}

// This keeps to the way that she's steering if it can, so that the advice doesn't flit about.
fn Forecast.best_opening(self, steering: Steer) -> (Steer, Span)? {
  firsts = Steer.all.filter_map(steer => @openings_for(steer).first().map(span => (steer, span)))
  firsts.min_by(((steer, span)) => (steer != steering, span.from))
}
