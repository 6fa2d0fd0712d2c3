// The acrobat on a course, from one tick to the next.
import ./course { Course }
import ./flight { Flier, Steer }
import ./point { Point }
import ./ribbon { Ribbon }
import ./rig { Hold, Side }
import ./wave { ticks_per_second }

// The net takes this long to throw her back.
pub const bounce_ticks = ticks_per_second * 3 / 2

pub table Climb | grips: Int {
  down          | -1
  still         | 0
  up            | 1
}

pub data Controls { steer: Steer = :straight, climb: Climb = :still, lets_go: Bool = false }

pub type Posture = holding | flying(Flier) | bouncing

pub type Acrobat {
  pub readonly tick: Int,
  pub readonly posture: Posture = :holding,
  // While she's in the air, this is the hold that she left.
  pub readonly hold: Hold = :platform(:left),
  // The tick at which her posture last changed, and where she was then.
  pub readonly changed_at: Int,
  pub readonly changed_from: Point,
  // She has the course's first so many ribbons, so there's no way to hold them out of order.
  pub readonly ribbons: Size = 0,
  // Whether she has stood on the right platform with all the ribbons of a round trip's way out.
  pub readonly has_turned: Bool = false,
  pub readonly falls: Size = 0,
}
  claim @changed_at <= @tick
  // Nothing takes a ribbon back, whether it's a fall or anything else.
  claim every method { @ribbons >= old @ribbons }
  // Nor does anything take back the landing at the turn.
  claim every method { @has_turned or not old @has_turned }

// She has already been standing on the left platform for a moment.
pub fn Acrobat.new(tick: Int) -> Acrobat {
  Acrobat {
    tick,
    changed_at: tick - ticks_per_second,
    changed_from: Hold.platform(:left).position(tick),
  }
}

pub fn Acrobat.next_ribbon(self, course: Course) -> read Ribbon? { course.ribbons.get(@ribbons) }

// She passes through a ribbon that's locked, even if it's her next.
pub fn Acrobat.finds_locked(self, ribbon: Ribbon) -> Bool {
  ribbon.follows_the_turn() and not @has_turned
}

pub fn Acrobat.owes_the_turn(self, course: Course) -> Bool {
  @next_ribbon(course) is some(next) and @finds_locked(next)
}

pub type Aim = take_ribbon(read Ribbon) | land_on(Side)

// What she has to do next.
pub fn Acrobat.aim(self, course: Course) -> Aim {
  next = @next_ribbon(course) else return :land_on(course.goal)
  if @finds_locked(next) { :land_on(:right) } else { :take_ribbon(next) }
}

// Her mark is this hold's cord or platform.
pub fn Acrobat.mark(self, course: Course) -> Hold {
  match @aim(course) {
    :take_ribbon(ribbon) => ribbon.leap.from
    :land_on(side) => :platform(side)
  }
}

pub fn Acrobat.has_just_met_the_net(self) -> Bool { @posture is :bouncing and @changed_at == @tick }

pub fn Acrobat.has_finished(self, course: Course) -> Bool {
  @posture is :holding and @hold == :platform(course.goal) and @ribbons == course.ribbons.size
}

// One tick. Only this and `go_back_to` let another file change an acrobat.
pub fn Acrobat.step(edit self, course: Course, controls: Controls) {
  // She gains a ribbon just when she flies into the next one, unless she owes the turn.
  claim @ribbons
    == old @ribbons + if (old self).is_about_to_collect(course, controls) { 1 } else { 0 }

  // The turn counts just when she stands on the right platform with every ribbon before it.
  claim @has_turned == (old @has_turned or @stands_at_the_turn(course))

  // A fall is counted just when she meets the net.
  claim @falls
    == old @falls + if @posture is :bouncing and old @posture is not :bouncing { 1 } else { 0 }
  claim if @falls != old @falls { @changed_at == @tick }

  airborne = @airborne(controls)
  @tick += 1
  if airborne is some(flier) {
    @fly_to(flier.moved(controls.steer), course)
  } else if @posture is :holding {
    @hold = @hold.climbed(controls.climb.grips)
  } else if @tick - @changed_at >= bounce_ticks {
    @change_posture(:holding, @hold.position(@tick))
  }

  @count_the_turn(course)
}

// She's as she was at an earlier moment, but keeps her ribbons, her turn and her falls.
pub fn Acrobat.go_back_to(edit self, earlier: Acrobat, course: Course) {
  claim @is_placed_as(earlier) and @ribbons == old @ribbons and @falls == old @falls
  claim @has_turned == (old @has_turned or @stands_at_the_turn(course))

  self = Acrobat { ..earlier, ribbons: @ribbons, has_turned: @has_turned, falls: @falls }

  // She may now be on the right platform with a ribbon that she didn't have there before.
  @count_the_turn(course)
}

fn Acrobat.count_the_turn(edit self, course: Course) {
  if @posture is :holding and @hold == :platform(:right) and @owes_the_turn(course) {
    @has_turned = true
  }
}

// This is `step` in a form that a claim can call.
pub fn Acrobat.stepped(self, course: Course, controls: Controls) -> Acrobat {
  var next = self
  next.step(course, controls)
  next
}

spec fn Acrobat.stands_at_the_turn(self, course: Course) -> Bool {
  @posture is :holding
    and @hold == :platform(:right)
    and course.ribbons.get(@ribbons)?.leap.from == :platform(:right)
}

// The two are at the same moment and in the same place, and differ at most in what they've counted.
pub spec fn Acrobat.is_placed_as(self, other: Acrobat) -> Bool {
  identical(self, Acrobat { ..other, ribbons: @ribbons, has_turned: @has_turned, falls: @falls })
}

spec fn Acrobat.is_about_to_collect(self, course: Course, controls: Controls) -> Bool {
  @ribbons < course.ribbons.size
    and not @owes_the_turn(course)
    and @airborne(controls) is some(flier)
    and course.ribbons[@ribbons].is_touched_by(flier.moved(controls.steer))
}

// How she's moving, if she's flying or is letting go now.
fn Acrobat.airborne(self, controls: Controls) -> Flier? {
  match @posture {
    :flying(flier) => flier
    :holding if controls.lets_go => flight.launch(@hold, @tick)
    else => none
  }
}

fn Acrobat.fly_to(edit self, flier: Flier, course: Course) {
  if @posture is :holding { @change_posture(:flying(flier), flier.position) }
  if @aim(course) is :take_ribbon(next) and next.is_touched_by(flier) { @ribbons += 1 }

  match flier.ending(@tick) {
    none => @posture = :flying(flier)
    some(:caught(hold)) => {
      @hold = hold
      @change_posture(:holding, flier.position)
    }
    some(:net) => {
      @falls += 1
      @change_posture(:bouncing, flier.position)
    }
  }
}

fn Acrobat.change_posture(edit self, posture: Posture, position: Point) {
  (@posture, @changed_at, @changed_from) = (posture, @tick, position)
}

pub fn Acrobat.seconds_in_posture(self) -> F64 { wave.seconds(@tick - @changed_at) }

pub fn Acrobat.position(self) -> Point {
  match @posture {
    :holding => @hold.position(@tick)
    :flying(flier) => flier.position
    :bouncing => {
      share = F64(@tick - @changed_at) / F64(bounce_ticks)
      home = @hold.position(@changed_at + bounce_ticks)

      // The throw is an arc that peaks a little above her hold.
      lift = (@changed_from.y - home.y + 300.0) * share * (1.0 - share)
      @changed_from.toward(home, share) - Point { y: lift }
    }
  }
}

// Which way she has to climb to get to another hold on her own rope.
pub fn Acrobat.climb_toward(self, target: Hold) -> Climb {
  (:rope(cord, grip), :rope(target_cord, target_grip)) = (@hold, target) else return :still
  if cord != target_cord or grip == target_grip { return :still }
  if grip < target_grip { :up } else { :down }
}
