// What's going on in the tent, and the clock that drives it.
import ./input { Control, Source }
import ./rules/acrobat { Acrobat }
import ./rules/acts { Act }
import ./rules/autopilot
import ./rules/crossing { Crossing }
import ./rules/forecast { Forecast }
import ./rules/music
import ./rules/wave { ticks_per_second }
import ./saved
import ./sound

// At the end of a rehearsal, she salutes for this long before it starts again.
const salute_ticks = 4 * ticks_per_second

pub type Mode = rehearsing | paused | playing | reviewing

pub var mode = Mode.rehearsing
pub var is_slow = false
pub var gives_second_chances = false
pub var act = Act.staircase
pub var course = Frozen.of(@act.course())

// The program's acrobat, who performs while the player chooses an act.
var understudy = Acrobat(@course.start)

pub var attempt = first_attempt()

// The bars that have been found for her hold, which are all that the coach goes by. Playing extends
// them a little at each tick, and a player's pause fills in the rest.
pub var forecast = Forecast(@attempt.acrobat)

// This can take longer than a frame, so it's only read in a pause, and worked out once there.
pub live filled_forecast = @forecast.filled(@attempt.acrobat, @course)

// Whether the present pause began with a second chance.
pub var is_second_chance = false

// The moment that's being reviewed.
var replay_tick = 0
pub var is_replaying = false

// The acrobat who's on stage now.
pub live performer = match @mode {
  :rehearsing => @understudy
  :paused | :playing => @attempt.acrobat
  :reviewing => @attempt.replay(@replay_tick)
}

pub live steer = match @mode {
  :rehearsing => autopilot.controls_for(@understudy, @course).steer
  else => @coach?.pressing.steer else input.steer
}

pub live is_crossing = @mode is :paused | :playing

// The coach, if it has her in a crossing that's still going on.
pub live coach = if @is_crossing { @attempt.coach } else { none }

// This has a name so that the claim in app.stet can allow it. That lets any function here call it,
// so it refuses to replace a player's crossing.
fn first_attempt() -> Crossing {
  if @mode != :rehearsing { panic("only the page's first crossing may be made this way") }
  Crossing(@course)
}

pub fn choose(chosen: Act) {
  @act = chosen
  @course = Frozen.of(chosen.course_after(@course, Random.below(60)))
  rehearse()
}

pub fn rehearse() {
  @understudy = Acrobat(@course.start)
  @mode = :rehearsing
}

// A crossing starts out paused, so that its clock waits for the player's first move.
pub fn start() {
  // A button that was held as the last crossing ended has gone, and never heard its release.
  if not @is_crossing { input.release_all() }
  input.forget_let_go()

  @attempt = Crossing(@course)
  @forecast = @attempt.new_forecast()
  @is_second_chance = false
  @mode = :paused
}

pub fn pause() {
  claim identical(@attempt, old @attempt)
  claim @mode == if old @mode == :playing { :paused } else { old @mode }

  if @mode == :playing { @mode = :paused }
  fill_forecast_if_player_is_paused()
}

// A player keeps a pause's bars as she goes on. The coach mustn't, since it would stop a climb for
// them. One that's handed her later waits until it would have found them all anyway.
fn fill_forecast_if_player_is_paused() {
  if @mode == :paused and @attempt.coach is none { @forecast = @filled_forecast }
}

// The player has turned to the help or another window, so a release may never be reported.
pub fn step_away() {
  claim identical(@attempt, old @attempt)
  claim @mode == if old @mode == :playing { :paused } else { old @mode }

  pause()
  input.release_all()
  input.forget_let_go()
}

pub fn resume() {
  claim identical(@attempt, old @attempt)
  claim @mode == if old @mode == :paused { :playing } else { old @mode }

  if @mode != :paused { return }

  @is_second_chance = false
  @mode = :playing
}

pub fn toggle_slow_motion() {
  claim identical(@attempt, old @attempt) and @mode == old @mode

  @is_slow = not @is_slow
}

pub fn toggle_second_chances() {
  claim identical(@attempt, old @attempt) and @mode == old @mode

  @gives_second_chances = not @gives_second_chances
}

// This follows each tick, so it's the switch as she meets the net that counts.
fn offer_second_chance() {
  claim @attempt.keeps_ribbons_of(old @attempt)
    and @attempt.acrobat.falls == old @attempt.acrobat.falls
  claim if @gives_second_chances
      and old @mode == :playing
      and old @attempt.acrobat.has_just_met_the_net() {
    @attempt.acrobat.posture is :holding and @mode == :paused
  } else {
    identical(@attempt, old @attempt) and @mode == old @mode
  }

  if not (@gives_second_chances and @mode == :playing and @attempt.acrobat.has_just_met_the_net()) {
    return
  }

  @attempt.go_back()
  @forecast = @attempt.new_forecast()
  @is_second_chance = true
  @mode = :paused
}

// Handing her to the coach ends a pause.
pub fn toggle_coach() {
  claim @attempt.is_just_as(old @attempt)
  claim @mode == old @mode or (old @mode == :paused and @mode == :playing)

  if @attempt.can_hand_over() {
    @attempt.hand_over()
    resume()
  } else {
    @attempt.take_back()
    fill_forecast_if_player_is_paused()
  }
}

// Any control ends a pause, and takes her back from the coach.
pub fn press(source: Source, control: Control) {
  claim @attempt.is_just_as(old @attempt) and @attempt.coach is none
  claim @mode == if old @mode == :paused { :playing } else { old @mode }

  @attempt.take_back()
  input.press(source, control)

  // The press that ends a pause doesn't make her leap, since that would come as a surprise.
  if control == :let_go and @mode == :playing { input.let_go() }
  resume()
}

// A proof can't follow the vars through saving a result, so `review` makes every change to them.
pub fn end_crossing() {
  review()
  saved.keep_result(@act, @attempt)
}

// The review opens at the crossing's last moment, with every ribbon that she had.
fn review() {
  claim @attempt.keeps_ribbons_of(old @attempt)
  claim @mode == :reviewing and @replay_tick == @attempt.acrobat.tick

  @attempt.settle()
  @mode = :reviewing
  look_at(@attempt.acrobat.tick)
}

pub fn look_at(tick: Int) {
  claim identical(@attempt, old @attempt) and @mode == old @mode

  @replay_tick = tick.clamp(@course.start, @attempt.acrobat.tick)
  @is_replaying = false
}

pub fn toggle_replay() {
  claim identical(@attempt, old @attempt) and @mode == old @mode

  if @replay_tick == @attempt.acrobat.tick { @replay_tick = @course.start }
  @is_replaying = not @is_replaying
}

fn advance() {
  claim @attempt.keeps_ribbons_of(old @attempt) and @mode == old @mode
  claim if @mode != :playing { identical(@attempt, old @attempt) }

  match @mode {
    :rehearsing => {
      @understudy.step(@course, autopilot.controls_for(@understudy, @course))
      if @understudy.tick > @course.start + @course.rehearsal_ticks() + salute_ticks { rehearse() }
    }
    :playing => @attempt.play(input.take_controls(), edit @forecast)
    :reviewing if @is_replaying => {
      @replay_tick += 1
      if @replay_tick >= @attempt.acrobat.tick { look_at(@replay_tick) }
    }
    :paused | :reviewing => {}
  }
}

fn advance_with_sound() {
  before = copy @performer
  advance()
  for note in music.notes_between(before, @performer) { sound.play(note) }
}

// One tick, and then whatever it calls for: a second chance, the review, or a pause once the coach
// has handed her back.
fn run_tick() {
  had_coach = @coach is not none
  advance_with_sound()
  offer_second_chance()
  if @is_crossing and @attempt.is_finished() {
    end_crossing()
  } else if had_coach and @coach is none {
    pause()
  }
}

// Turns the browser's frames into ticks.
task run_clock {
  run while if @mode == :reviewing { @is_replaying } else { @mode != :paused }

  var last_frame = await Window.next_frame(), owed_ticks = 0.0
  loop {
    now = await Window.next_frame()

    // A hidden tab gets no frames, so a long gap counts as a short one.
    seconds = min(now - last_frame, 100.0) / 1000.0
    last_frame = now
    owed_ticks += seconds * F64(ticks_per_second) * if @is_slow { 0.5 } else { 1.0 }
    while owed_ticks >= 0.5 {
      run_tick()
      owed_ticks -= 1.0
    }
  }
}

task pause_when_away {
  loop {
    await Window.wait_for(["blur", "visibilitychange"])
    step_away()
  }
}
