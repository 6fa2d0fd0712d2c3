// The coach shows a player the way to her next ribbon, or to the platform that she owes. It does as
// the advice says, with no more than a player's controls.
import ./acrobat { Acrobat, Controls }
import ./course { Course }
import ./flight { Leap }
import ./forecast { Advice, Forecast }
import ./wave { ticks_per_second }

// It waits this long when it's handed her and after each landing, by when it has seen every bar.
const waiting_ticks = ticks_per_second / 2

// It keeps Let go down this long, so that the press can be seen.
const press_ticks = ticks_per_second / 4

// `handed` is the acrobat as she was when the coach got her.
pub type Coach { handed: Acrobat, pub readonly pressing: Controls = Controls {} }

pub fn Coach.new(handed: Acrobat) -> Coach { Coach { handed } }

// Chooses what to press for one tick.
pub fn Coach.decide(edit self, acrobat: Acrobat, course: Course, forecast: Forecast) {
  // It only lets go for a leap that lands safely, and it keeps to that leap's steering in the air.
  claim if acrobat.posture is :holding and @pressing.lets_go and forecast.hold == acrobat.hold {
    Leap { from: acrobat.hold, tick: acrobat.tick, steer: @pressing.steer }.is_safe()
  }

  claim if acrobat.posture is :flying(_) { @pressing.steer == old @pressing.steer }

  @pressing = if acrobat.posture is :flying(_) {
    Controls { steer: @pressing.steer, lets_go: acrobat.tick - acrobat.changed_at < press_ticks }
  } else if acrobat.tick - max(@handed.tick, acrobat.changed_at) < waiting_ticks {
    Controls {}
  } else {
    follow(forecast.advice(acrobat, course, steering: none))
  }
}

fn follow(advice: Advice) -> Controls {
  match advice {
    :let_go(_, steer) => Controls { steer, lets_go: true }
    :get_ready(_, steer) => Controls { steer }
    :climb(climb) => Controls { climb }
    :climb_to_the_bottom => Controls { climb: :down }
    :be_patient | :undecided | :steer_to_safety | :take_heart => Controls {}
  }
}

// She has a hold with another ribbon, or stands on the platform that she owed.
pub fn Coach.is_done(self, acrobat: Acrobat, course: Course) -> Bool {
  acrobat.posture is :holding
    and (acrobat.ribbons > @handed.ribbons
      or acrobat.has_turned != @handed.has_turned
      or acrobat.has_finished(course))
}
