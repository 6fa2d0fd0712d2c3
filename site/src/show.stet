// What's going on in the tent, and the clock that drives it.
import ./rules/acrobat { Acrobat }
import ./rules/acts { Act }
import ./rules/autopilot
import ./rules/wave { ticks_per_second }

pub var course = Act.staircase.course()
pub var performer = Acrobat(@course.start)

task run_clock {
  var last_frame = await Window.next_frame(), owed_ticks = 0.0
  loop {
    now = await Window.next_frame()

    // A hidden tab gets no frames, so a long gap counts as a short one.
    owed_ticks += min(now - last_frame, 100.0) * F64(ticks_per_second) / 1000.0
    last_frame = now
    while owed_ticks >= 0.5 {
      @performer.step(@course, autopilot.controls_for(@performer, @course))
      owed_ticks -= 1.0
    }
  }
}
