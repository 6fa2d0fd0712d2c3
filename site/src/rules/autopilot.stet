// Performs a course's rehearsal again, with no more than a player's controls.
import ./acrobat { Acrobat, Controls }
import ./course { Course }

pub fn controls_for(acrobat: Acrobat, course: Course) -> Controls {
  ribbon = course.ribbons.first_where(ribbon => ribbon.landing_tick() > acrobat.tick)
    else return Controls {}

  Controls {
    steer: ribbon.leap.steer,
    climb: acrobat.climb_toward(ribbon.leap.from),
    lets_go: acrobat.tick == ribbon.leap.tick,
  }
}
