// The stars that a crossing earns, and the player's best for each act.
import json { Json }
import ./acts { Act }
import ./crossing { Crossing }
import ./wave { shown_seconds }

pub type Star = crossed | no_falls | beat_rehearsal

pub fn Star.is_earned_by(self, crossing: Crossing) -> Bool {
  claim if crossing.is_coached { not result }

  if crossing.is_coached or not crossing.is_finished() { return false }
  match self {
    :crossed => true
    :no_falls => crossing.acrobat.falls == 0
    :beat_rehearsal => beats(crossing.span().ticks(), crossing.course.rehearsal_ticks())
  }
}

// Two times that are shown alike are a tie.
fn beats(ticks: Int, rival_ticks: Int) -> Bool {
  ticks < rival_ticks and shown_seconds(ticks) != shown_seconds(rival_ticks)
}

// The shortest time and the most stars may be from different crossings.
pub data Best { ticks: Int, stars: Int }
pub Best is Json

pub data Bests { by_act: Map<Text, Best> = Map() }
pub Bests is Json

pub fn Bests.of(self, act: Act) -> Best? { @by_act.get(act.name) }

// An encore's course changes, so its times can't be compared, and aren't kept.
pub fn result_of(act: Act, crossing: Crossing) -> Best? {
  claim (result is none) == (crossing.is_coached or act == :encore or not crossing.is_finished())

  if act == :encore or crossing.is_coached or not crossing.is_finished() { return none }
  Best {
    ticks: crossing.span().ticks(),
    stars: Star.all.count(star => star.is_earned_by(crossing)),
  }
}

pub fn Bests.add(edit self, act: Act, latest: Best) {
  claim @of(act) is some(best) and best.ticks <= latest.ticks and best.stars >= latest.stars

  // No record ever gets worse.
  claim every name, was in old @by_act {
    @by_act.get(name) is some(best) and best.ticks <= was.ticks and best.stars >= was.stars
  }

  // Nor does it get better than the player has done.
  claim if @of(act) is some(best) {
    (best.ticks == latest.ticks or best.ticks == (old self).of(act)?.ticks)
      and (best.stars == latest.stars or best.stars == (old self).of(act)?.stars)
  }

  before = @of(act) else latest
  @by_act[act.name] = Best {
    ticks: min(before.ticks, latest.ticks),
    stars: max(before.stars, latest.stars),
  }
}
