// The leaps that would work from a hold, as spans of ticks in a lane for each way of steering. A
// forecast has one of these for each color, and a crossing has one for its green bars.
import ./flight { Leap, Steer }
import ./openings
import ./rig { Hold }
import ./spans { Span, covers }

pub type Lanes { by_steer: List<List<Span>> }
  claim @by_steer.size == 3

pub fn Lanes.new() -> Lanes { Lanes { by_steer: [[], [], []] } }

// These include the spans that are too brief to be bars.
pub fn Lanes.spans_for(self, steer: Steer) -> [Span] { @by_steer[Int(steer)] }

pub fn Lanes.bars_for(self, steer: Steer) -> List<Span> {
  @spans_for(steer).filter(openings.is_fair)
}

pub spec fn Lanes.has(self, steer: Steer, tick: Int) -> Bool { covers(@spans_for(steer), tick) }

pub spec fn Lanes.are_safe_from(self, from: Hold) -> Bool {
  every steer: Steer {
    every tick: Int {
      not @has(steer, tick) or Leap { from, tick, steer }.is_safe()
    }
  }
}

// Leaps have to be added in the order of their ticks.
pub fn Lanes.add(edit self, leap: Leap) {
  claim if (old self).are_safe_from(leap.from) and leap.is_safe() { @are_safe_from(leap.from) }

  spans.add_tick(edit @by_steer[Int(leap.steer)], leap.tick)
}

pub fn Lanes.forget_before(edit self, tick: Int) {
  claim every steer: Steer {
    every other: Int { not @has(steer, other) or (old self).has(steer, other) }
  }

  @by_steer = @by_steer.map(lane => spans.still_to_end(lane, tick))
}

// The ticks from this one on can then be tried again.
pub fn Lanes.forget_from(edit self, tick: Int) {
  @by_steer = @by_steer.map(lane => spans.cut_off(lane, tick))
}
