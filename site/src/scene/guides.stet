// The marks in the air that help a player to aim.
import ../drawing { line_through, translate }
import ../rules/acrobat { Acrobat }
import ../rules/flight { Flight, Leap, Steer }
import ../rules/openings
import ../show

pub view Guides() {
  if show.performer.next_ribbon(show.course) is some(ribbon) and ribbon.leap.from is :rope(_, _) {
    <path
      class="takeoff"
      d="M0 -9L7 0L0 9L-7 0Z"
      transform={translate(ribbon.leap.from.position(show.performer.tick))}
    />
  }
  if show.mode != :reviewing and flight_ahead(show.performer, show.steer) is some(flown) {
    <Arc flown={flown}/>
  }
}

fn flight_ahead(acrobat: Acrobat, steer: Steer) -> Flight? {
  match acrobat.posture {
    :holding if acrobat.has_finished(show.course) => none
    :holding => Leap { from: acrobat.hold, tick: acrobat.tick, steer }.fly()
    :flying(flier) => flier.fly_on(acrobat.tick, steer)
    :bouncing => none
  }
}

view Arc(flown: Flight) {
  <g
    class="arc"
    class.open={openings.makes_progress(flown, show.course, show.performer.ribbons)}
    class.doomed={flown.ending == :net}
  >
    <path d={line_through(flown.path.map(flier => flier.position))}/>
    <circle r="9" transform={translate(flown.path[flown.ticks()].position)}/>
  </g>
}
