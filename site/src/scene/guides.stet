// The marks in the air that help a player to aim.
import ../drawing { line_through, translate }
import ../rules/acrobat { Acrobat }
import ../rules/flight { Flight, Leap, Steer }
import ../rules/openings
import ../rules/spans { Span }
import ../show

pub view Guides() {
  if show.performer.next_ribbon(show.course) is some(ribbon) and ribbon.leap.from is :rope(_, _) {
    <path
      class="takeoff"
      d="M0 -9L7 0L0 9L-7 0Z"
      transform={translate(ribbon.leap.from.position(show.performer.tick))}
    />
  }
  if show.mode == :reviewing {
    <Trails/>
    if openings.open_leap(show.performer, show.course) is some(leap) { <Arc flown={leap.fly()}/> }
  } else if flight_ahead(show.performer, show.steer) is some(flown) {
    // The title stands between the weights and the net.
    if show.is_crossing or flown.ending != :net { <Arc flown={flown}/> }
  }
}

fn flight_ahead(acrobat: Acrobat, steer: Steer) -> Flight? {
  match acrobat.posture {
    :holding if acrobat.has_finished(show.course) => none
    :holding => Leap { from: acrobat.hold, tick: acrobat.tick, steer }.fly()
    :flying(flier) => flier.fly_on(acrobat.tick, steer)
    :bouncing => none
  }
}

view Arc(flown: Flight) {
  live is_open = openings.makes_progress(flown, show.performer, show.course)

  <g
    class="arc"
    class.open={@is_open}
    class.nearer={not @is_open and openings.lands_nearer(flown, show.performer, show.course)}
    class.doomed={flown.ending == :net}
  >
    <path d={line_through(flown.path.map(flier => flier.position))}/>
    <circle r="9" transform={translate(flown.path[flown.ticks()].position)}/>
  </g>
}

view Trails() {
  for jump in show.attempt.jumps key jump.span.from {
    <path class="trail" class.doomed={jump.ending == :net} d={trail(jump.span)}/>
  }
}

fn trail(span: Span) -> Text {
  steps = 30
  ticks = List.filled_by(steps + 1, i => span.from + (span.ticks() - 1) * i / steps)
  line_through(ticks.map(tick => show.attempt.replay(tick).position()))
}
