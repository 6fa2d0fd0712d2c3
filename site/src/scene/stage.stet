// The picture of the tent.
import ../drawing { line_through }
import ../rules/point { Point }
import ../rules/rig
import ../show
import ../words
import ./confetti { Confetti }
import ./figure { Figure }
import ./guides { Guides }
import ./pendulums { Pendulums }
import ./ribbons { Ribbons }
import ./tent { Tent }

// Where the whole row doesn't fit, the camera looks this far ahead of her.
const camera_lead = 120.0

pub view Stage(children: view()) {
  <div id="stage" class="stage">
    <div class="floor" class.makes-room={show.mode != :reviewing}>
      <div class="frame"><Camera/></div>
      <div class="wings">children()</div>
    </div>
  </div>
}

view Camera() {
  live focus = figure.drawn_position(show.performer)
  live camera_x = @focus.x + camera_lead * figure.facing(show.performer, show.course)
  live camera_y = @focus.y + rig.acrobat_height / 2.0

  <div
    class="camera"
    style.--focus={(@camera_x / rig.width).round_to(3)}
    style.--her-x={(@focus.x / rig.width).round_to(3)}
    style.--focus-y={(@camera_y / rig.height).round_to(3)}
  >
    <svg viewBox="0 0 {rig.width} {rig.height}" aria-hidden="true"><Tent/></svg>
    <svg
      class="moving"
      viewBox="0 0 {rig.width} {rig.height}"
      role="img"
      aria-label="Fifteen pendulums, with the acrobat {words.whereabouts(show.performer)}"
    >
      <Spotlights on_point={@focus}/>
      <Pendulums tick={show.performer.tick}/>
      <Ribbons acrobat={show.performer} course={show.course}/>
      <Guides/>
      if show.performer.has_finished(show.course) { <Confetti from={@focus}/> }
      <Figure acrobat={show.performer} course={show.course}/>
    </svg>
  </div>
}

view Spotlights(on_point: Point) {
  live middle = on_point + Point { y: rig.acrobat_height / 2.0 }

  <radialGradient id="glow">
    <stop offset="0" stop-color="#fff3dc" stop-opacity="0.26"/>
    <stop offset="1" stop-color="#fff3dc" stop-opacity="0"/>
  </radialGradient>
  for lamp_x in [260, 1260] {
    <path class="light-beam" d={beam_outline(Point { x: F64(lamp_x), y: -500.0 }, @middle)}/>
  }
  <circle fill="url(#glow)" cx={@middle.x} cy={@middle.y} r="90"/>
}

fn beam_outline(lamp: Point, target: Point) -> Text {
  along = (target - lamp) / lamp.distance_to(target)
  across = Point { x: along.y, y: -along.x } * 60.0
  "{line_through([lamp, target + across])}A60 60 0 0 1 {drawing.coordinates(target - across)}Z"
}
