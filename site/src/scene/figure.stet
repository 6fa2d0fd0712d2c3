// Draws the acrobat. All of it follows from her state, so a replay looks just as the crossing did.
import math { pi }
import ../drawing { curve_through, line_through, translate }
import ../rules/acrobat { Acrobat, bounce_ticks }
import ../rules/course { Course }
import ../rules/point { Point }
import ../rules/wave
import ./poses { Limb, Pose }

// After a catch, she takes this long to pull herself in to her hold.
const settling_seconds = 0.15

fn settled(acrobat: Acrobat) -> F64 { min(1.0, acrobat.seconds_in_posture() / settling_seconds) }

pub fn drawn_position(acrobat: Acrobat) -> Point {
  if acrobat.posture is not :holding { return acrobat.position() }
  acrobat.changed_from.toward(acrobat.position(), settled(acrobat))
}

// How much of her somersault she has turned, from 0 to 1.
fn somersault(acrobat: Acrobat) -> F64 {
  elapsed = acrobat.seconds_in_posture() + wave.seconds(1)
  match acrobat.posture {
    :holding => 0.0
    :flying(flier) => elapsed / (elapsed + flier.seconds_to_peak())
    :bouncing => elapsed / wave.seconds(bounce_ticks)
  }
}

fn pose_of(acrobat: Acrobat, course: Course) -> Pose {
  if acrobat.posture is not :holding {
    return poses.reaching.toward(poses.tucked, 1.6 * (pi * somersault(acrobat)).sin())
  }

  // A crossing's clock stops as she lands, so her salute can't take any time.
  if acrobat.has_finished(course) { return poses.saluting }

  resting = if acrobat.hold is :rope(_, _) { poses.hanging } else { poses.standing }
  poses.reaching.toward(resting, settled(acrobat))
}

// This is 1 while she's bound for the right, and -1 for the left.
pub fn facing(acrobat: Acrobat, course: Course) -> F64 {
  match acrobat.aim(course) {
    :take_ribbon(ribbon) => F64(ribbon.stride()).sign()
    :land_on(side) => if side == :right { 1.0 } else { -1.0 }
  }
}

fn placement(acrobat: Acrobat, course: Course) -> Text {
  lean = match (acrobat.posture, acrobat.hold) {
    (:holding, :rope(cord, _)) => -wave.angle(cord, acrobat.tick).to_degrees()
    else => 0.0
  }

  turn = 180.0 - 180.0 * (pi * somersault(acrobat)).cos()
  "{translate(drawn_position(acrobat))} rotate({lean.round_to(1)}) scale({facing(acrobat, course)} 1)"
    + " rotate({turn.round_to(1)} 0 20)"
}

pub view Figure(acrobat: Acrobat, course: Course) {
  live pose = pose_of(acrobat, course)

  <g class="acrobat" transform={placement(acrobat, course)}>
    for number in 0..acrobat.ribbons {
      <path class="streamer" d={streamer(@pose.hip, number, acrobat.tick)}/>
    }
    <g class="outline"><Body pose={@pose}/></g>
    <Body pose={@pose}/>
  </g>
}

view Body(pose: Pose) {
  <path class="legs" d="{bent(pose.hip, pose.back_leg)}{bent(pose.hip, pose.front_leg)}"/>
  <path class="arms" d="{bent(pose.shoulder, pose.back_arm)}{bent(pose.shoulder, pose.front_arm)}"/>
  <path class="leotard" d={line_through([pose.shoulder, pose.hip])}/>
  <g transform={translate(pose.head)}>
    <circle class="hair" cx="-5" cy="-5" r="3"/>
    <circle class="hair" cx="-0.8" cy="-0.8" r="5.6"/>
    <circle class="face" cx="0.8" cy="0.8" r="4.4"/>
  </g>
}

fn bent(root: Point, limb: Limb) -> Text { line_through([root, limb.joint, limb.tip]) }

// Each ribbon that she has collected flutters from her waist.
fn streamer(waist: Point, number: Int, tick: Int) -> Text {
  droop = 4.0 * (F64(number) * 0.618).floor_mod(1.0)
  curve_through(List.filled_by(7, i => {
    flutter = (F64(i + number * 2) - 9.0 * wave.seconds(tick)).sin()
    waist + Point { x: -5.5, y: droop + 0.7 * flutter } * F64(i)
  }))
}
