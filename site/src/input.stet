// What the player is pressing, on the keyboard or on the buttons under the stage.
import ./rules/acrobat { Climb, Controls }
import ./rules/flight { Steer }

pub type Control = left | right | up | down | let_go

// Letters go by their place on the keyboard, so that W, A, S and D work in any layout.
pub table control_for(code: Str) -> Control? {
  "ArrowLeft" or "KeyA"  => :left
  "ArrowRight" or "KeyD" => :right
  "ArrowUp" or "KeyW"    => :up
  "ArrowDown" or "KeyS"  => :down
  "Space"                => :let_go
  else                   => none
}

// A control can be held by several of these at once, and each lets go for itself.
pub type Source = key(code: Text) | pointer(id: Int)

data Press { source: Source, control: Control }

// These are in the order that they were made, since the later of two opposites wins.
var presses: List<Press> = []

pub live held = @presses.map(it => it.control)

// This keeps a tap that's over before the next tick, and stops a held key from leaping twice.
var wants_to_let_go = false

pub live steer: Steer = match @held.last_where(control => control is :left | :right) {
  some(:left) => :left
  some(:right) => :right
  else => :straight
}

live climb: Climb = match @held.last_where(control => control is :up | :down) {
  some(:up) => :up
  some(:down) => :down
  else => :still
}

pub fn Control.is_among(self, controls: Controls) -> Bool {
  match self {
    :left => controls.steer == :left
    :right => controls.steer == :right
    :up => controls.climb == :up
    :down => controls.climb == :down
    :let_go => controls.lets_go
  }
}

pub fn press(source: Source, control: Control) { @presses.push(Press { source, control }) }

pub fn release(source: Source) { @presses.retain(it => it.source != source) }

// This is for when a release may go unheard.
pub fn release_all() { @presses = [] }

pub fn let_go() { @wants_to_let_go = true }

pub fn forget_let_go() { @wants_to_let_go = false }

// The controls for one tick. This uses up a press of Let go.
pub fn take_controls() -> Controls {
  controls = Controls { steer: @steer, climb: @climb, lets_go: @wants_to_let_go }
  forget_let_go()
  controls
}
