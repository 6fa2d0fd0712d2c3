// Tells taps and drags on the chart, which choose a moment, from swipes that scroll.
import ./scroller

// A browser has begun to scroll before a finger has gone this many pixels.
const least_drag = 20.0

// A finger is `undecided` from where it came down, until it lifts, goes sideways or scrolls. A
// `tap` lasts until its moment has been drawn.
pub type Gesture = idle | undecided(start: PointerEvent) | drag | tap

pub fn Gesture.is_choosing(self) -> Bool { self is :drag | :tap }

fn is_sideways(start: PointerEvent, now: PointerEvent) -> Bool {
  (across, down) = (now.client_x - start.client_x, now.client_y - start.client_y)
  across.abs() > max(least_drag, down.abs())
}

// A picture that says where it's tapped, pressed or dragged.
pub view Pointable(edit gesture: Gesture, on.choose: PointerEvent, children: view(), ...svg) {
  fn press(event: PointerEvent) {
    if not (event.touch or event.pen) {
      @gesture = if event.button == 0 { :drag } else { :idle }
      on.choose(event)
    } else if @gesture is not :drag {
      @gesture = :undecided(event)
    }
  }

  fn move_to(event: PointerEvent) {
    if @gesture is :undecided(start) and start.id == event.id {
      if is_sideways(start, event) and scroller.is_all_in_view() { @gesture = :drag }
    }

    if @gesture is :drag { on.choose(event) }
  }

  // A swipe that scrolls is canceled, and never gets here.
  fn lift(event: PointerEvent) {
    if @gesture is :undecided(start) and start.id == event.id {
      @gesture = :tap
      on.choose(event)
      await next_draw()
    }

    @gesture = :idle
  }

  <svg
    on.pointerdown={press(event)}
    on.pointermove={move_to(event)}
    on.pointerup={await lift(event)}
    on.pointercancel={@gesture = :idle}
    ...
  >
    children()
  </svg>
}
