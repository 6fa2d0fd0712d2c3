// A browser sends no click for a tap while another finger is down, so this sends it, for any
// button. It also stops the click that a browser sends after a short slide off a button's edge.
import browser

// For each finger that came down on a button, whether it has stayed there.
var has_stayed = Map<Int, Bool>()

// Whether two fingers have been down at once since the screen was last clear.
var is_shared = false

fn touches_of(event: BasicEvent) -> TouchEvent {
  browser.event_of(event.handle)?.as<TouchEvent>() else panic("that isn't a touch")
}

fn button_of(touch: Touch) -> HTMLElement? {
  (try (try touch.target.as<Element>()).closest("button")).as<HTMLElement>()
}

fn is_on_its_button(touch: Touch) -> Bool {
  box = (button_of(touch) else return false).get_bounding_client_rect()
  box.left <= touch.client_x <= box.right and box.top <= touch.client_y <= box.bottom
}

pub fn begin(event: BasicEvent) {
  @is_shared = touches_of(event).touches.size > 1
  if not @is_shared { @has_stayed.clear() }
  for touch in touches_of(event).changed_touches {
    if is_on_its_button(touch) { @has_stayed[touch.identifier] = true }
  }
}

pub fn follow(event: BasicEvent) {
  for touch in touches_of(event).changed_touches {
    if @has_stayed.has(touch.identifier) and not is_on_its_button(touch) {
      @has_stayed[touch.identifier] = false
    }
  }
}

pub fn end(event: BasicEvent) {
  follow(event)
  for touch in touches_of(event).changed_touches {
    is_tap = @has_stayed.swap_remove(touch.identifier) else continue
    if is_tap and not @is_shared { continue }

    // A tap mustn't act twice, even in a browser that would have sent its click.
    event.prevent_default()
    if is_tap and button_of(touch) is some(button) { click(button) }
  }
}

action click(button: HTMLElement) {
  overlap if running

  await button.click()
}

// The browser has taken the fingers, to scroll or to zoom.
pub fn cancel() { @has_stayed.clear() }
