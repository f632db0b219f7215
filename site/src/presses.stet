// Which presses of a mouse or a finger count. One only works what was under it when it began. The
// second half of a double click isn't a move, if the first half started or resumed the dance. None
// counts in the first second of a dance's replay.
import browser
import ./draw/space { at }
import ./game

// A browser doesn't count a finger's taps as it comes down. So a press is also a second click if
// it's within this many milliseconds of the first, and this many pixels.
const double_click_time = 500.0
const finger_slip = 40.0
const mouse_slip = 4.0

// The end of the latest click, if the dance wasn't running then.
var opening_click: PointerEvent? = none

// What the latest press began on, or none if it's to do nothing.
var pressed: Element? = none

// A player may still be keeping the beat when a dance gives way to its replay. So for this long,
// the replay takes no presses. Nobody was dancing before a showpiece's.
const settling_time = 1s

live is_after_dance = game.phase == :replay and game.on_stage is not :showpiece(_, _)
var has_settled = false
pub live is_settling = @is_after_dance and not @has_settled

// This goes by the frames' clock, as the show does.
task settle {
  restart on @is_after_dance

  @has_settled = false
  if not @is_after_dance { return }
  settles_at = Clock.monotonic() + settling_time
  while Clock.monotonic() < settles_at { _ = await Window.next_frame() }
  @has_settled = true
}

// As a finger lifts, the browser sends a `mousedown` and a click to whatever is there by then.
// These listeners come before any element's, so they hold for every control.
task keep_presses_in_place {
  window.on_pointerdown(event => note_start(event), capture: true)
  window.on_mousedown(event => drop_if_astray(event), capture: true)
  window.on_click(event => drop_if_astray(event), capture: true)
}

fn note_start(event: MouseEvent) {
  @pressed = if @is_settling { none } else { control_under(event) }
}

fn control_under(event: MouseEvent) -> Element? {
  target = try event.target_element
  target.closest("button, label") else target
}

// A click with no count comes from a key.
fn drop_if_astray(event: MouseEvent) {
  if event.detail == 0 or control_under(event) == @pressed { return }
  event.prevent_default()
  event.stop_immediate_propagation()
}

// The whole page reports each release, which comes just before a button's own click.
pub fn release(event: PointerEvent) {
  @opening_click = if game.phase == :dancing and not game.is_paused { none } else { event }
}

// The same, for a button that starts the dance over while it's running.
pub fn release_opener(event: PointerEvent) {
  @opening_click = event
  event.stop_propagation()
}

// Timing matters, so a press acts as it goes down. For a finger or a pen that's at `pointerdown`.
pub fn is_touch(event: PointerEvent) -> Bool {
  if not event.touch and not event.pen { return false }

  // Otherwise the browser would follow it with a `mousedown`.
  event.prevent_default()
  is_move(event, finger_slip)
}

// A mouse acts at `mousedown`, which counts clicks by the player's own double-click speed.
pub fn is_click(event: PointerEvent) -> Bool { is_move(event, mouse_slip) }

fn is_move(event: PointerEvent, slip: F64) -> Bool {
  if event.button != 0 { return false }
  first = @opening_click else return true
  is_soon = event.time_stamp - first.time_stamp <= double_click_time
  is_near = at(event.client_x - first.client_x, event.client_y - first.client_y).length() <= slip
  event.click_count < 2 and not (is_soon and is_near)
}
