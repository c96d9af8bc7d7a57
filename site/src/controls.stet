// What the player is holding down.
import browser
import ./rules/car { Controls }

pub type Control = left | right | throttle | brake | handbrake

// Each key or finger is kept apart, so that letting go of one doesn't let go of another.
var keys = Map<Text, Control>()
var fingers = Map<Int, Control>()

pub live current = Controls {
  steer: (if is_held(:left) { 1.0 } else { 0.0 }) - (if is_held(:right) { 1.0 } else { 0.0 }),
  throttle: is_held(:throttle),
  brake: is_held(:brake),
  handbrake: is_held(:handbrake),
}

pub fn is_held(control: Control) -> Bool {
  @keys.any((_, other) => other == control) or @fingers.any((_, other) => other == control)
}

pub live is_any_key_down = not @keys.is_empty()

pub fn hold_key(code: Str, control: Control) { @keys[code] = control }
pub fn release_key(code: Str) { _ = @keys.swap_remove(code) }
pub fn release_keys() { @keys.clear() }

pub fn is_on_a_pad(finger: Int) -> Bool { @fingers.has(finger) }
pub fn hold_pad(finger: Int, control: Control) { @fingers[finger] = control }
fn release_pad(finger: Int) { _ = @fingers.swap_remove(finger) }
pub fn release_pads() { @fingers.clear() }

// The window hears a finger lift wherever it has got to, and even under a dialog.
task follow_fingers {
  window.on_pointerup(event => release_pad(event.pointer_id), capture: true)
  window.on_pointercancel(event => release_pad(event.pointer_id), capture: true)
}
