// What the player is holding down.
import browser
import ./rules/car { Controls }

pub type Control = left | right | throttle | brake | handbrake

// Each key or finger is kept apart, so that letting go of one doesn't let go of another.
var held = Map<Text, Control>()

pub live current = Controls {
  steer: (if is_held(:left) { 1.0 } else { 0.0 }) - (if is_held(:right) { 1.0 } else { 0.0 }),
  throttle: is_held(:throttle),
  brake: is_held(:brake),
  handbrake: is_held(:handbrake),
}

pub fn is_held(control: Control) -> Bool { @held.any((_, other) => other == control) }

pub fn is_holding(holder: Str) -> Bool { @held.has(holder) }

pub live is_any_key_down = @held.any((holder, _) => is_key(holder))

fn is_key(holder: Str) -> Bool { for_key(holder) is not none }

pub fn hold(holder: Str, control: Control) { @held[holder] = control }
fn release(holder: Str) { _ = @held.swap_remove(holder) }
pub fn release_keys() { @held.retain((holder, _) => not is_key(holder)) }
pub fn release_pads() { @held.retain((holder, _) => is_key(holder)) }

// The window hears these first, on every screen, and even in a dialog.
task follow_keys_and_fingers {
  window.on_keydown(event => {
    if event.ctrl_key or event.meta_key or event.alt_key { return }
    if for_key(event.code) is some(control) { hold(event.code, control) }
  }, capture: true)

  window.on_pointerup(event => release("pointer {event.pointer_id}"), capture: true)
  window.on_pointercancel(event => release("pointer {event.pointer_id}"), capture: true)

  // A key that's let go under a Mac's Command key, or in the browser's menu, is never reported.
  window.on_keyup(
    event => if event.key == "Meta" { release_keys() } else { release(event.code) },
    capture: true,
  )
  window.on_contextmenu(event => if not event.default_prevented { release_keys() })
}

// These go by where a key is, so W, A, S and D are in the same place on any keyboard.
pub table for_key(code: Str) -> Control? {
  "ArrowLeft" or "KeyA"  => :left
  "ArrowRight" or "KeyD" => :right
  "ArrowUp" or "KeyW"    => :throttle
  "ArrowDown" or "KeyS"  => :brake
  "Space"                => :handbrake
  else                   => none
}
