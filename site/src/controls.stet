// What the player is holding down.
import ./rules/car { Controls }

pub type Control = left | right | throttle | brake | handbrake

// Each key or finger is kept apart, so that letting go of one doesn't let go of another.
var held = Map<Text, Control>()

pub live current = Controls {
  steer: (if is_held(:left) { 1.0 } else { 0.0 }) - (if is_held(:right) { 1.0 } else { 0.0 }),
  throttle: is_held(:throttle),
  brake: is_held(:brake),
  handbrake: is_held(:handbrake),
}

pub fn is_held(control: Control) -> Bool { @held.any((_, other) => other == control) }

pub fn is_holding(holder: Str) -> Bool { @held.has(holder) }

pub fn hold(holder: Str, control: Control) { @held[holder] = control }
pub fn release(holder: Str) { _ = @held.swap_remove(holder) }
pub fn release_all() { @held = Map() }

// These go by where a key is, so W, A, S and D are in the same place on any keyboard.
pub table for_key(code: Str) -> Control? {
  "ArrowLeft" or "KeyA"  => :left
  "ArrowRight" or "KeyD" => :right
  "ArrowUp" or "KeyW"    => :throttle
  "ArrowDown" or "KeyS"  => :brake
  "Space"                => :handbrake
  else                   => none
}
