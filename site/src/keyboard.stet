// What each key does, on every screen.
import browser
import widgets/shortcuts
import ./controls { Control }
import ./game { Screen }
import ./rules/feature { all_features }
import ./sound/sound

// The driving keys, which count for as long as they're down.

// These go by where a key is, so W, A, S and D are in the same place on any keyboard.
table control_for(code: Str) -> Control? {
  "ArrowLeft" or "KeyA"  => :left
  "ArrowRight" or "KeyD" => :right
  "ArrowUp" or "KeyW"    => :throttle
  "ArrowDown" or "KeyS"  => :brake
  "Space"                => :handbrake
  else                   => none
}

// The window hears these first, on every screen, and even in a dialog.
task follow_driving_keys {
  window.on_keydown(event => {
    if event.ctrl_key or event.meta_key or event.alt_key { return }
    if control_for(event.code) is some(control) { controls.hold_key(event.code, control) }
  }, capture: true)

  // A key that's let go under a Mac's Command key, or in the browser's menu, is never reported.
  window.on_keyup(event => {
    if event.key == "Meta" { controls.release_keys() } else { controls.release_key(event.code) }
  }, capture: true)

  window.on_contextmenu(event => if not event.default_prevented { controls.release_keys() })
}

// A key that's let go in another window is never reported, and nobody is watching the road.
task pause_when_away {
  loop {
    await Window.wait_for(["blur", "pagehide"])
    game.pause()
    controls.release_keys()
    controls.release_pads()
  }
}

// The browser keeps the keys to itself while a guess's list is open, so any may have been let go.
// No event says that a list has opened, so this has to keep looking.
task forget_keys_in_an_open_list {
  run while controls.is_any_key_down and game.screen is :paused | :service

  while not is_a_list_open() { await sleep(20ms) }
  controls.release_keys()
}

// An older browser has no way to say.
fn is_a_list_open() -> Bool {
  list = document.query_selector("select:open") catch _ { return false }
  list is not none
}

// The shortcuts, which count once for each press.

type Shortcut = pause | sound

const escape_key = shortcuts.Command { id: Shortcut.pause, label: "Pause", keys: "escape" }
const pause_key = shortcuts.Command { id: Shortcut.pause, label: "Pause", keys: "p" }
const sound_key = shortcuts.Command { id: Shortcut.sound, label: "Sound", keys: "m" }

table commands_on(screen: Screen) -> List<shortcuts.Command<Shortcut>> {
  :driving                 => [escape_key, pause_key, sound_key]
  :paused                  => [pause_key, sound_key]  // The dialog sees to Escape.
  :title                   => [sound_key]
  :service or :phrase_book => []
}

var listener = shortcuts.Listener()

fn is_for_the_browser(event: KeyEvent) -> Bool { event.ctrl or event.meta or event.alt }

// A key's event doesn't leave a dialog, so the pause and its notebook each have their own way here.
pub fn press(event: KeyEvent) {
  if is_for_the_browser(event) { return }

  // The keys belong to the car only while it's being driven.
  if game.screen == :driving and control_for(event.code) is not none {
    event.prevent_default()
  } else if not event.repeat
      and @listener.press(event, commands_on(game.screen)) is some(shortcut) {
    match shortcut {
      :pause => if game.screen == :paused { game.resume() } else { game.pause() }
      :sound => sound.toggle()
    }
  }
}

pub fn press_in_pause(event: KeyEvent) {
  // Escape or Space may still be down from the drive, and their repeats would end the pause.
  if event.repeat and event.key is "Escape" | " " { event.prevent_default() }
  press(event)
}

// A guess takes letters, so shortcuts don't work in it. But it still has the focus once it's been
// chosen, so P has to go to the road from there, unless it's part of a warning such as "Jump".
pub helper in_pause_notebook() {
  // The letters that have just been typed, which a browser forgets after a second.
  var typed = ""
  var typed_at = Clock.monotonic()

  pub fn press(event: KeyEvent) {
    // These only make capitals, and don't interrupt a word.
    if event.key is "Shift" | "CapsLock" { return }

    key = event.key.lower_ascii()
    note_typing(key)
    if key != "p" or (event.in_text_field and begins_a_warning(@typed)) {
      press_in_pause(event)
    } else if not (event.repeat or is_for_the_browser(event)) {
      event.prevent_default()
      game.resume()
    }
  }

  fn note_typing(key: Str) {
    now = Clock.monotonic()
    if now - @typed_at > 1s { @typed = "" }
    @typed = if key.size == 1 { @typed + key } else { "" }
    @typed_at = now
  }
}

fn begins_a_warning(letters: Str) -> Bool {
  all_features.any(feature => feature.warning().lower_ascii().starts_with(letters))
}
