import site
import widgets/shortcuts
import ./controls
import ./game
import ./sound/sound
import ./sound/voice { BrowserVoice, Voice }
import ./views/cockpit { Cockpit }
import ./views/pause { Pause }
import ./views/phrase_book { PhraseBook }
import ./views/service { Service }
import ./views/title { Title }
import ./views/windscreen { Windscreen }

with Voice = BrowserVoice {}

// The voice says nothing but the navigator's calls.
claim never uses Voice.say except [voice.speak_new_calls]

// Nothing cuts it short while the driver is listening.
claim never uses Voice.hush except [voice.hush_unless]

const config = site.Config { base: "./" }

type Shortcut = pause | sound

const commands = [
  shortcuts.Command { id: Shortcut.pause, label: "Pause", keys: "escape" },
  shortcuts.Command { id: Shortcut.pause, label: "Pause", keys: "p" },
  shortcuts.Command { id: Shortcut.sound, label: "Sound", keys: "m" },
]

var listener = shortcuts.Listener()

view Page() {
  <main class="light" on.keydown={press(event)} on.keyup={controls.release(event.code)}>
    <Windscreen/>
    match game.screen {
      :title => <Title/>
      :driving | :paused => <Cockpit/>
      :service => <Service/>
      :phrase_book => <PhraseBook/>
    }
    if game.screen == :paused { <Pause/> }
  </main>
}

// The keys belong to the car only while it's being driven.
fn press(event: KeyEvent) {
  if game.screen != :driving or event.ctrl or event.meta or event.alt { return }
  if controls.for_key(event.code) is some(control) {
    event.prevent_default()
    controls.hold(event.code, control)
  } else if not event.repeat and @listener.press(event, commands) is some(shortcut) {
    match shortcut {
      :pause => game.pause()
      :sound => sound.toggle()
    }
  }
}
