import site
import widgets/dialog
import widgets/shortcuts
import ./controls
import ./game { Screen }
import ./opponents
import ./rules/rally { Rally }
import ./sound/sound
import ./sound/voice { BrowserVoice, Voice }
import ./unfinished
import ./views/cockpit { Cockpit }
import ./views/pause { Pause }
import ./views/phrase_book { PhraseBook }
import ./views/service { Service }
import ./views/title { Title }
import ./views/windscreen { Windscreen }

with Voice = BrowserVoice {}

// The voice says nothing but the navigator's calls.
claim never uses Voice.say except [voice.speak_new_calls]

// Nothing cuts it short while the driver is listening.
claim never uses Voice.hush except [voice.hush_unless]

// A save is dropped only if the player agrees, or once its last stage is over and the records have
// been stored.
claim before unfinished.drop(_) {
  dialog.confirm returned true or (Rally.is_over returned true and opponents.record returned true)
}

const config = site.Config { base: "./" }

type Shortcut = pause | sound

const escape_key = shortcuts.Command { id: Shortcut.pause, label: "Pause", keys: "escape" }
const pause_key = shortcuts.Command { id: Shortcut.pause, label: "Pause", keys: "p" }
const sound_key = shortcuts.Command { id: Shortcut.sound, label: "Sound", keys: "m" }

table commands_on(screen: Screen) -> List<shortcuts.Command<Shortcut>> {
  :driving                 => [escape_key, pause_key, sound_key]
  :paused                  => [pause_key, sound_key]  // The dialog sees to Escape.
  :title                   => [sound_key]
  :service or :phrase_book => []
}

var listener = shortcuts.Listener()

view Page() {
  <main class="light" on.keydown={press(event)}>
    <Windscreen/>
    match game.screen {
      :title => <Title/>
      :driving | :paused => <Cockpit/>
      :service => <Service key={game.starts}/>
      :phrase_book => <PhraseBook/>
    }
    if game.screen == :paused { <Pause on.key={press(value)}/> }
    <dialog.ConfirmDialog/>
  </main>
}

fn press(event: KeyEvent) {
  if event.ctrl or event.meta or event.alt { return }

  // The keys belong to the car only while it's being driven.
  if game.screen == :driving and controls.for_key(event.code) is not none {
    event.prevent_default()
  } else if not event.repeat
      and @listener.press(event, commands_on(game.screen)) is some(shortcut) {
    match shortcut {
      :pause => if game.screen == :paused { game.resume() } else { game.pause() }
      :sound => sound.toggle()
    }
  }
}
