import site
import widgets/dialog
import ./game
import ./keyboard
import ./opponents
import ./rules/rally { Rally }
import ./sound/voice { BrowserVoice, Voice }
import ./unfinished
import ./views/cockpit { Cockpit }
import ./views/pause { Pause }
import ./views/phrase_book { PhraseBook }
import ./views/service { Service }
import ./views/title { Title }
import ./views/windscreen { Windscreen }

with Voice = BrowserVoice {}

// The voice says nothing but the navigator's calls.
claim never uses Voice.say except [voice.speak_new_calls]

// Nothing cuts it short while the driver is listening.
claim never uses Voice.hush except [voice.hush_unless]

// A save is dropped only if the player agrees, or once its last stage is over and the records have
// been stored.
claim before unfinished.drop(_) {
  dialog.confirm returned true or (Rally.is_over returned true and opponents.record returned true)
}

const config = site.Config { base: "./" }

view Page() {
  <main class="light" on.keydown={keyboard.press(event)}>
    <Windscreen/>
    match game.screen {
      :title => <Title/>
      :driving | :paused => <Cockpit/>
      :service => <Service key={game.starts}/>
      :phrase_book => <PhraseBook/>
    }
    if game.screen == :paused { <Pause/> }
    <dialog.ConfirmDialog/>
  </main>
}
