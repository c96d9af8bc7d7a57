// Listens to the game, and makes the noises to go with it.
import browser
import storage
import ../controls
import ../game
import ../rules/car { ticks_a_second }
import ../rules/run { Run }
import ./synth { Synth }
import ./voice { Voice }

live setting = storage.slot("sound", true)
pub live is_on = @setting.value
live is_audible = @is_on and game.screen == :driving

// A browser allows sound only after a click or a key press, so this is made for the first stage.
var synth: Synth? = none

pub fn toggle() { @setting.set(not @is_on) }

task switch_on_and_off {
  restart on @is_audible

  if @is_audible and @synth is none and window.supports("AudioContext") { @synth = Synth() }
  voice.hush_unless(@is_audible)
  speaker = @synth else return
  speaker.set_audible(@is_audible)
  await speaker.wake()
}

// When one of these changes between frames, there's something to hear.
data Tally { calls: Int, crashes: Int, countdown: Int }

fn tally(run: Run) -> Tally {
  countdown = max(-run.ticks, 0).ceil_div(ticks_a_second)
  Tally { calls: run.navigator.calls.size, crashes: run.crashes, countdown }
}

task play {
  run while @is_audible

  var before = tally(game.rally.run())
  loop {
    _ = await Window.next_frame()
    now = tally(game.rally.run())
    voice.speak_new_calls(game.rally.run().navigator, before.calls)
    if @synth is some(speaker) { make_noises(speaker, before, now) }
    before = now
  }
}

fn make_noises(speaker: Synth, before: Tally, now: Tally) {
  speaker.follow(game.rally.run().car, controls.current.throttle)
  if now.calls > before.calls { speaker.strike(1318.5, 0.08, 0.5) }
  if now.crashes > before.crashes { speaker.strike(70.0, 0.7, 0.35) }
  if now.countdown < before.countdown {
    speaker.strike(if now.countdown == 0 { 880.0 } else { 440.0 }, 0.15, 0.4)
  }
}
