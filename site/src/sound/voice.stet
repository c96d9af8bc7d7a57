// The translator's voice, which is a port so that a test can listen to it.
import browser
import ../rules/navigator { Navigator }

pub port Voice {
  // The words wait their turn, since the topic that says left or right may be a call's last word.
  say(words: Str, pitch: F64)
  hush()
}

// `spoken` is how many calls the navigator had made at the last frame.
pub fn speak_new_calls(navigator: Navigator, spoken: Int) {
  require spoken >= 0

  // Each call since then is said once, in its own words, and in road order.
  claim Voice.say.calls.size == max(navigator.calls.size - spoken, 0)
  claim every i, said in Voice.say.calls {
    said.args.words == navigator.calls[spoken + i].compliment.words()
  }

  for i in spoken..navigator.calls.size {
    compliment = navigator.calls[i].compliment
    Voice.say(compliment.words(), 0.9 + 0.17 * F64(Int(compliment.warmth)))
  }
}

pub fn hush_unless(is_audible: Bool) {
  claim Voice.hush.calls.size == if is_audible { 0 } else { 1 }

  if not is_audible { Voice.hush() }
}

pub data BrowserVoice {}

pub BrowserVoice is Voice {
  fn say(self, words: Str, pitch: F64) {
    if not window.supports("speechSynthesis") { return }
    speech = SpeechSynthesisUtterance(words)
    speech.lang = "en-GB"
    speech.rate = 1.15
    speech.pitch = pitch

    // A voice that's on a server might not answer until after the bend.
    voices = window.speech_synthesis.get_voices().filter(voice => voice.local_service)
    speech.voice = voices.first_where(voice => voice.lang == "en-GB")
      else voices.first_where(voice => voice.lang.starts_with("en"))
    window.speech_synthesis.speak(speech)
  }

  fn hush(self) {
    if window.supports("speechSynthesis") { window.speech_synthesis.cancel() }
  }
}
