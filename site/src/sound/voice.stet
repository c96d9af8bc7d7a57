// The translator's voice, which is a port so that a test can listen to it.
import browser

pub port Voice {
  say(words: Str, pitch: F64)
  hush()
}

pub data BrowserVoice {}

pub BrowserVoice is Voice {
  // A call can't wait its turn, so it cuts off the one before.
  fn say(self, words: Str, pitch: F64) {
    if not window.supports("speechSynthesis") { return }
    speech = SpeechSynthesisUtterance(words)
    speech.lang = "en-GB"
    speech.rate = 1.15
    speech.pitch = pitch

    // A voice that's on a server might not answer until after the bend.
    voices = window.speech_synthesis.get_voices().filter(voice => voice.local_service)
    speech.voice = voices.first_where(voice => voice.lang == "en-GB")
      else voices.first_where(voice => voice.lang.starts_with("en"))
    window.speech_synthesis.cancel()
    window.speech_synthesis.speak(speech)
  }

  fn hush(self) {
    if window.supports("speechSynthesis") { window.speech_synthesis.cancel() }
  }
}
