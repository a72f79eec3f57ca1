// The browser's speaking voice, behind a port so that tests can listen to it.
import browser

pub port Voice {
  say(text: Str)
  is_speaking() -> Bool
  hush()
}

pub data BrowserVoice {}

pub BrowserVoice is Voice {
  fn say(self, text: Str) {
    if not can_speak() { return }
    utterance = SpeechSynthesisUtterance(text)
    utterance.lang = "en"
    window.speech_synthesis.speak(utterance)
  }

  fn is_speaking(self) -> Bool { can_speak() and window.speech_synthesis.speaking }

  fn hush(self) {
    if can_speak() { window.speech_synthesis.cancel() }
  }
}

fn can_speak() -> Bool { window.supports("SpeechSynthesisUtterance") }
