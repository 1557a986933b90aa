// The browser's voice, behind a port so that a test can hear what it's asked to say.
import browser

// A browser loads its voices when it's first asked for them, which can take this long.
const patience = 2s
const pause = 60ms

pub port Speaker {
  say(script: Str) within forever -> said | silent
  hush()
}

pub data BrowserSpeaker {}

pub BrowserSpeaker is Speaker {
  fn say(self, script: Str) -> Speaker.say {
    if window.supports("speechSynthesis") and await speak(script) { :said } else { :silent }
  }

  fn hush(self) {
    if window.supports("speechSynthesis") { window.speech_synthesis.cancel() }
  }
}

fn speak(script: Str) -> Bool {
  engine = window.speech_synthesis
  deadline = Clock.now() + patience
  while engine.get_voices().is_empty() {
    if Clock.now() >= deadline { return false }
    await sleep(pause)
  }

  // Asking the engine covers a voice that fails as well as one that finishes.
  engine.speak(SpeechSynthesisUtterance(script))
  loop {
    await sleep(pause)
    if not engine.speaking and not engine.pending { return true }
  }
}
