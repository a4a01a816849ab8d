// All that the page sends to your ears goes through this port, so a test can listen in.
import browser
import ./instruments { tones_in_rhythm, tones_of }
import ./sounds { Cue, Sound }
import ./synth { Synth }
import ./tone { Tone }

pub port Speaker {
  // `page_time` is on the clock that frames and events are stamped by.
  play(sound: Sound, page_time: F64)

  // The cues are timed from `page_time`. If it's too late for that, they're all put off alike.
  play_in_rhythm(cues: [Cue], page_time: F64)
  hush()

  // How many milliseconds a sound takes to reach your ears, as far as the browser knows.
  latency() -> Int

  // Cuts off whatever was being said.
  say(words: Str)
  stop_speaking()

  // Whether the latest words have yet to end. It's false if there's no voice to say them.
  is_speaking() -> Bool
}

pub data BrowserSpeaker {}

// A browser allows sound only after a press, so this is made for the first sound.
var synth: Synth? = none

pub BrowserSpeaker is Speaker {
  fn play(self, sound: Sound, page_time: F64) { synthesize(tones_of(sound), page_time) }

  fn play_in_rhythm(self, cues: [Cue], page_time: F64) {
    synthesize(tones_in_rhythm(cues), page_time)
  }

  fn hush(self) { silence() }
  fn latency(self) -> Int { latency_ms() }
  fn say(self, words: Str) { speak(words) }
  fn stop_speaking(self) { cancel_speech() }
  fn is_speaking(self) -> Bool { follow_speech.running }
}

// The audio clock stands still while the sound is asleep, so nothing can be timed until it wakes.
action synthesize(tones: List<Tone>, page_time: F64) {
  overlap if running

  if @synth is none and window.supports("AudioContext") { @synth = Synth() }
  if @synth is some(synth) { await synth.wake() }
  if edit @synth is some(synth) { synth.play(tones, page_time) }
}

fn silence() {
  synthesize.stop()
  if edit @synth is some(synth) { synth.hush() }
}

fn latency_ms() -> Int {
  if @synth is some(synth) { (synth.latency() * 1000.0).round().to_int_clamped() } else { 0 }
}

fn cancel_speech() {
  if not window.supports("speechSynthesis") { return }
  follow_speech.stop()
  window.speech_synthesis.cancel()
}

fn speak(words: Str) {
  if not window.supports("speechSynthesis") { return }
  cancel_speech()
  utterance = SpeechSynthesisUtterance(words)
  utterance.lang = "en"
  follow_speech(utterance)
  window.speech_synthesis.speak(utterance)
}

// A browser with no voice installed reports an error.
action follow_speech(utterance: SpeechSynthesisUtterance) {
  restart if running

  _ = await race(() => { _ = utterance.next_end() }, () => { _ = utterance.next_error() })
}
