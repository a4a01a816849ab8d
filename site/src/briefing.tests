// A drill's briefing, as it's heard: each sound's words, and then the sound.
import test_tabs { BrowserTab, css, open_tab, role, wait }
import ./drill { Drill }
import ./examples { examples_for }
import ./page_helpers { Ears, last_said, open_drill, panel_text }
import ./sounds { Sound }
import ./speaker { Speaker }

with test_tabs, Speaker = Ears {}

const feet_sounds: List<Sound> = [
  :pulse(true), :splash(:you, :left, :shrimp), :slosh(:you, :left), :gong(148.5),
]

// Every sound that has been sent, in order, with its time on the page's clock.
fn sent() -> List<(Sound, F64)> {
  var calls =
    Speaker.play.calls.map(call => (call.start_index, call.args.sound, call.args.page_time))
  for call in Speaker.play_in_rhythm.calls {
    for cue in call.args.cues {
      calls.push((call.start_index, cue.sound, call.args.page_time + F64(cue.time)))
    }
  }

  calls.sorted_by(it => it.0).map(((_, sound, time)) => (sound, time))
}

fn sounds_since(count: Size) -> List<Sound> { sent()[count..].map(it => it.0) }

fn gaps_since(count: Size) -> List<F64> {
  times = sent()[count..].map(it => it.1)
  List.filled_by(times.size - 1, i => (times[i + 1] - times[i]).round())
}

fn marked(tab: BrowserTab) -> List<Text> { tab.texts(css(`.examples [aria-current="true"]`)) }

test "each sound is played once its words have ended, and the goal and the keys come last" {
  drill = Drill.all[each(0..5)]
  tab = open_drill(drill)
  expect last_said().starts_with("{drill.title}, in the practice pool.")
  expect tab.texts(css(".examples li")) == examples_for(drill).map(example => example.words)
  for example in examples_for(drill) {
    before = sent().size
    wait(3990ms)
    expect last_said().ends_with(example.words) and marked(tab) == [example.words]
    expect sounds_since(before) == []
    wait(20ms)
    expect sounds_since(before) == example.cues.map(cue => cue.sound)
    wait(1480ms)
    expect last_said() == ""
    wait(10ms)
  }

  wait(2s)
  (before, shown) = (sent().size, tab.texts(css(".panel h1 ~ p")).join(" "))
  expect last_said() == "{shown} S opens Settings." and marked(tab) == []
  expect shown.starts_with("Your goal:") and shown.contains("Press Space to wade in.")
  wait(1m)
  expect sounds_since(before) == []
}

test "R starts over, and Space during the words about the splash leaves only the count-in" {
  tab = open_tab("/")
  tab.set_frame_rate(2)
  for key in ["space", "f"] { tab.press(key) }
  before = sent().size
  wait(30s)
  expect sounds_since(before) == feet_sounds
  expect panel_text(tab).contains("Your goal: Stamp on eight different beats.")
  tab.press("r")
  wait(7s)
  expect last_said().starts_with("A splash") and sounds_since(before + 4) == [:pulse(true)]
  (played, said, stopped) = (sent().size, Speaker.say.calls.size, Speaker.stop_speaking.calls.size)
  tab.press("space")
  hushed = Speaker.hush.calls.size
  wait(15s)
  expect sounds_since(played)[..4] == [:pulse(true), :pulse(false), :pulse(false), :pulse(false)]
  expect sounds_since(played).all(sound => sound is :pulse(_) | :murmur(_, _) | :drone(_))
  expect Speaker.say.calls.size == said and Speaker.stop_speaking.calls.size == stopped + 1
  expect Speaker.hush.calls.size == hushed
}

test "the lagoon's greeting is hushed as the pool opens" {
  tab = open_tab("/")
  tab.press("space")
  hushed = Speaker.hush.calls.size
  tab.press("f")
  expect Speaker.hush.calls.size > hushed
}

test "leaving or opening Settings stops it at once, during the words or during a sound" {
  (moment, (key, next)) = (each(1s, 4100ms, 22s), each(("q", "First Light."), ("s", "Settings.")))
  tab = open_drill(:feet)
  wait(moment)
  (played, hushed) = (sent().size, Speaker.hush.calls.size)
  tab.press(key)
  expect Speaker.hush.calls.size == hushed + 1
  tab.set_frame_rate(1)
  wait(1m)
  expect last_said().starts_with(next) and Speaker.hush.calls.size == hushed + 1

  // A lagoon greets you with a note.
  expect sounds_since(played) == if key == "q" { [:note(:left, :seed, 264.0)] } else { [] }
}

test "after R, Settings, V or another drill, the sounds start over and come once each" {
  keys = each("r", "r r", "s escape", "v", "v v", "j f")
  tab = open_drill(:feet)
  wait(each(7s, 30s))
  before = sent().size
  for key in keys.words() { tab.press(key) }
  wait(1m)
  expect sounds_since(before) == feet_sounds
}

test "with the voice off, the sounds come three seconds apart, with words for a screen reader" {
  tab = open_tab("/")
  for key in ["v", "space", "f"] { tab.press(key) }
  if each(false, true) { tab.press("r") }
  (played, said) = (sent().size, Speaker.say.calls.size)
  wait(100ms)
  for i, example in examples_for(:feet) {
    wait(1500ms)
    expect sounds_since(played) == feet_sounds[..i + 1]
    expect tab.has_text(role(:status), example.words) and marked(tab) == [example.words]
    wait(1500ms)
  }

  wait(2s)
  expect gaps_since(played) == [3000.0, 3000.0, 3000.0]
    and tab.has_text(role(:status), "Your goal:")
  expect Speaker.say.calls.size == said
}

test "no sound is played over the news that the voice is off" {
  tab = open_drill(:feet)
  wait(3s)
  before = sent().size
  tab.press("v")
  wait(3990ms)
  expect last_said() == "The voice is off. Press V to bring it back." and sounds_since(before) == []
  wait(20s)
  expect gaps_since(before) == [3000.0, 3000.0, 3000.0]
}

test "with no voice in the browser, the sounds come three seconds apart"
    with Speaker = Ears { speaking_time: 0s } {
  _ = open_drill(:feet)
  before = sent().size
  wait(20s)
  expect sounds_since(before) == feet_sounds and gaps_since(before) == [3000.0, 3000.0, 3000.0]
}

test "a voice that never finishes is cut off before each sound"
    with Speaker = Ears { speaking_time: 24h } {
  _ = open_drill(:feet)
  before = sent().size
  for count in 1..=4 {
    for _ in 0..15 {
      if sounds_since(before).size < count { wait(1s) }
    }

    expect sounds_since(before).size == count and last_said() == ""
  }

  wait(4s)
  expect sounds_since(before) == feet_sounds and last_said().starts_with("Your goal:")
}

test "a failed save is said with the news that caused it and with the goal, and not with each sound" {
  tab = open_drill(:feet)
  tab.set_storage_full(true)
  for key in ["v", "v"] { tab.press(key) }
  expect last_said().starts_with("The voice is on. Your settings couldn't be saved")
  (played, said) = (sent().size, Speaker.say.calls.size)
  wait(1m)
  expect Speaker.say.calls[said..].count(call => call.args.words.contains("couldn't be saved")) == 1
  expect last_said().contains("couldn't be saved") and sounds_since(played) == feet_sounds
}
