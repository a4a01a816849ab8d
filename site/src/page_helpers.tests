// Ways for page tests to get to a lagoon, to play it, and to read back what happened.
import json
import test_tabs { BrowserTab, css, open_blank_tab, wait }
import ./drill { Drill }
import ./game { Move }
import ./season { Season }
import ./sounds { Cue, Sound }
import ./speaker { Speaker }

pub const one_beat = 560ms

// A speaker that makes no sound. A test finds what it was sent in the port's `calls`.
// Its voice takes `speaking_time` over any words, and at 0 it's a browser that has no voice.
pub data Ears { speaking_time: Duration = 4s, time_left: Duration = 0s }

pub Ears is Speaker {
  fn play(self, _sound: Sound, _page_time: F64) {}
  fn play_in_rhythm(self, _cues: [Cue], _page_time: F64) {}
  fn hush(self) {}
  fn latency(self) -> Int { 0 }

  fn say(edit self, _words: Str) { @time_left = @speaking_time }
  fn stop_speaking(edit self) { @time_left = 0s }

  // It can't see the page's clock, but the narrator asks every 100 ms.
  fn is_speaking(edit self) -> Bool {
    @time_left -= 100ms
    @time_left >= 0s
  }
}

// Opens the briefing of the first lagoon that's still to be finished.
pub fn open_briefing(season: Season = Season(), browser: Str = "tab") -> BrowserTab {
  tab = open_blank_tab(browser: browser)
  tab.store(:local, "season", json.encode(season))
  tab.visit("/")
  tab.set_frame_rate(5)
  tab.press("space")
  tab
}

// Presses Space, and waits out the count-in.
pub fn wade_in(tab: BrowserTab) {
  tab.press("space")
  wait(one_beat * 5)
}

// Each letter takes a beat: F and J are the feet, "v" is a dip, and a dot is a rest.
pub fn perform(tab: BrowserTab, letters: Str) {
  for letter in letters.chars {
    match letter {
      'F' => tab.press("f")
      'J' => tab.press("j")
      'v' => tab.press("space")
      else => {}
    }

    wait(one_beat)
  }
}

// It stays on the summary for long enough that the three keys work there.
pub fn dance_to_the_end(tab: BrowserTab, letters: Str = "") {
  tab.set_frame_rate(2)
  wade_in(tab)
  perform(tab, letters)
  wait(80s)
}

// Makes each move at its time, starting from beat 0, and then waits for the summary.
pub fn perform_at(tab: BrowserTab, presses: [(Move, Int)], by_pads: Bool = false) {
  var now = 0
  for (move, time) in presses.sorted_by(it => it.1) {
    wait(Duration.from_ms(time - now))
    now = time
    (key, pad) = controls_for(move)
    if by_pads { tab.tap(pad) } else { tab.press(key) }
  }

  wait_for_summary(tab)
}

// A move's key, and its pad.
pub table controls_for(move: Move) -> (Str, Str) {
  :stamp(:left)  => ("f", "Left foot")
  :stamp(:right) => ("j", "Right foot")
  :dip           => ("space", "Beak")
}

// It also waits until the three keys work there.
pub fn wait_for_summary(tab: BrowserTab) {
  while tab.count(css(".is-playing")) == 1 { wait(1s) }
  wait(2s)
}

// Opens a drill's briefing, from that of the first lagoon that's still to be finished.
pub fn open_drill(drill: Drill, season: Season = Season()) -> BrowserTab {
  tab = open_briefing(season)
  tab.set_frame_rate(2)
  tab.press("p")
  for _ in 0..Int(drill) { tab.press("j") }
  tab
}

pub fn saved_season(tab: BrowserTab) -> Season {
  json.decode<Season>(tab.stored(:local, "season") else panic("no season is saved"))
}

pub fn counts(tab: BrowserTab) -> Text { tab.texts(css(".counts div")).join(", ") }
pub fn panel_text(tab: BrowserTab) -> Text { tab.texts(css(".panel p")).join(" ") }
pub fn heading(tab: BrowserTab) -> Text { tab.texts(css("h1")).join(", ") }

// Anything that was said before this has been cut off by it. It's empty if the voice has been
// stopped since.
pub fn last_said() -> Text {
  call = Speaker.say.calls.last() else return ""
  is_stopped = Speaker.stop_speaking.calls.any(stop => stop.start_index > call.start_index)
  if is_stopped { "" } else { call.args.words }
}
