// Ways for page tests to get to a lagoon, and to play it.
import json
import test_tabs { BrowserTab, css, open_blank_tab, wait }
import ./season { Season }
import ./sounds { Sound }
import ./speaker { Speaker }

pub const one_beat = 560ms

// A speaker that makes no sound. A test finds what it was sent in `Speaker.play.calls`.
pub data Ears {}

pub Ears is Speaker {
  fn play(self, _sound: Sound, _page_time: F64) {}
  fn hush(self) {}
  fn latency(self) -> Int { 0 }
  fn say(self, _words: Str) {}
}

// Opens the briefing of the first lagoon that's still to be finished.
pub fn open_briefing(season: Season = Season(), browser: Str = "tab") -> BrowserTab {
  tab = open_blank_tab(browser: browser)
  tab.store(:local, "season", json.encode(season))
  tab.visit("/")
  tab.set_frame_rate(5)
  tab.press("space")
  tab
}

// Presses Space, and waits out the count-in.
pub fn wade_in(tab: BrowserTab) {
  tab.press("space")
  wait(one_beat * 5)
}

// Each letter takes a beat: F and J are the feet, "v" is a dip, and a dot is a rest.
pub fn perform(tab: BrowserTab, letters: Str) {
  for letter in letters.chars {
    match letter {
      'F' => tab.press("f")
      'J' => tab.press("j")
      'v' => tab.press("space")
      else => {}
    }

    wait(one_beat)
  }
}

pub fn counts(tab: BrowserTab) -> Text { tab.texts(css(".counts div")).join(", ") }
pub fn heading(tab: BrowserTab) -> Text { tab.texts(css("h1")).join(", ") }

// Anything that was said before this has been cut off by it.
pub fn last_said() -> Text { Speaker.say.calls.last()?.args.words else "" }
