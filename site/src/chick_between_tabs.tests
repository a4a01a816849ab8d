// One tab teaches the chick, while another waits on a briefing or in a pause.
import test_tabs { BrowserTab, css, open_tab, wait }
import ./lagoon { Lagoon }
import ./players { season_of }
import ./speaker { Speaker }
import ./tabs { Ears, last_said, one_beat, open_briefing, perform, wade_in, wait_for_summary }

with test_tabs, Speaker = Ears {}

const no_solo = "so it has no solo"

fn far_shore_with_no_lessons() -> BrowserTab {
  open_briefing(season_of(Lagoon.all[..5].map(lagoon => (lagoon, "........"))))
}

fn dance_moon_water_elsewhere(letters: Str) {
  tab = open_tab("/")
  tab.set_frame_rate(5)
  for key in ["space", "f"] { tab.press(key) }
  wade_in(tab)
  perform(tab, letters)
  tab.press("escape")
  tab.press_in("Finish early", "enter")
  wait_for_summary(tab)
  tab.close()
}

// Wades in, and gives the times of the chick's stamps on the first `beats` beats.
fn chick_stamps(tab: BrowserTab, beats: Int) -> List<Int> {
  before = Speaker.play.calls.size
  wade_in(tab)
  wait(one_beat * (beats - 1))
  sent = Speaker.play.calls[before..].map(call => call.args)
  first_beat = sent.first_where(it => it.sound is :murmur(_, 0)) else panic("beat 0 wasn't sounded")
  sent
    .filter(it => it.sound is :splash(:chick, _, _) | :slosh(:chick, _))
    .map(it => (it.page_time - first_beat.page_time).round().to_int_clamped())
}

test "a briefing that had no solo has one as soon as another tab has taught the chick" {
  tab = far_shore_with_no_lessons()
  expect tab.has_text(css(".panel"), no_solo) and last_said().contains(no_solo)
  dance_moon_water_elsewhere("FF")
  expect not tab.has_text(css(".panel"), no_solo) and tab.count(css(".last-bar")) == 0
  expect last_said().contains("Fly on to The Far Shore")
  tab.press("r")
  expect last_said().starts_with("The Far Shore. Tuck up your foot.")
  expect chick_stamps(tab, 16) == [0, 1, 8, 9].map(beat => beat * 560)
}

test "the solo has the latest lesson from before you waded in, and none from after" {
  (has_waded_in, beats) = each((false, [3, 5, 11, 13]), (true, [0, 1, 8, 9]))
  tab = far_shore_with_no_lessons()
  dance_moon_water_elsewhere("FF")
  for key in ["f", "j"] { tab.press(key) }
  if has_waded_in {
    for key in ["space", "escape"] { tab.press(key) }
  }

  dance_moon_water_elsewhere("...J.J")
  expect chick_stamps(tab, 16) == beats.map(beat => beat * 560)
}
