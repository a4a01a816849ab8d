// One tab teaches the chick, while another waits on a briefing or in a pause.
import json
import test_tabs { BrowserTab, css, open_tab }
import ./beats { time_of }
import ./lagoon { Lagoon }
import ./page_player { Player }
import ./players { played, season_of, times_of }
import ./speaker { Speaker }
import ./page_helpers { Ears, last_said, open_briefing, perform, wade_in, wait_for_summary }

with test_tabs, Speaker = Ears {}

const no_solo = "so it has no solo"

fn far_shore_with_no_lessons() -> BrowserTab {
  open_briefing(season_of(Lagoon.all[..5].map(lagoon => (lagoon, "........"))))
}

fn dance_briefly(tab: BrowserTab, letters: Str) {
  wade_in(tab)
  perform(tab, letters)
  tab.press("escape")
  tab.press_in("Finish early", "enter")
  wait_for_summary(tab)
}

fn dance_moon_water_elsewhere(letters: Str) {
  tab = open_tab("/")
  tab.set_frame_rate(5)
  for key in ["space", "f"] { tab.press(key) }
  dance_briefly(tab, letters)
  tab.close()
}

// Wades in, and gives the times of the chick's stamps on the first `beats` beats.
fn chick_stamps(tab: BrowserTab, beats: Int) -> List<Int> {
  var player = Player(tab)
  expect player.first_beat == 0
  player.wait_until(time_of(beats - 1))
  times_of(player.sent(), sound => sound is :splash(:chick, _, _) | :slosh(:chick, _))
}

test "a briefing that had no solo has one as soon as another tab has taught the chick" {
  tab = far_shore_with_no_lessons()
  expect tab.has_text(css(".panel"), no_solo) and last_said().contains(no_solo)
  dance_moon_water_elsewhere("FF")
  expect not tab.has_text(css(".panel"), no_solo) and tab.count(css(".last-bar")) == 0
  expect last_said().contains("Fly on to The Far Shore")
  tab.press("r")
  expect last_said().starts_with("The Far Shore. Tuck up your foot.")
  expect chick_stamps(tab, 16) == [0, 1, 8, 9].map(beat => beat * 560)
}

test "the solo has the latest lesson from before you waded in, and none from after" {
  (has_waded_in, beats) = each((false, [3, 5, 11, 13]), (true, [0, 1, 8, 9]))
  tab = far_shore_with_no_lessons()
  dance_moon_water_elsewhere("FF")
  for key in ["f", "j"] { tab.press(key) }
  if has_waded_in {
    for key in ["space", "escape"] { tab.press(key) }
  }

  dance_moon_water_elsewhere("...J.J")
  expect chick_stamps(tab, 16) == beats.map(beat => beat * 560)
}

test "wading in doesn't lose a lesson that couldn't be saved, whatever another tab has saved since" {
  tab = far_shore_with_no_lessons()
  tab.set_storage_full(true)
  tab.press("f")
  dance_briefly(tab, "FF")
  tab.press("space")
  tab.set_storage_full(false)
  if each(false, true) { dance_moon_water_elsewhere("...J.J") }
  expect tab.has_text(css(".panel"), "couldn't be saved")
  expect chick_stamps(tab, 16) == [0, 1, 8, 9].map(beat => beat * 560)
}

type Occasion = on_the_briefing | unheard_on_the_briefing | in_a_pause

test "in every lagoon, the chick dances from what it knew when you waded in" {
  set_time_limit(120s)
  lagoon = Lagoon.all[each(2..6)]
  (was, is_now) = each(("........", "R..L...."), ("L.L.B...", "R..L...."), ("L.L.B...", "........"))
  occasion = Occasion.all[each(0..3)]
  earlier = season_of(Lagoon.all[..Int(lagoon)].map(it => (it, was)))
  later = season_of(Lagoon.all[..Int(lagoon)].map(it => (it, is_now)))
  tab = open_briefing(earlier)
  if occasion == :in_a_pause {
    for key in ["space", "escape"] { tab.press(key) }
  }

  tab.store(:local, "season", json.encode(later), is_heard: occasion != :unheard_on_the_briefing)

  // By the end of the fourth phrase, it has practiced in each of these lagoons.
  known = if occasion == :in_a_pause { earlier } else { later }
  model = played(:lagoon(lagoon), ["........"], :idle, season: known, until: 32)
  expect model.dance.water.stamps.is_empty() == known.lessons.is_empty()
  expect chick_stamps(tab, 32) == model.dance.water.stamps.map(stamp => stamp.time)
}
