// Two tabs share one season. These tests have one tab teach the chick, or start a new season, while
// the other is in a dance or a menu.
import json
import test_tabs { BrowserTab, css, open_tab, wait }
import ./beats { time_of }
import ./lagoon { Lagoon }
import ./page_helpers {
  Ears, counts, dance_to_the_end, heading, last_said, open_briefing, perform, saved_season, wade_in,
  wait_for_summary,
}
import ./page_player { Player }
import ./phrase { written }
import ./players { played, season_of, times_of }
import ./season { Lesson }
import ./speaker { Speaker }

with test_tabs, Speaker = Ears {}

fn dance_and_pause(tab: BrowserTab, letters: Str) {
  wade_in(tab)
  perform(tab, letters)
  tab.press("escape")
}

fn finish_early(tab: BrowserTab) {
  tab.press_in("Finish early", "enter")
  wait_for_summary(tab)
}

test "two tabs that dance at the same time both teach the chick" {
  first = open_briefing(season_of([(:first_light, "L.......")]))
  second = open_tab("/")
  second.set_frame_rate(2)
  for key in ["space", "f", "space"] { second.press(key) }
  first.set_frame_rate(2)
  wade_in(first)
  second.press("j")
  perform(first, "FF")
  wait(80s)
  expect (heading(first), heading(second)) == ("The Nursery", "First Light")
  saved = saved_season(first)
  expect saved.lessons == [
    Lesson { lagoon: :first_light, phrase: written("R.......") },
    Lesson { lagoon: :nursery, phrase: written("LL......") },
  ]
}

const no_solo = "so it has no solo"

fn far_shore_with_no_lessons() -> BrowserTab {
  open_briefing(season_of(Lagoon.all[..5].map(lagoon => (lagoon, "........"))))
}

fn dance_briefly(tab: BrowserTab, letters: Str) {
  dance_and_pause(tab, letters)
  finish_early(tab)
}

fn dance_moon_water_elsewhere(letters: Str) {
  tab = open_tab("/")
  tab.set_frame_rate(5)
  for key in ["space", "f"] { tab.press(key) }
  dance_briefly(tab, letters)
  tab.close()
}

// Wades in, and gives the times of the chick's stamps on the first `beats` beats.
fn chick_stamps(tab: BrowserTab, beats: Int) -> List<Int> {
  var player = Player(tab)
  expect player.first_beat == 0
  player.wait_until(time_of(beats - 1))
  times_of(player.sent(), sound => sound is :splash(:chick, _, _) | :slosh(:chick, _))
}

test "a briefing that had no solo has one as soon as another tab has taught the chick" {
  tab = far_shore_with_no_lessons()
  expect tab.has_text(css(".panel"), no_solo) and last_said().contains(no_solo)
  dance_moon_water_elsewhere("FF")
  expect not tab.has_text(css(".panel"), no_solo) and tab.count(css(".last-bar")) == 0
  expect last_said().contains("Fly on to The Far Shore")
  tab.press("r")
  expect last_said().starts_with("The Far Shore. Tuck up your foot.")
  expect chick_stamps(tab, 16) == [0, 1, 8, 9].map(beat => beat * 560)
}

test "the solo has the latest lesson from before you waded in, and none from after" {
  (has_waded_in, beats) = each((false, [3, 5, 11, 13]), (true, [0, 1, 8, 9]))
  tab = far_shore_with_no_lessons()
  dance_moon_water_elsewhere("FF")
  for key in ["f", "j"] { tab.press(key) }
  if has_waded_in {
    for key in ["space", "escape"] { tab.press(key) }
  }

  dance_moon_water_elsewhere("...J.J")
  expect chick_stamps(tab, 16) == beats.map(beat => beat * 560)
}

test "wading in doesn't lose a lesson that couldn't be saved, whatever another tab has saved since" {
  tab = far_shore_with_no_lessons()
  tab.set_storage_full(true)
  tab.press("f")
  dance_briefly(tab, "FF")
  tab.press("space")
  tab.set_storage_full(false)
  if each(false, true) { dance_moon_water_elsewhere("...J.J") }
  expect tab.has_text(css(".panel"), "couldn't be saved")
  expect chick_stamps(tab, 16) == [0, 1, 8, 9].map(beat => beat * 560)
}

type Occasion = on_the_briefing | unheard_on_the_briefing | in_a_pause

test "in every lagoon, the chick dances from what it knew when you waded in" {
  set_time_limit(120s)
  lagoon = Lagoon.all[each(2..6)]
  (was, is_now) = each(("........", "R..L...."), ("L.L.B...", "R..L...."), ("L.L.B...", "........"))
  occasion = Occasion.all[each(0..3)]
  earlier = season_of(Lagoon.all[..Int(lagoon)].map(it => (it, was)))
  later = season_of(Lagoon.all[..Int(lagoon)].map(it => (it, is_now)))
  tab = open_briefing(earlier)
  if occasion == :in_a_pause {
    for key in ["space", "escape"] { tab.press(key) }
  }

  tab.store(:local, "season", json.encode(later), is_heard: occasion != :unheard_on_the_briefing)

  // By the end of the fourth phrase, it has practiced in each of these lagoons.
  known = if occasion == :in_a_pause { earlier } else { later }
  model = played(:lagoon(lagoon), ["........"], :idle, season: known, until: 32)
  expect model.dance.water.stamps.is_empty() == known.lessons.is_empty()
  expect chick_stamps(tab, 32) == model.dance.water.stamps.map(stamp => stamp.time)
}

const news = "A new season has begun"

fn start_new_season() -> BrowserTab {
  tab = open_tab("/")
  tab.set_frame_rate(2)
  for key in ["s", "tab", "enter", "tab", "enter"] { tab.press(key) }
  tab
}

test "a summary still leads somewhere after another tab has begun a new season" {
  tab = open_briefing(season_of([(:first_light, "L.......")]))
  wade_in(tab)
  wait(80s)
  tab.store(:local, "season", none)
  tab.click("Fly on")
  expect heading(tab) == "First Light" and tab.is_visible("Wade in")
}

test "a dance that was paused as a new season began teaches nothing, and opens nothing" {
  set_time_limit(120s)
  tab = open_briefing(season_of([(:first_light, "L......."), (:nursery, "L.......")]))
  dance_and_pause(tab, "JJ")
  _ = start_new_season()
  dance_to_the_end(tab)
  expect saved_season(tab).lessons == [] and saved_season(tab).finished == []
  expect heading(tab) == "Salt Mirror" and counts(tab).starts_with("Eaten 0")
  expect tab.has_text(css(".panel"), news) and last_said().contains(news)
  tab.press("space")
  expect heading(tab) == "First Light"
  tab.reload()
  tab.press("space")
  expect tab.texts(css(".season button:not([disabled])")) == ["1"]
}

test "an old dance doesn't replace what the new chick has learned in the same lagoon" {
  set_time_limit(120s)
  tab = open_briefing(season_of([(:first_light, "B.......")]))
  tab.press("f")
  dance_and_pause(tab, "F")
  dance_to_the_end(start_new_season(), letters: "J")
  dance_to_the_end(tab)
  expect saved_season(tab).lessons == [Lesson { lagoon: :first_light, phrase: written("R.......") }]
  tab.press("space")
  expect heading(tab) == "The Nursery"
}

// Leaves the saved season as it was before, with just First Light finished, so that nothing but
// its being new can tell it from the old one.
fn replay_first_light() { dance_to_the_end(start_new_season(), letters: "F") }

test "whenever the new season begins, its chick knows just the dances that were waded into since" {
  set_time_limit(120s)
  moment = each("briefing", "count-in", "dance", "summary")
  tab = open_briefing(season_of([(:first_light, "L.......")]))
  replay_first_light()
  for key in ["f", "j"] { tab.press(key) }
  match moment {
    "count-in" => for key in ["space", "escape"] { tab.press(key) }
    "dance" => dance_and_pause(tab, "JJ")
    "summary" => dance_to_the_end(tab, letters: "JJ")
    else => {}
  }

  replay_first_light()
  if moment != "summary" { dance_to_the_end(tab, letters: "JJ") }
  is_old = moment != "briefing"
  season = saved_season(tab)
  expect season.finished == [Lagoon.first_light, :nursery][..if is_old { 1 } else { 2 }]
  expect season.lessons.map(lesson => lesson.lagoon) == season.finished

  next = if is_old { "The Nursery" } else { "Salt Mirror" }
  tab.press("r")
  expect last_said().contains(news) == is_old and last_said().contains("Fly on to {next}")
  tab.press("j")
  expect heading(tab) == next and tab.is_visible("Wade in")
}

test "an old dance is left out however its season ended, and the next dance counts" {
  set_time_limit(120s)
  ending = each("erased", "unheard", "after a failed save")
  tab = open_briefing(season_of([(:first_light, "L.......")]))
  tab.set_storage_full(ending == "after a failed save")
  dance_to_the_end(tab, letters: "F")
  tab.set_storage_full(false)
  tab.press("space")
  dance_and_pause(tab, "JJ")
  match ending {
    "erased" => tab.store(:local, "season", none)
    "unheard" => tab.store(:local, "season", `{"id":"another"}`, is_heard: false)
    else => _ = start_new_season()
  }

  dance_to_the_end(tab)
  expect last_said().contains(news) and last_said().ends_with("Fly on to First Light with Space.")
  expect tab.count(css(".choice")) == 2 and not tab.is_visible("Again")
  tab.press("space")
  dance_to_the_end(tab, letters: "J")
  expect saved_season(tab).lessons == [Lesson { lagoon: :first_light, phrase: written("R.......") }]
  expect saved_season(tab).finished == [:first_light]
}

test "a new season takes the place of one that couldn't be saved, and of its failure" {
  tab = open_briefing(season_of([(:first_light, "L.......")]))
  tab.set_storage_full(true)
  dance_to_the_end(tab)
  expect tab.has_text(css(".panel"), "couldn't be saved") and tab.is_visible("Again")
  tab.set_storage_full(false)
  _ = start_new_season()
  expect tab.has_text(css(".panel"), news)
  expect not tab.has_text(css(".panel"), "couldn't be saved") and not tab.is_visible("Again")
  tab.press("r")
  expect last_said().contains(news) and not last_said().contains("saved")
  tab.press("space")
  expect heading(tab) == "First Light" and tab.is_visible("Wade in")
}

test "the old chick's solo can't be begun from a briefing that was left open" {
  tab = open_briefing(season_of(Lagoon.all[..5].map(lagoon => (lagoon, "L......."))))
  _ = start_new_season()
  tab.press("space")
  expect tab.is_visible("Wade in") and last_said().starts_with("First Light.")
}

test "a summary that was left open doesn't talk over the tab that you're using" {
  set_time_limit(120s)
  tab = open_briefing(season_of([(:first_light, "L.......")]))
  dance_to_the_end(tab)
  before = Speaker.say.calls.size
  replay_first_light()
  expect tab.has_text(css(".panel"), news)
  expect not Speaker.say.calls[before..].any(call => call.args.words.contains(news))
}

// Opens the briefing of the first unfinished lagoon, and leaves what's saved as it is.
fn open_page() -> BrowserTab {
  tab = open_tab("/")
  tab.set_frame_rate(2)
  tab.press("space")
  tab
}

fn finish_first_light() -> BrowserTab {
  tab = open_page()
  dance_and_pause(tab, "")
  finish_early(tab)
  tab.press("space")
  tab
}

test "a dance from an erased first season teaches nothing, once another tab has caught up with it" {
  set_time_limit(120s)
  (had_no_id, is_heard) = (each(false, true), each(true, false))
  tab = if had_no_id { open_page() } else { finish_first_light() }
  if had_no_id {
    tab.store(:local, "season", `{"id":"","finished":["first_light"],"lessons":[]}`)
    tab.press("j")
  }

  dance_and_pause(tab, "JJJ...")
  tab.store(:local, "season", none, is_heard: is_heard)
  _ = finish_first_light()
  finish_early(tab)
  expect heading(tab) == "The Nursery" and tab.has_text(css(".panel"), news)
  expect last_said().contains(news) and last_said().contains("Fly on to The Nursery")
  tab.press("space")
  expect heading(tab) == "The Nursery" and tab.is_visible("Wade in")
  expect saved_season(tab).lessons == [] and saved_season(tab).finished == [:first_light]
  expect open_page().is_disabled("Salt Mirror")
}

test "a dance that began with nothing saved counts, though another tab finished first" {
  tab = open_page()
  dance_and_pause(tab, "F.....")
  expect tab.stored(:local, "season") is none
  _ = finish_first_light()
  finish_early(tab)
  expect last_said().contains("Fly on to The Nursery") and not last_said().contains(news)
  expect saved_season(tab).lessons == [Lesson { lagoon: :first_light, phrase: written("L.......") }]
}

test "a dance that began with nothing saved belongs to the first season that's saved, and no other" {
  set_time_limit(120s)
  ending = each("erased", "erased and replayed", "started again", "started again unheard")
  tab = open_page()
  dance_and_pause(tab, "F")
  if ending != "started again unheard" { _ = finish_first_light() }
  match ending {
    "started again" => _ = start_new_season()
    "started again unheard" => tab.store(:local, "season", `{"id":"another"}`, is_heard: false)
    else => tab.store(:local, "season", none)
  }

  if ending == "erased and replayed" { _ = finish_first_light() }
  finish_early(tab)
  expect last_said().contains(news) and saved_season(tab).lessons == []
}

test "a first season that couldn't be saved doesn't come back once the saved one is erased" {
  tab = open_page()
  tab.set_storage_full(true)
  dance_and_pause(tab, "F")
  finish_early(tab)
  tab.press("space")
  dance_and_pause(tab, "J")
  tab.set_storage_full(false)
  _ = finish_first_light()
  tab.store(:local, "season", none)
  finish_early(tab)
  expect last_said().contains(news) and saved_season(tab).lessons == []
}

test "a first season that was saved with an empty id opens where it was, with all its lessons" {
  lessons = Lagoon.all[..3].map(lagoon => Lesson { lagoon, phrase: written("L..R....") })
  tab = open_tab("/")
  tab.store(
    :local,
    "season",
    `{"id":"","finished":["first_light","nursery","salt_mirror"],"lessons":`
      + "{json.encode(lessons)}\}",
  )
  tab.set_frame_rate(2)
  tab.press("space")
  expect heading(tab) == "Ember Flats"

  // Another tab's save doesn't make it a new season.
  dance_and_pause(tab, "J")
  other = open_page()
  dance_and_pause(other, "")
  finish_early(other)
  finish_early(tab)
  expect saved_season(tab).lessons
    == lessons + [Lesson { lagoon: :ember_flats, phrase: written("R.......") }]
}
