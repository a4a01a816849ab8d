// One tab starts a new season while another is still in the old one.
import json
import test_tabs { BrowserTab, css, open_tab, wait }
import ./phrase { written }
import ./players { season_of }
import ./season { Lesson, Season }
import ./speaker { Speaker }
import ./tabs { Ears, counts, heading, last_said, open_briefing, perform, wade_in }

with test_tabs, Speaker = Ears {}

const news = "A new season has begun"

fn start_new_season() -> BrowserTab {
  tab = open_tab("/")
  tab.set_frame_rate(2)
  for key in ["s", "tab", "enter", "tab", "enter"] { tab.press(key) }
  tab
}

fn dance_and_pause(tab: BrowserTab, letters: Str) {
  wade_in(tab)
  perform(tab, letters)
  tab.press("escape")
}

fn dance_to_the_end(tab: BrowserTab, letters: Str = "") {
  tab.set_frame_rate(2)
  wade_in(tab)
  perform(tab, letters)
  wait(80s)
}

fn saved_season(tab: BrowserTab) -> Season {
  json.decode<Season>(tab.stored(:local, "season") else "\{\}")
}

test "a dance that was paused as a new season began teaches nothing, and opens nothing" {
  set_time_limit(120s)
  tab = open_briefing(season_of([(:first_light, "L......."), (:nursery, "L.......")]))
  dance_and_pause(tab, "JJ")
  _ = start_new_season()
  dance_to_the_end(tab)
  expect saved_season(tab).lessons == [] and saved_season(tab).finished == []
  expect heading(tab) == "Salt Mirror" and counts(tab).starts_with("Eaten 0")
  expect tab.has_text(css(".panel"), news) and last_said().contains(news)
  tab.press("space")
  expect heading(tab) == "First Light"
  tab.reload()
  tab.press("space")
  expect tab.texts(css(".season button:not([disabled])")) == ["1"]
}

test "an old dance doesn't replace what the new chick has learned in the same lagoon" {
  set_time_limit(120s)
  tab = open_briefing(season_of([(:first_light, "B.......")]))
  tab.press("f")
  dance_and_pause(tab, "F")
  dance_to_the_end(start_new_season(), letters: "J")
  dance_to_the_end(tab)
  expect saved_season(tab).lessons == [Lesson { lagoon: :first_light, phrase: written("R.......") }]
  tab.press("space")
  expect heading(tab) == "The Nursery"
}
