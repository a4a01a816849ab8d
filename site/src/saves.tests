// Seasons that an earlier version saved, or that are damaged.
import json
import test_tabs { open_blank_tab, open_tab }
import ./page_helpers { Ears, dance_to_the_end, heading, saved_season }
import ./phrase { written }
import ./season { Lesson }
import ./speaker { Speaker }

with test_tabs, Speaker = Ears {}

test "a season that was saved before there were ids still opens, and goes on learning" {
  tab = open_tab("/")
  lesson = Lesson { lagoon: :first_light, phrase: written("L.......") }
  tab.store(
    :local,
    "season",
    `{"finished":["first_light"],"lessons":[` + json.encode(lesson) + "]\}",
  )
  tab.press("space")
  dance_to_the_end(tab, letters: "J")
  expect saved_season(tab).lessons
    == [lesson, Lesson { lagoon: :nursery, phrase: written("R.......") }]
}

test "a saved phrase of the wrong length starts a fresh season, and breaks nothing" {
  tab = open_blank_tab()
  tab.store(
    :local,
    "season",
    `{"finished":["first_light"],"lessons":[{"lagoon":"first_light","phrase":["left"]}]}`,
  )
  tab.visit("/")
  tab.press("space")
  expect heading(tab) == "First Light"
}
