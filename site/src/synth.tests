import test_tabs
import ./page_helpers { counts, open_briefing, perform, wade_in }
import ./players { season_of }

// The other page tests swap the synthesizer for a silent speaker.
test "a real browser plays the whole band, and a pause, without complaint" with test_tabs {
  set_time_limit(120s)
  tab = open_briefing()
  wade_in(tab)
  perform(tab, "FJvv".repeat(7))
  tab.press("escape")
  perform(tab, "v....F.v")
  expect counts(tab) == "Eaten 15, Fed 0, Missed 0"
}

// A reload pauses the game, and Chromium can't call a test's speaker while it unloads. So these two
// need the real one.
test "a reload in the middle of a lagoon goes back to the title" with test_tabs {
  tab = open_briefing()
  wade_in(tab)
  tab.reload()
  expect tab.is_visible("Begin")
}

test "clicking about at random breaks nothing" with test_tabs {
  set_time_limit(120s)
  open_briefing(season_of([(:first_light, "L.......")])).run_random_steps(40)
}
