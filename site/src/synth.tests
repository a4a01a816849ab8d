import test_tabs
import ./tabs { counts, open_briefing, perform, wade_in }

// The other page tests swap the synthesizer for a silent speaker.
test "a real browser plays the whole band, and a pause, without complaint" with test_tabs {
  set_time_limit(120s)
  tab = open_briefing()
  wade_in(tab)
  perform(tab, "FJvv".repeat(7))
  tab.press("escape")
  perform(tab, "v....F.v")
  expect counts(tab) == "Eaten 15, Fed 0, Missed 0"
}
