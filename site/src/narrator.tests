import test_tabs { css, open_tab, role, wait }
import ./page_helpers { Ears, counts, last_said, one_beat, open_briefing, perform, wade_in }

with test_tabs, Speaker = Ears {}

test "every screen is spoken, and the voice stops when the dance starts" {
  tab = open_briefing()
  expect last_said()
    .starts_with("First Light. Stamp on the beat with F and J. They're the keys with the bumps.")
  wade_in(tab)
  expect last_said() == ""
  perform(tab, "FJvvF...")
  tab.press("escape")
  expect last_said()
    == "Paused. Press Space to carry on, F to finish early, or Q to leave. S opens Settings."
  wade_in(tab)
  wait(one_beat * 100)
  expect last_said().ends_with(
    "You ate 2, fed 0 and missed 1. You left 1 note of yours uneaten. "
      + "Listen for the loud bubble, and dip on the note that follows. P opens the Beak drill. "
      + "Fly on to The Nursery with Space, or press F to stay."
  )
}

test "with the voice off, a screen reader gets the words, and R still says them once" {
  tab = open_tab("/")
  tab.press("v")
  tab.reload()
  tab.press("space")
  expect last_said() == "" and tab.has_text(role(:status), "Press Space to wade in.")
  tab.press("r")
  expect last_said().starts_with("First Light.")
}

test "shutting your eyes hides the picture, and Space is still the beak after that click" {
  tab = open_briefing()
  expect tab.is_visible(css(".scene"))
  tab.click("Eyes shut")
  wade_in(tab)
  perform(tab, "FJvv")
  expect tab.is_visible("Just listen.") and not tab.is_visible(css(".scene"))
  tab.press("e")
  expect counts(tab) == "Eaten 2, Fed 0, Missed 0"
}

test "a finger that slips from F to V is told how to get the voice back" {
  tab = open_briefing()
  wade_in(tab)
  tab.press("v")
  expect last_said().contains("Press V")
}

test "in a menu or a dance, the voice says when it goes and when it comes back" {
  tab = open_tab("/")
  for key in ["space", "space", "escape"][..each(0..4)] { tab.press(key) }
  tab.press("r")
  screen_words = last_said()
  uses_button = each(false, true) and tab.is_visible("Voice")
  for words in ["The voice is off. Press V to bring it back.", "The voice is on. {screen_words}"] {
    if uses_button { tab.click("Voice") } else { tab.press("v") }
    expect last_said() == words
  }
}

test "R on the title reads it, and says how to begin" {
  open_tab("/").press("r")
  expect last_said().starts_with("Stamp now, eat later. A rhythm game played by ear.")
  expect last_said().contains("Press Space to begin.")
}
