import test_tabs { css, open_tab, role, wait }
import ./players { season_of }
import ./page_helpers { Ears, counts, last_said, one_beat, open_briefing, perform, wade_in }

with test_tabs, Speaker = Ears {}

test "every screen is spoken, and the voice stops when the dance starts" {
  tab = open_briefing()
  expect last_said()
    .starts_with("First Light. Stamp on the beat with F and J. They're the keys with the bumps.")
  wade_in(tab)
  expect last_said() == ""
  perform(tab, "FJvvF...")
  tab.press("escape")
  expect last_said()
    == "Paused. Press Space to carry on, F to finish early, or Q to leave. S opens Settings."
  wade_in(tab)
  wait(one_beat * 100)
  expect last_said().ends_with(
    "You ate 2, fed 0 and missed 1. You left 1 note of yours uneaten. "
      + "Listen for the loud bubble, and dip on the note that follows. P opens the Beak drill. "
      + "Fly on to The Nursery with Space, or press F to stay."
  )
}

test "with the voice off, a screen reader gets the words, and R still says them once" {
  tab = open_tab("/")
  tab.press("v")
  tab.reload()
  tab.press("space")
  expect last_said() == "" and tab.has_text(role(:status), "Press Space to wade in.")
  tab.press("r")
  expect last_said().starts_with("First Light.")
}

test "shutting your eyes hides the picture, and Space is still the beak after that click" {
  tab = open_briefing()
  expect tab.is_visible(css(".scene"))
  tab.click("Eyes shut")
  wade_in(tab)
  perform(tab, "FJvv")
  expect tab.is_visible("Just listen.") and not tab.is_visible(css(".scene"))
  tab.press("e")
  expect counts(tab) == "Eaten 2, Fed 0, Missed 0"
}

test "a finger that slips from F to V is told how to get the voice back" {
  tab = open_briefing()
  wade_in(tab)
  tab.press("v")
  expect last_said().contains("Press V")
}

test "in a menu or a dance, the voice says when it goes and when it comes back" {
  tab = open_tab("/")
  for key in ["space", "space", "escape"][..each(0..4)] { tab.press(key) }
  tab.press("r")
  screen_words = last_said()
  uses_button = each(false, true) and tab.is_visible("Voice")
  for words in ["The voice is off. Press V to bring it back.", "The voice is on. {screen_words}"] {
    if uses_button { tab.click("Voice") } else { tab.press("v") }
    expect last_said() == words
  }
}

test "a season that can't be saved is spoken of, in the same breath as the summary" {
  tab = open_briefing()
  tab.set_frame_rate(2)
  tab.set_storage_full(true)
  wade_in(tab)
  perform(tab, "F.v")
  wait(1m)
  expect last_said().contains("You ate 1, fed 0 and missed 0. Fly on to The Nursery with Space")
  expect last_said().contains("Your season couldn't be saved")
}

// A claim in app.stet lists all that can save.
type Save = finish | new_season | slider | timing | voice_off | voice_on | voice_in_dance

// Gives the last thing that the voice says afterward, and the failures that the page shows.
fn after_saving(save: Save, is_full: Bool) -> (Text, List<Text>) {
  tab = open_briefing(season_of([(:first_light, "L.......")]), browser: "{is_full}")
  tab.set_frame_rate(2)
  if save == :voice_on { tab.press("v") }
  tab.set_storage_full(is_full)
  if save is :finish | :timing | :voice_in_dance { wade_in(tab) }
  if save is :new_season | :slider { tab.click("Settings") }
  match save {
    :finish => wait(80s)
    :new_season => for button in ["Start a new season", "Start again"] { tab.click(button) }
    :slider => tab.type(css("input"), "150")
    :timing => {
      wait(200ms)
      perform(tab, "FJFJFJFJ")
      for key in ["escape", "t"] { tab.press(key) }
    }
    :voice_off | :voice_on | :voice_in_dance => tab.press("v")
  }

  wait(2s)
  (last_said(), tab.texts(role(:alert)))
}

test "whichever save fails, the voice says so after all that it usually says" {
  set_time_limit(120s)
  save = Save.all[each(0..Save.all.size)]
  (usual, usual_alerts) = after_saving(save, false)
  expect not usual.contains("saved") and usual_alerts == []

  (said, alerts) = after_saving(save, true)
  lost = if save is :finish | :new_season { "season" } else { "settings" }
  failure = "Your {lost} couldn't be saved, and will last only while this page is open."
  expect said == "{usual} {failure}"
  if save != :voice_in_dance { expect alerts.has(failure) }
}

test "a failure is repeated in each menu but not in a dance, until a save works" {
  tab = open_briefing()
  tab.set_frame_rate(2)
  tab.set_storage_full(true)
  wade_in(tab)
  wait(62s)
  tab.press("space")
  expect last_said().starts_with("The Nursery.") and last_said().contains("couldn't be saved")
  wade_in(tab)
  expect last_said() == ""
  tab.set_storage_full(false)
  wait(80s)
  expect not last_said().contains("saved") and tab.count(role(:alert)) == 0
  tab.reload()
  tab.press("space")
  expect last_said().starts_with("Salt Mirror.")
}

test "R on the title reads it, and says how to begin" {
  open_tab("/").press("r")
  expect last_said().starts_with("Stamp now, eat later. A rhythm game played by ear.")
  expect last_said().contains("Press Space to begin.")
}
