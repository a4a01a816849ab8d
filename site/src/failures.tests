// What's shown and said when a save fails.
import test_tabs { css, role, wait }
import ./page_helpers { Ears, last_said, open_briefing, perform, wade_in }
import ./players { season_of }
import ./speaker { Speaker }

with test_tabs, Speaker = Ears {}

test "a season that can't be saved is spoken of, in the same breath as the summary" {
  tab = open_briefing()
  tab.set_frame_rate(2)
  tab.set_storage_full(true)
  wade_in(tab)
  perform(tab, "F.v")
  wait(1m)
  expect last_said().contains("You ate 1, fed 0 and missed 0. Fly on to The Nursery with Space")
  expect last_said().contains("Your season couldn't be saved")
}

// A claim in app.stet lists all that can save.
type Save = finish | new_season | slider | timing | voice_off | voice_on | voice_in_dance

// Gives the last thing that the voice says afterward, and the failures that the page shows.
fn after_saving(save: Save, is_full: Bool) -> (Text, List<Text>) {
  tab = open_briefing(season_of([(:first_light, "L.......")]), browser: "{is_full}")
  tab.set_frame_rate(2)
  if save == :voice_on { tab.press("v") }
  tab.set_storage_full(is_full)
  if save is :finish | :timing | :voice_in_dance { wade_in(tab) }
  if save is :new_season | :slider { tab.click("Settings") }
  match save {
    :finish => wait(80s)
    :new_season => for button in ["Start a new season", "Start again"] { tab.click(button) }
    :slider => tab.type(css("input"), "150")
    :timing => {
      wait(200ms)
      perform(tab, "FJFJFJFJ")
      for key in ["escape", "t"] { tab.press(key) }
    }
    :voice_off | :voice_on | :voice_in_dance => tab.press("v")
  }

  wait(2s)
  (last_said(), tab.texts(role(:alert)))
}

test "whichever save fails, the voice says so after all that it usually says" {
  set_time_limit(120s)
  save = Save.all[each(0..Save.all.size)]
  (usual, usual_alerts) = after_saving(save, false)
  expect not usual.contains("saved") and usual_alerts == []

  (said, alerts) = after_saving(save, true)
  lost = if save is :finish | :new_season { "season" } else { "settings" }
  failure = "Your {lost} couldn't be saved, and will last only while this page is open."
  expect said == "{usual} {failure}"
  if save != :voice_in_dance { expect alerts.has(failure) }
}

test "a failure is repeated in each menu but not in a dance, until a save works" {
  tab = open_briefing()
  tab.set_frame_rate(2)
  tab.set_storage_full(true)
  wade_in(tab)
  wait(62s)
  tab.press("space")
  expect last_said().starts_with("The Nursery.") and last_said().contains("couldn't be saved")
  wade_in(tab)
  expect last_said() == ""
  tab.set_storage_full(false)
  wait(80s)
  expect not last_said().contains("saved") and tab.count(role(:alert)) == 0
  tab.reload()
  tab.press("space")
  expect last_said().starts_with("Salt Mirror.")
}
