import test_tabs { BrowserTab, css, open_blank_tab, open_tab, wait }
import ./page_helpers { Ears, heading, last_said, open_briefing, wade_in }
import ./players { season_of }
import ./speaker { Speaker }

with test_tabs, Speaker = Ears {}

test "a delay sends the beat early, but not your own splash" {
  tab = open_briefing()
  tab.click("Settings")
  tab.type(css("input"), "150")
  tab.press_in("Done", "space")
  expect tab.is_visible("Wade in") and tab.count(css("dialog")) == 0
  wade_in(tab)
  tab.press("f")
  sent = Speaker.play.calls.map(call => (call.args.sound, call.args.page_time))
  first_beat = sent.filter(it => it.0 is :pulse(_))[4].1
  splash = sent.filter(it => it.0 is :splash(_, _, _))[0].1
  expect (splash - first_beat).is_near(150.0, 1.0)
}

test "a new season begins only once you've agreed to it" {
  tab = open_briefing(season_of([(:first_light, "L.......")]))
  tab.click("Settings")
  tab.click("Start a new season")
  tab.click("Cancel")
  tab.click("Done")
  expect heading(tab) == "The Nursery"
  tab.click("Settings")
  tab.click("Start a new season")
  tab.click("Start again")
  expect heading(tab) == "First Light" and tab.is_disabled("The Nursery")
}

const whole_question =
  "Start a new season? You'll have a new chick, which knows none of your steps."

test "Settings can be opened, used and left by ear" {
  tab = open_briefing(season_of([(:first_light, "L.......")]))
  (briefing, season) = (last_said(), tab.stored(:local, "season"))
  tab.press("s")
  expect last_said().starts_with("Settings.") and last_said().contains("delay, 0 milliseconds")
  tab.press("right")
  expect last_said() == "1 millisecond."
  tab.press("tab")
  expect last_said() == "Start a new season."
  tab.press("enter")
  expect last_said().starts_with(whole_question)
  for key in ["enter", "escape"] { tab.press(key) }
  expect last_said() == briefing and tab.stored(:local, "season") == season
  tab.press("space")
  tab.press("s")
  expect tab.is_visible("Pause") and tab.count(css("dialog")) == 0 and last_said() == ""
}

fn open_menu(screen: session.Screen) -> BrowserTab {
  tab = open_blank_tab()
  tab.store(:local, "season", `{"finished":["first_light"]}`)
  tab.visit("/")
  tab.set_frame_rate(2)
  if screen != :title { tab.press("space") }
  if screen is :paused | :summary { wade_in(tab) }
  if screen == :paused { tab.press("escape") }
  if screen == :summary { wait(80s) }
  tab
}

test "S works in every menu, and however Settings closes, that's read again and the keys work" {
  set_time_limit(120s)
  screen = each(session.Screen.title, :briefing, :paused, :summary)
  tab = open_menu(screen)
  tab.press("r")
  usual = last_said()
  expect screen == :summary or usual.contains("S opens Settings.")
  for way_out in ["tab tab enter", "tab tab space", "tab enter escape escape", "right escape"] {
    tab.press("s")
    expect last_said().starts_with(
      "Settings. Tab moves between the controls, Enter presses a button, and Escape leaves."
    )
    for key in way_out.words() { tab.press(key) }
    expect last_said() == usual and tab.is_focused(css("main"))
  }

  tab.press("space")
  expect tab.is_visible(if screen is :title | :summary { "Wade in" } else { "Pause" })
}

test "Tab goes round Settings and its question, and the voice names each control on the way" {
  tab = open_menu(:briefing)
  (way_in, controls) = each(("s", 3), ("s tab enter", 2))
  for key in way_in.words() { tab.press(key) }
  expect last_said().contains(tab.name_of(css(":focus")).cut(':').0)
  for key in ["tab", "shift+tab"] {
    var names = Set<Text>()
    for _ in 0..2 * controls {
      tab.press(key)
      name = Text(tab.name_of(css("dialog :focus")).cut(':').0)
      expect last_said().starts_with(name)
      names.add(name)
    }

    expect names.size == controls
  }
}

test "the voice reads every key that Settings lists" {
  tab = open_menu(:briefing)
  tab.click("Settings")
  (labels, keys) = (tab.texts(css(".shortcuts dt")), tab.texts(css(".shortcuts dd")))
  expect keys.has("S")
  for i, label in labels {
    expect last_said().contains("{label}: {keys[i].lower_ascii()}")
  }
}

test "the question is read each time that it's asked, and a new season can be begun by ear" {
  tab = open_menu(each(session.Screen.title, :briefing, :paused))
  for key in ["s", "tab"] { tab.press(key) }
  for way_back in ["escape", "enter"] {
    tab.press("enter")
    expect last_said().starts_with(whole_question)
    tab.press(way_back)
    expect last_said() == "Start a new season."
  }

  for key in ["enter", "tab", "enter"] { tab.press(key) }
  expect last_said().starts_with("First Light.") and tab.is_disabled("The Nursery")
  tab.press("space")
  expect tab.is_visible("Pause") and tab.is_focused(css("main"))
}

test "with the voice off, Settings stays silent" {
  tab = open_menu(:briefing)
  tab.press("v")
  before = Speaker.say.calls.size
  tab.set_storage_full(each(false, true))
  for key in ["s", "right", "tab", "enter", "tab"] { tab.press(key) }
  expect tab.is_focused("Start again")
  for key in ["escape", "escape"] { tab.press(key) }
  expect Speaker.say.calls.size == before
}

fn expect_no_voice_and_delay_of_120(tab: BrowserTab) {
  expect tab.attribute("Voice", "aria-pressed") == "false" and last_said() == ""
  tab.press("s")
  expect tab.has_text(css("dialog"), "Headphone delay: 120 ms")
}

test "a new season leaves your eyes, the voice and the delay alone, and a reload opens your eyes" {
  tab = open_briefing(season_of([(:first_light, "L......."), (:nursery, "L.......")]))
  tab.store(:local, "preferences", `{"delay":120}`)
  for key in ["v", "e", "s", "tab", "enter", "tab", "enter"] { tab.press(key) }
  expect heading(tab) == "First Light" and tab.is_disabled("The Nursery")
  expect tab.count(css(".eyes-shut")) == 1
  expect_no_voice_and_delay_of_120(tab)
  tab.reload()
  expect tab.count(css(".eyes-shut")) == 0
  expect_no_voice_and_delay_of_120(tab)
}

test "with nothing saved there's no other lagoon to choose, and no new season to start" {
  tab = open_tab("/")
  tab.press("space")
  expect not tab.has_text(css(".panel"), "choose") and not last_said().contains("choose")
  expect last_said().ends_with("S opens Settings.")
  tab.press("s")
  expect tab.is_disabled("Start a new season")
  tab.press("tab")
  expect tab.is_focused("Done") and last_said() == "Done."
  tab.press("tab")
  expect tab.is_focused(css("input"))
    and last_said().starts_with("Headphone delay, 0 milliseconds.")
}
