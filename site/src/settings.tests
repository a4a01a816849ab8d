import test_tabs { BrowserTab, becomes_true, css, open_blank_tab, wait }
import ./players { season_of }
import ./speaker { Speaker }
import ./page_helpers { Ears, heading, last_said, one_beat, open_briefing, perform, wade_in }

with test_tabs, Speaker = Ears {}

test "steadily late stamps bring an offer to match them, which can be taken only once" {
  tab = open_briefing()
  wade_in(tab)
  wait(200ms)
  perform(tab, "FJFJFJFJ")
  tab.press("escape")
  expect tab.is_visible("Match my timing")
  tab.press("t")
  tab.press("t")
  expect not tab.is_visible("Match my timing")
  tab.press("q")
  tab.reload()
  tab.click("Settings")
  expect tab.has_text(css("dialog"), "Headphone delay: 200 ms")
}

test "the offer is spoken, and taking it corrects the delay that you already had" {
  tab = open_briefing()
  tab.store(:local, "preferences", `{"delay":250}`)
  wade_in(tab)
  wait(460ms)
  perform(tab, "FJFJFJFJ")
  tab.press("escape")
  expect last_said().ends_with("running 100 milliseconds early. Press J to match your timing.")
  tab.click("Match my timing")
  tab.click("Settings")
  expect tab.has_text(css("dialog"), "Headphone delay: 150 ms")
}

fn paused_after_stamping(late: Int, delay: Int) -> BrowserTab {
  tab = open_briefing()
  tab.store(:local, "preferences", "\{\"delay\":{delay}}")
  wade_in(tab)
  wait(Duration.from_ms(560 + late))
  perform(tab, "FJFJFJFJ")
  tab.press("escape")
  tab
}

test "there's no offer to lengthen the longest delay" {
  expect not paused_after_stamping(each(50, 69), longest_delay).is_visible("Match my timing")
}

test "an offer is made whenever the delay has room to move, and taking it ends it" {
  (late, delay, matched) = each(
    (100, -100, 0),
    (70, 349, 350),
    (69, 350, 350),
    (-100, 350, 250),
    (-70, -70, -100),
    (-40, -100, -100),
    // These would call for more than 419 or less than -140, so they're read the other way.
    (100, 349, -100),
    (100, 350, -100),
    (-100, -99, 350),
    (-100, -100, 350),
  )
  tab = paused_after_stamping(late, delay)
  expect tab.is_visible("Match my timing") == (matched != delay)
  tab.press("t")
  expect not tab.is_visible("Match my timing")
  tab.click("Settings")
  expect tab.has_text(css("dialog"), "Headphone delay: {matched} ms")
}

fn saved_delay_is(tab: BrowserTab, ms: Int) -> Bool {
  (tab.stored(:local, "preferences") else "").ends_with("\"delay\":{ms}\}")
}

test "stamps are read as early or late, whichever calls for a delay from -140 to 419" {
  (delay, late, reading, matched) = each(
    (250, -250, "250 milliseconds early", 0),
    (350, -350, "350 milliseconds early", 0),
    (0, 250, "250 milliseconds late", 250),
    (0, 380, "380 milliseconds late", 350),
    (-100, 490, "490 milliseconds late", 350),
    (0, -140, "140 milliseconds early", -100),
    (0, -141, "419 milliseconds late", 350),
  )
  tab = paused_after_stamping(late, delay)
  expect last_said().ends_with("Your stamps are running {reading}. Press J to match your timing.")
  expect tab.has_text(css(".panel"), "Your stamps are running {reading}.")
  tab.press("t")
  expect saved_delay_is(tab, matched) and last_said().starts_with("Your timing is matched.")
}

test "the right foot's pad takes the offer in a pause, but not while you may still be dancing" {
  tab = open_briefing()
  wade_in(tab)
  wait(200ms)
  perform(tab, "FJFJFJF")
  tab.press("j")
  wait(280ms)
  tab.press("escape")
  wait(1s)
  tab.press("j")
  expect tab.is_visible("Match my timing") and tab.stored(:local, "preferences") is none
  wait(1s)
  tab.tap("Right foot")
  expect saved_delay_is(tab, 200) and last_said().starts_with("Your timing is matched")
  expect heading(tab) == "Paused" and not tab.is_visible("Match my timing")
}

test "on a summary, J takes the offer and stays, and J again flies on" {
  tab = open_briefing()
  tab.set_frame_rate(2)
  wade_in(tab)
  wait(200ms)
  perform(tab, "FJFJFJFJ")
  expect becomes_true(1m, () => tab.is_visible("Fly on"))
  wait(2s)
  tab.press("j")
  expect saved_delay_is(tab, 200) and tab.is_visible("Fly on")
  tab.press("j")
  expect heading(tab) == "The Nursery"
}

// Returns within 100 ms of the start of the pause or the summary.
fn stopped_after_stamping(late: Duration, is_paused: Bool) -> BrowserTab {
  tab = open_briefing()
  tab.set_frame_rate(2)
  wade_in(tab)
  wait(late)
  perform(tab, "FJFJFJFJ")
  if is_paused {
    // The wait has to begin again with each pause.
    tab.press("escape")
    wait(5s)
    for key in ["space", "escape"] { tab.press(key) }
  } else {
    wait(one_beat * 94 - late)
    tab.set_frame_rate(30)
    wait(one_beat + 250ms)
  }

  tab
}

test "each way of moving the right foot takes an offer on either screen, after 1.5 seconds" {
  (is_paused, way) = (each(true, false), each("j", "right", "Right foot"))
  tab = stopped_after_stamping(200ms, is_paused)
  (usual, offer) = last_said().cut_text(" Your stamps are running 200 milliseconds late. ")
  expect offer == "Press J to match your timing." and tab.texts(css(".hint kbd")) == ["J"]
  for (time, is_taken) in [(1400ms, false), (110ms, true)] {
    wait(time)
    if way == "Right foot" { tab.press_in(way, "enter") } else { tab.press(way) }
    expect saved_delay_is(tab, 200) == is_taken and tab.is_visible("Match my timing") != is_taken
    expect tab.is_visible(if is_paused { "Carry on" } else { "Fly on" })
  }

  expect last_said() == "Your timing is matched. {usual}"
}

test "T and the button take an offer at once, and only that pause says so" {
  tab = stopped_after_stamping(200ms, true)
  if each(true, false) { tab.press("t") } else { tab.click("Match my timing") }
  expect saved_delay_is(tab, 200) and last_said().starts_with("Your timing is matched. Paused.")
  for key in ["space", "escape"] { tab.press(key) }
  expect last_said().starts_with("Paused.")
}

test "the left foot and the beak take no timing offer, and without one the right foot sets nothing" {
  (late, is_paused, key, button) = each(
    (200ms, true, "f", "Pause"),
    (200ms, true, "space", "Pause"),
    (200ms, false, "f", "Wade in"),
    (200ms, false, "space", "Wade in"),
    (40ms, true, "j", "Carry on"),
    (40ms, false, "j", "Wade in"),
  )
  tab = stopped_after_stamping(late, is_paused)
  wait(2s)
  tab.press(key)
  expect tab.is_visible(button) and tab.stored(:local, "preferences") is none
}

test "a delay sends the beat early, but not your own splash" {
  tab = open_briefing()
  tab.click("Settings")
  tab.type(css("input"), "150")
  tab.press_in("Done", "space")
  expect tab.is_visible("Wade in") and tab.count(css("dialog")) == 0
  wade_in(tab)
  tab.press("f")
  sent = Speaker.play.calls.map(call => (call.args.sound, call.args.page_time))
  first_beat = sent.filter(it => it.0 is :pulse(_))[4].1
  splash = sent.filter(it => it.0 is :splash(_, _, _))[0].1
  expect (splash - first_beat).is_near(150.0, 1.0)
}

test "a new season begins only once you've agreed to it" {
  tab = open_briefing(season_of([(:first_light, "L.......")]))
  tab.click("Settings")
  tab.click("Start a new season")
  tab.click("Cancel")
  tab.click("Done")
  expect heading(tab) == "The Nursery"
  tab.click("Settings")
  tab.click("Start a new season")
  tab.click("Start again")
  expect heading(tab) == "First Light" and tab.is_disabled("The Nursery")
}

test "a saved phrase of the wrong length starts a fresh season, and breaks nothing" {
  tab = open_blank_tab()
  tab.store(
    :local,
    "season",
    `{"finished":["first_light"],"lessons":[{"lagoon":"first_light","phrase":["left"]}]}`,
  )
  tab.visit("/")
  tab.press("space")
  expect heading(tab) == "First Light"
}

const whole_question =
  "Start a new season? You'll have a new chick, which knows none of your steps."

test "Settings can be opened, used and left by ear" {
  tab = open_briefing(season_of([(:first_light, "L.......")]))
  (briefing, season) = (last_said(), tab.stored(:local, "season"))
  tab.press("s")
  expect last_said().starts_with("Settings.") and last_said().contains("delay, 0 milliseconds")
  tab.press("right")
  expect last_said() == "1 millisecond."
  tab.press("tab")
  expect last_said() == "Start a new season."
  tab.press("enter")
  expect last_said().starts_with(whole_question)
  for key in ["enter", "escape"] { tab.press(key) }
  expect last_said() == briefing and tab.stored(:local, "season") == season
  tab.press("space")
  tab.press("s")
  expect tab.is_visible("Pause") and tab.count(css("dialog")) == 0 and last_said() == ""
}

fn open_menu(screen: session.Screen) -> BrowserTab {
  tab = open_blank_tab()
  tab.store(:local, "season", `{"finished":["first_light"]}`)
  tab.visit("/")
  tab.set_frame_rate(2)
  if screen != :title { tab.press("space") }
  if screen is :paused | :summary { wade_in(tab) }
  if screen == :paused { tab.press("escape") }
  if screen == :summary { wait(80s) }
  tab
}

test "S works in every menu, and however Settings closes, that's read again and the keys work" {
  set_time_limit(120s)
  screen = each(session.Screen.title, :briefing, :paused, :summary)
  tab = open_menu(screen)
  tab.press("r")
  usual = last_said()
  expect screen == :summary or usual.contains("S opens Settings.")
  for way_out in ["tab tab enter", "tab tab space", "tab enter escape escape", "right escape"] {
    tab.press("s")
    expect last_said().starts_with(
      "Settings. Tab moves between the controls, Enter presses a button, and Escape leaves."
    )
    for key in way_out.words() { tab.press(key) }
    expect last_said() == usual and tab.is_focused(css("main"))
  }

  tab.press("space")
  expect tab.is_visible(if screen is :title | :summary { "Wade in" } else { "Pause" })
}

test "Tab goes round Settings and its question, and the voice names each control on the way" {
  tab = open_menu(:briefing)
  (way_in, controls) = each(("s", 3), ("s tab enter", 2))
  for key in way_in.words() { tab.press(key) }
  expect last_said().contains(tab.name_of(css(":focus")).cut(':').0)
  for key in ["tab", "shift+tab"] {
    var names = Set<Text>()
    for _ in 0..2 * controls {
      tab.press(key)
      name = Text(tab.name_of(css("dialog :focus")).cut(':').0)
      expect last_said().starts_with(name)
      names.add(name)
    }

    expect names.size == controls
  }
}

test "the voice reads every key that Settings lists" {
  tab = open_menu(:briefing)
  tab.click("Settings")
  (labels, keys) = (tab.texts(css(".shortcuts dt")), tab.texts(css(".shortcuts dd")))
  expect keys.has("S")
  for i, label in labels {
    expect last_said().contains("{label}: {keys[i].lower_ascii()}")
  }
}

test "the question is read each time that it's asked, and a new season can be begun by ear" {
  tab = open_menu(each(session.Screen.title, :briefing, :paused))
  for key in ["s", "tab"] { tab.press(key) }
  for way_back in ["escape", "enter"] {
    tab.press("enter")
    expect last_said().starts_with(whole_question)
    tab.press(way_back)
    expect last_said() == "Start a new season."
  }

  for key in ["enter", "tab", "enter"] { tab.press(key) }
  expect last_said().starts_with("First Light.") and tab.is_disabled("The Nursery")
  tab.press("space")
  expect tab.is_visible("Pause") and tab.is_focused(css("main"))
}

test "with the voice off, Settings stays silent" {
  tab = open_menu(:briefing)
  tab.press("v")
  before = Speaker.say.calls.size
  tab.set_storage_full(each(false, true))
  for key in ["s", "right", "tab", "enter", "tab"] { tab.press(key) }
  expect tab.is_focused("Start again")
  for key in ["escape", "escape"] { tab.press(key) }
  expect Speaker.say.calls[before..].all(call => call.args.words == "")
}
