import test_tabs { BrowserTab, css, wait }
import ./drill { Drill }
import ./page_helpers {
  Ears, counts, heading, last_said, one_beat, open_briefing, perform, wade_in, wait_for_summary,
}
import ./players { season_of }
import ./speaker { Speaker }

with test_tabs, Speaker = Ears {}

test "F and J choose among the open lagoons, as the voice says, and stop at the last" {
  tab = open_briefing(season_of([(:first_light, "L.......")]))
  for (key, title, keys) in [
    ("f", "First Light", "J chooses"), ("j", "The Nursery", "F and J choose"),
    ("j", "The Nursery", "F and J choose"),
  ] {
    tab.press(key)
    expect heading(tab) == title and last_said().starts_with(title)
    expect last_said().ends_with("{keys} another lagoon.")
    expect tab.is_visible("F and J to choose")
  }
}

test "the buttons pause and carry on, and leave" {
  tab = open_briefing()
  wade_in(tab)
  perform(tab, "F")
  tab.click("Pause")
  tab.click("Carry on")
  wait(one_beat * 5)
  perform(tab, ".v.")
  expect counts(tab) == "Eaten 1, Fed 0, Missed 0"
  tab.click("Pause")
  tab.click("Leave")
  expect tab.is_visible("Wade in")
}

test "from a summary, F or Again stays in the lagoon, and J flies on" {
  (choice, title) = each(("f", "First Light"), ("Again", "First Light"), ("j", "The Nursery"))
  tab = open_briefing()
  tab.set_frame_rate(2)
  wade_in(tab)
  wait(65s)
  if choice == "Again" { tab.click(choice) } else { tab.press(choice) }
  expect heading(tab) == title and tab.is_visible("Wade in")
}

fn expect_choices_in_view(tab: BrowserTab) {
  for (width, height) in [(1280, 640), (360, 700), (844, 390)] {
    tab.resize(width, height)
    panel = tab.bounding_box(css(".panel"))
    lowest = tab.bounding_boxes(css(".choice")).max_by(box => box.y) else panic("no choices")
    expect lowest.y + lowest.height <= panel.y + panel.height
  }

  // The smallest phone has to scroll, but has its whole width.
  tab.resize(320, 520)
  expect tab.bounding_box(css(".panel")).width == 320.0
}

test "the wordiest briefings and summaries show their buttons without scrolling" {
  set_time_limit(120s)
  tab = open_briefing()
  tab.set_frame_rate(2)
  expect_choices_in_view(tab)
  wade_in(tab)
  perform(tab, "F")
  wait_for_summary(tab)
  expect tab.count(css(".advice")) == 1
  expect_choices_in_view(tab)

  tab.press("p")
  for drill in Drill.all {
    tab.click("{drill.title} drill")
    expect_choices_in_view(tab)
  }

  wade_in(tab)
  perform(tab, "vvvvv")
  wait_for_summary(tab)
  expect_choices_in_view(tab)
}

fn expect_whole_panel_in_view(tab: BrowserTab) {
  panel = tab.bounding_box(css(".panel"))
  for box in tab.bounding_boxes(css(".panel > *, .panel button")) {
    expect box.y + box.height <= panel.y + panel.height - 8.0
    expect box.x + box.width <= panel.x + panel.width - 8.0
  }
}

test "on a phone held sideways, each drill's briefing fits without scrolling" {
  set_time_limit(120s)
  tab = open_briefing()
  tab.resize(each(800, 844), 390)
  tab.press("p")
  for _ in Drill.all {
    expect_whole_panel_in_view(tab)
    tab.press("j")
  }
}

test "a pause's three buttons fit without scrolling, even with the timing offer" {
  set_time_limit(120s)
  tab = open_briefing()
  wade_in(tab)
  wait(200ms)
  perform(tab, "FJFJFJFJ")
  tab.press("escape")
  for (width, height) in [(1280, 640), (360, 700), (320, 520), (800, 390)] {
    tab.resize(width, height)
    expect tab.count(css(".choice")) == 3 and tab.is_visible("Match my timing")
    expect_whole_panel_in_view(tab)
  }
}
