import json
import test_tabs { BoundingBox, BrowserTab, becomes_true, css, open_blank_tab, open_tab, wait }
import ./lagoon { Lagoon }
import ./page_helpers { Ears, open_briefing, perform, wade_in }
import ./players { season_of }
import ./sounds { Sound }
import ./speaker { Speaker }

with test_tabs, Speaker = Ears {}

const left_splash = Sound.splash(:you, :left, :shrimp)
const right_splash = Sound.splash(:you, :right, :shrimp)

// What your own feet and beak have been heard to do.
fn answers() -> List<Sound> {
  Speaker.play.calls
    .map(call => call.args.sound)
    .filter(sound => sound is :splash(:you, _, _) | :slosh(:you, _) | :sip | :gulp(_) | :sigh)
}

fn on_first_beat() -> BrowserTab {
  tab = open_briefing()
  wade_in(tab)
  tab
}

test "each key moves its own foot, or the beak, once as it goes down" {
  (key, answer) = each(
    ("f", left_splash),
    ("left", left_splash),
    ("j", right_splash),
    ("right", right_splash),
    ("space", Sound.sip),
    ("down", Sound.sip),
  )
  tab = on_first_beat()
  tab.key_down(key)
  expect answers() == [answer]
  tab.key_repeat(key)
  tab.key_up(key)
  expect answers() == [answer]
}

test "each pad moves its own foot, or the beak, once for a mouse, a finger or Enter" {
  (pad, answer) =
    each(("Left foot", left_splash), ("Right foot", right_splash), ("Beak", Sound.sip))
  tab = on_first_beat()
  tab.hover(pad)
  tab.pointer_down()
  expect answers() == [answer]
  tab.pointer_up()
  expect answers() == [answer]
  tab.tap(pad)
  expect answers() == [answer, answer]
  tab.press_in(pad, "enter")
  expect answers() == [answer, answer, answer]
}

test "Space is only the beak, even while a foot's pad has the focus" {
  on_first_beat().press_in("Left foot", "space")
  expect answers() == [:sip]
}

test "the browser's own shortcuts stamp nothing, but Shift doesn't get in the way" {
  tab = on_first_beat()
  for keys in ["ctrl+f", "meta+j", "alt+left", "g", "up", "shift+j"] { tab.press(keys) }
  expect answers() == [right_splash]
}

test "a press is judged by its own moment, to the millisecond, however old the last frame is" {
  late = each(-141, -140, 140, 141)
  tab = on_first_beat()
  wait(Duration.from_ms(560 + late))
  tab.press("f")
  expect answers() == [if late.abs() == 140 { left_splash } else { :slosh(:you, :left) }]
}

test "on a phone, the beak's pad carries on from a pause" {
  tab = on_first_beat()
  tab.resize(360, 700)
  tab.tap("Pause")
  tab.tap("Beak")
  expect tab.is_visible("Pause")
}

// A finger finds a pad by its place. The chick has no solo here, so the lagoon is a short one.
test "the pads stay where they are through every screen, with nothing over them" {
  set_time_limit(120s)
  (width, height) = each((360, 700), (320, 520), (844, 390), (768, 1024))
  season = season_of(Lagoon.all[..5].map(lagoon => (lagoon, "........")))
  tab = open_blank_tab()
  tab.store(:local, "season", json.encode(season))
  tab.resize(width, height)
  tab.visit("/")
  tab.set_frame_rate(2)
  places = uncovered_pads(tab)
  tab.tap("Beak")
  expect tab.is_visible("Wade in") and uncovered_pads(tab) == places
  tab.tap("Beak")
  expect tab.bounding_boxes(css(".pad")) == places
  tab.press("escape")
  expect tab.is_visible("Carry on") and uncovered_pads(tab) == places
  tab.tap("Beak")
  expect becomes_true(10s, () => tab.is_visible("Fly home"))

  // This finger was still dancing.
  tab.tap("Beak")
  expect tab.is_visible("Fly home") and uncovered_pads(tab) == places
}

fn uncovered_pads(tab: BrowserTab) -> List<BoundingBox> {
  panel = tab.bounding_box(css(".panel"))
  tab.bounding_boxes(css(".pad")).filter(pad => not pad.overlaps(panel))
}

// `point_at` fails the test if anything else is at that point.
fn point_all_over_the_pads(tab: BrowserTab) {
  for pad in ["Left foot", "Beak", "Right foot"] {
    box = tab.bounding_box(pad)
    for x in [6.0, box.width / 2.0, box.width - 6.0] {
      for y in [6.0, box.height / 2.0, box.height - 6.0] { tab.point_at(pad, x, y) }
    }
  }
}

test "a failed save leaves the pads clear, on the summary and in the next dance" {
  set_time_limit(120s)
  (width, height) = each((390, 800), (1280, 760))
  tab = open_briefing()
  tab.resize(width, height)
  tab.set_frame_rate(2)
  tab.set_storage_full(true)
  wade_in(tab)
  wait(62s)
  expect tab.has_text(css("body"), "couldn't be saved")
  point_all_over_the_pads(tab)
  tab.tap("Beak")
  wade_in(tab)
  expect tab.is_visible("Pause")
  point_all_over_the_pads(tab)
}

test "nothing covers a pad on a screen of any shape, even with two failures and an offer" {
  set_time_limit(120s)
  tab = open_briefing()
  tab.set_frame_rate(2)
  tab.set_storage_full(true)
  tab.press("v")
  wade_in(tab)
  wait(200ms)
  perform(tab, "FJFJFJFJ")
  wait(1m)
  expect tab.is_visible("Match my timing") and tab.has_text(css("body"), "couldn't be saved")
  for (width, height) in [
    (320, 520), (568, 320), (844, 390), (768, 1024), (1024, 530), (1280, 640),
  ] {
    tab.resize(width, height)
    point_all_over_the_pads(tab)
    expect uncovered_pads(tab).size == 3
  }
}

fn words_said() -> Text { Speaker.say.calls.map(call => call.args.words).join("") }

// A browser refuses to speak or to play anything until the first finger has been lifted.
test "the first touch is answered once the finger lifts" {
  tab = open_tab("/")
  tab.finger_down("Beak", 20.0, 20.0)
  expect words_said() == ""
  tab.finger_up()
  expect words_said().starts_with("First Light.")
}

test "whatever you touch on the title, you're greeted once, and only when sound is allowed" {
  tab = open_tab("/")
  tab.set_frame_rate(2)
  tab.finger_down(each("Left foot", "Beak", "Right foot", "Begin"), 20.0, 20.0)
  expect Speaker.play.calls.is_empty() and words_said() == ""
  tab.finger_up()
  expect Speaker.play.calls.size == 1 and words_said().starts_with("First Light.")
  expect tab.is_visible("Wade in")
}

// A key that's pressed while nothing has the focus is passed on to the page with a later time.
test "the focus is in the game whenever you dance, however you got there" {
  tab = open_tab("/")
  for step in each(
    "space,space",
    "Begin,Wade in",
    "space,space,Pause,space",
    "space,space,escape,Carry on",
    "space,space,escape,Finish early",
    "space,Voice,space",
    "space,Settings,Done,space",
  ).split(',') {
    if step is "space" | "escape" { tab.press(step) } else { tab.click(step) }
  }

  expect tab.is_visible("Pause") and tab.is_focused(css("main"))
}
