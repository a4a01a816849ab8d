import json
import test_tabs { BrowserTab, css, open_tab, wait }
import ./beats { time_of }
import ./lagoon { Lagoon }
import ./page_helpers {
  Ears, counts, dance_to_the_end, heading, last_said, one_beat, open_briefing, perform,
  saved_season, wade_in, wait_for_summary,
}
import ./page_player { Player }
import ./players { dips_on, season_of, stamps_on, times_of }

with test_tabs, Speaker = Ears {}

test "README.md's first dance eats a shrimp" {
  tab = open_tab("/")
  tab.press("space")
  expect last_said().starts_with("First Light.")
  var player = Player(tab)
  player.perform(stamps_on([0]) + dips_on([2]))
  player.wait_until(time_of(2) + 300)
  expect counts(tab) == "Eaten 1, Fed 0, Missed 0"

  sent = player.sent()
  knocks = times_of(sent, sound => sound is :pulse(_))
  expect times_of(sent, sound => sound is :splash(_, _, :shrimp)) == [knocks[4]]
  expect times_of(sent, sound => sound is :surfacing(_, _)) == [knocks[5] + 280]
  expect times_of(sent, sound => sound is :note(_, _, _) | :gulp(_)) == [knocks[6], knocks[6]]
}

test "a dip two beats after a stamp eats the shrimp, and one at any other time doesn't" {
  tab = open_briefing()
  wade_in(tab)
  perform(tab, "FJvvFv..J..v")
  expect counts(tab) == "Eaten 2, Fed 0, Missed 2"
}

test "the arrow keys and the pads play too, with one stamp for each press" {
  tab = open_briefing()
  wade_in(tab)
  tab.click("Left foot")
  wait(one_beat)
  tab.key_down("right")
  wait(one_beat)
  tab.key_repeat("right")
  tab.key_up("right")
  tab.click("Beak")
  wait(one_beat)
  tab.press("down")
  wait(one_beat * 4)
  expect counts(tab) == "Eaten 2, Fed 0, Missed 0"
}

test "leaving the chick's note alone feeds it, and dipping for it doesn't" {
  (ending, expected) = each(("..", "Eaten 0, Fed 1, Missed 0"), ("v.", "Eaten 0, Fed 0, Missed 1"))
  tab = open_briefing(season_of([(:first_light, "L.......")]))
  wade_in(tab)
  perform(tab, "..........F.{ending}")
  expect counts(tab) == expected
}

test "a morsel waits through a pause, and stamps in the count-in stir nothing" {
  tab = open_briefing()
  wade_in(tab)
  perform(tab, "F")
  tab.press("escape")
  perform(tab, "FJ......")
  expect heading(tab) == "Paused"
  perform(tab, "vFJFJ.v....")
  expect counts(tab) == "Eaten 1, Fed 0, Missed 0"
}

test "hiding the tab pauses, and leaving starts the lagoon afresh" {
  tab = open_briefing()
  wade_in(tab)
  perform(tab, "F.vF")
  tab.press("q")
  tab.hide()
  wait(5m)
  tab.show()
  expect heading(tab) == "Paused"
  tab.press("q")
  expect tab.is_disabled("The Nursery")
  wade_in(tab)
  perform(tab, "......")
  expect counts(tab) == "Eaten 0, Fed 0, Missed 0"
}

test "missing everything still opens the next lagoon, and a reload remembers that" {
  tab = open_briefing()
  tab.press("j")
  expect heading(tab) == "First Light"
  wade_in(tab)
  perform(tab, "FJF")
  wait(one_beat * 101)

  // This press comes too soon to skip the summary.
  tab.press("space")
  expect counts(tab) == "Eaten 0, Fed 0, Missed 3"
  wait(2s)
  tab.press("space")
  expect heading(tab) == "The Nursery"

  tab.reload()
  tab.click("Begin")
  expect heading(tab) == "The Nursery"
  expect tab.texts(css(".season button:not([disabled])")) == ["1", "2"]
  tab.press("f")
  expect heading(tab) == "First Light"
}

test "the summary's buttons and the pads are on the screen, on a laptop or a phone" {
  set_time_limit(120s)
  (width, height) = each((1280, 640), (360, 700), (844, 390))
  tab = open_briefing()
  tab.resize(width, height)
  tab.set_frame_rate(2)
  wade_in(tab)
  var boxes = tab.bounding_boxes(css(".pad"))
  wait(1m)
  boxes.append(tab.bounding_boxes(css(".choice")))
  expect boxes.size == 6
  expect boxes.all(box => box.x + box.width <= F64(width) and box.y + box.height <= F64(height))
}

test "a morsel that drifted off before a pause doesn't rise again in the count-in" {
  tab = open_briefing()
  wade_in(tab)
  perform(tab, "F..J")
  tab.press("escape")
  tab.press("space")
  expect tab.count(css(".rising")) == 1
}

test "a lagoon that you leave by Q teaches the chick nothing" {
  season = season_of([(:first_light, "L.......")])
  tab = open_briefing(season)
  wade_in(tab)
  perform(tab, "FJFJFJFJF")
  for key in ["escape", "q"] { tab.press(key) }
  expect tab.is_visible("Wade in") and tab.stored(:local, "season") == json.encode(season)
}

// The chick's splashes since call number `from`, written as the keys that would have made them.
fn chick_steps(from: Int) -> Text {
  var letters = ""
  for call in Speaker.play.calls[from..] {
    if call.args.sound is :splash(:chick, foot, _) {
      letters.add(if foot == :left { "F" } else { "J" })
    }
  }

  letters
}

test "a whole season on three keys ends with a solo of what was danced in each lagoon" {
  set_time_limit(120s)
  tab = open_briefing()
  tab.set_frame_rate(2)
  for phrases in [
    "F.......J.J.....", "FF......J.......", "JJJ.....F.......", "FJ......JF......",
    "F.F.F...JJ......",
  ] {
    wade_in(tab)
    perform(tab, phrases)
    wait(70s)
    tab.press("space")
  }

  tab.reload()
  tab.set_frame_rate(5)
  tab.press("space")
  before = Speaker.play.calls.size
  wade_in(tab)
  expect tab.is_visible("Your chick is dancing your steps from First Light.")
  perform(tab, "..v.............")
  expect tab.is_visible("Your chick is dancing your steps from The Nursery.")
  wait(1m)
  expect chick_steps(before) == ["F", "JJ", "FF", "J", "JJJ", "F", "FJ", "JF", "FFF", "JJ"].join("")
  expect counts(tab) == "Eaten 1, Fed 0, Missed 18"
}

test "a chick that never saw a stamp makes up no solo, and the page says why" {
  tab = open_briefing(season_of(Lagoon.all[..5].map(lagoon => (lagoon, "........"))))
  expect tab.has_text(css(".panel"), "Your chick has never seen you stamp")
  wade_in(tab)
  wait(10s)
  expect chick_steps(0) == "" and tab.is_visible("Fly home")
}

// Dances three phrases in First Light and one in The Nursery, and goes on to The Far Shore.
fn far_shore_after_four_phrases() -> BrowserTab {
  tab = open_briefing()
  var player = Player(tab)
  player.perform(stamps_on([0, 16, 17]) + stamps_on([8], foot: :right))
  player.finish_early_from(10360)
  tab.set_frame_rate(2)
  wait_for_summary(tab)
  for letters in ["..J", "", "", ""] {
    tab.press("space")
    dance_to_the_end(tab, letters: letters)
  }

  tab.press("space")
  tab
}

test "three phrases share the solo's ten, a tie goes to the earlier, and then you fly home" {
  set_time_limit(120s)
  tab = far_shore_after_four_phrases()
  lessons = saved_season(tab).lessons
  tab.set_frame_rate(5)
  var player = Player(tab)
  for phrase in 0..10 {
    player.wait_until(time_of(phrase * 8 + 4))
    lagoon = if phrase < 7 { "First Light" } else { "The Nursery" }
    expect tab.is_visible("Your chick is dancing your steps from {lagoon}.")
  }

  wait_for_summary(tab)
  expect times_of(player.sent(), sound => sound is :splash(:chick, :left, _))
    == [0, 8, 16, 24].map(time_of)
  expect times_of(player.sent(), sound => sound is :splash(:chick, :right, _))
    == [32, 40, 48, 58, 66, 74].map(time_of)

  expect last_said().ends_with("Fly home to First Light with Space, or press F to stay.")
  tab.press("space")
  expect heading(tab) == "First Light" and tab.is_visible("Wade in")
  expect tab.count(css(".season button:not([disabled])")) == 6
  expect lessons.size == 4 and saved_season(tab).lessons == lessons
  tab.reload()
  tab.press("space")
  expect heading(tab) == "The Far Shore" and tab.is_visible("Wade in")
}
