// Finishing early on the page: the offer, the short closing, and what's kept. Its rules are
// tested in early_finish_rules.tests.
import test_tabs { BrowserTab, css, role, wait }
import ./beats { time_of }
import ./game { Move }
import ./lagoon { Lagoon }
import ./page_helpers {
  Ears, counts, heading, last_said, open_briefing, open_drill, panel_text, saved_season,
}
import ./page_player { Player }
import ./phrase { written }
import ./players { dips_on, season_of, stamps_on, times_of }
import ./season { Lesson, Season }
import ./sounds { Sound }
import ./speaker { Speaker }

with test_tabs, Speaker = Ears {}

// The beats of the sounds that have been sent since the latest count-in began.
fn beats_of(player: Player, is_wanted: fn(Sound) -> Bool) -> List<F64> {
  times_of(player.sent(), is_wanted).map(time => F64(time) / 560.0)
}

// Dances on to the summary, and waits until the three keys work there.
fn expect_ending(edit player: Player, gong: Int, last_beat: Int) {
  player.hurry_to(time_of(last_beat) + 140)
  expect player.tab.count(css(".is-playing")) == 1
  player.hurry_to(time_of(last_beat) + 400)
  expect player.tab.count(css(".is-summary")) == 1
  expect beats_of(player, sound => sound is :gong(_)) == [F64(gong)]
  expect beats_of(player, sound => sound is :pulse(_)).last() == F64(last_beat)
  wait(2s)
}

fn paused_in_second_phrase() -> Player {
  var player = Player(open_briefing())
  player.perform(stamps_on([0, 4, 8]) + dips_on([2, 6]))
  player.pause_at(5320)
  player
}

fn voice_calls() -> Int { Speaker.say.calls.size + Speaker.stop_speaking.calls.size }

fn expect_no_offer(tab: BrowserTab) {
  expect last_said() == "Paused. Press Space to carry on, or Q to leave. S opens Settings."
  expect not tab.is_visible("Finish early")
  wait(2s)
  before = (tab.screen(), Speaker.play.calls.size, voice_calls())
  tab.press("f")
  expect (tab.screen(), Speaker.play.calls.size, voice_calls()) == before
}

test "with eyes shut you hear the offer, take it, and the chick keeps the phrases that you danced" {
  var player = paused_in_second_phrase()
  tab = player.tab
  tab.press("e")
  expect last_said().contains("F to finish early") and tab.is_visible("Finish early")
  wait(2s)
  player.count_in(each("f", "left"))
  expect beats_of(player, sound => sound is :pulse(_)) == [6.0, 7.0, 8.0, 9.0, 10.0]
  player.perform(dips_on([10, 17]) + stamps_on([15, 16], foot: :right))
  expect_ending(edit player, 16, 19)
  expect beats_of(player, sound => sound is :splash(_, _, _) | :slosh(_, _)) == [15.0]
  expect last_said().contains("You ate 4, fed 0 and missed 0. Fly on to The Nursery")
  expect counts(tab) == "Eaten 4, Fed 0, Missed 0" and tab.count(css(".advice")) == 0

  tab.reload()
  tab.press("space")
  expect heading(tab) == "The Nursery"
  expect saved_season(tab).lessons
    == ["L...L...", "L......R"].map(it => Lesson { lagoon: :first_light, phrase: written(it) })
}

test "with the voice off, a screen reader is given the offer" {
  tab = open_briefing()
  for key in ["v", "space", "escape"] { tab.press(key) }
  expect tab.has_text(role(:status), "F to finish early")
}

test "half a second into a pause F does nothing, and the dance runs its full length" {
  var player = paused_in_second_phrase()
  wait(500ms)
  player.tab.press("f")
  wait(2s)
  expect heading(player.tab) == "Paused"
  player.count_in("space")
  expect_ending(edit player, 96, 103)
}

test "the button finishes early at any time" {
  var player = paused_in_second_phrase()
  wait(500ms)
  player.count_in("Finish early")
  expect_ending(edit player, 16, 19)
}

test "the left foot waits 1.5 seconds in each pause, and does nothing behind Settings" {
  tab = open_briefing()
  for key in ["space", "escape"] { tab.press(key) }
  wait(2s)
  for key in ["s", "f"] { tab.press(key) }
  tab.click("Done")
  expect tab.is_visible("Finish early")
  for key in ["space", "escape"] { tab.press(key) }
  for (time, is_taken) in [(1490ms, false), (20ms, true)] {
    wait(time)
    tab.press("f")
    expect tab.is_visible("Finish early") != is_taken
  }
}

test "finishing early without a stamp opens the next lagoon, and teaches nothing" {
  (paused_at, gong) = each((-1500, 8), (3640, 8), (4200, 16), (50680, 96))
  var player = Player(open_briefing())
  player.finish_early_from(paused_at)
  expect_ending(edit player, gong, gong + 3)
  player.tab.press("space")
  expect heading(player.tab) == "The Nursery" and saved_season(player.tab).lessons == []
}

fn seeds_in_the_nursery() -> Player {
  var player = Player(open_briefing(season_of([(:first_light, "L.......")])))
  player.finish_early_from(19320, control: "Left foot")
  player.perform(stamps_on([36, 39]))
  player
}

test "the left pad finishes early, and seeds are fed and eaten in the short closing" {
  var player = seeds_in_the_nursery()
  player.perform(dips_on([43]))
  expect_ending(edit player, 40, 43)
  expect beats_of(player, sound => sound is :peep) == [39.0, 39.5]
  expect beats_of(player, sound => sound is :note(_, _, _)) == [40.0, 43.0]
  expect counts(player.tab) == "Eaten 1, Fed 1, Missed 0"
  player.tab.press("space")
  expect heading(player.tab) == "Salt Mirror"
}

test "Slow Mud passes early and saves nothing, and waits for a snail from just before the gong" {
  (stirred, last_beat) = each((16, 27), (23, 29))
  var player = Player(open_drill(:slow_mud))
  before = player.tab.stored(:local, "season")
  presses =
    stamps_on([0, stirred]) + stamps_on([0, stirred], foot: :right) + dips_on([4, stirred + 6])
  player.perform(presses.filter(it => it.1 < 9240))
  player.finish_early_from(9240)
  player.perform(presses.filter(it => it.1 > 9240))
  expect_ending(edit player, 24, last_beat)
  expect beats_of(player, sound => sound is :note(_, :snail, _)) == List.filled(2, F64(stirred + 6))
  expect panel_text(player.tab).ends_with("You passed.")
  expect counts(player.tab) == "Eaten 4, Fed 0, Missed 0"
  expect player.tab.stored(:local, "season") == before
}

test "an early try falls short of its usual goal, and the next is of full length" {
  var player = Player(open_drill(:feet))
  player.perform(stamps_on([0, 1, 2, 3, 4, 5, 6]))
  player.finish_early_from(3640)
  expect_ending(edit player, 8, 11)
  expect last_said().starts_with("You fell short, with 7 beats of 8.")
  player.count_in("space")
  expect_ending(edit player, 32, 39)
}

test "pausing again offers nothing and keeps the choice, and Q then keeps nothing" {
  var player = paused_in_second_phrase()
  tab = player.tab
  wait(2s)
  player.count_in("f")
  player.pause_at(7000)
  expect_no_offer(tab)
  if each(false, true) {
    tab.press("q")
    expect tab.is_disabled("The Nursery") and saved_season(tab) == Season()
    player.count_in("space")
    expect_ending(edit player, 96, 103)
  } else {
    player.count_in("space")
    expect_ending(edit player, 16, 19)
  }
}

test "there's no offer in The Far Shore, or once your feet are resting" {
  (finished, paused_at) = each((5, -1500), (5, 5320), (0, 53480), (0, 54600))
  season = season_of(Lagoon.all[..finished].map(lagoon => (lagoon, "L.......")))
  var player = Player(open_briefing(season))
  player.pause_at(paused_at)
  expect_no_offer(player.tab)
}

test "the ribbon, the caption and the wreath all go by the early gong" {
  var player = paused_in_second_phrase()
  tab = player.tab
  expect tab.count(css(".last-bar")) == 0 and tab.texts(css(".suggested text")) == ["J", "F", "J"]
  player.count_in("Finish early")
  player.hurry_to(time_of(10))
  expect tab.count(css(`[transform="translate(832 0)"] > .last-bar`)) == 1
  expect tab.count(css(".last-bar")) == 1 and tab.texts(css(".suggested text")) == ["J"]
  player.hurry_to(time_of(16))
  expect tab.is_visible("Rest your feet, and catch what's still rising.")
  expect_ending(edit player, 16, 19)

  // The shrimp that you missed came on beat 10 of 20, at the bottom of a circle of radius 66.
  expect tab.attribute(css(".fate-missed .berry"), "cy")?.to_float()?.round() == 66.0
}

test "the chick trills for a note that it's fed on the very last beat" {
  var player = Player(open_briefing(season_of([(:first_light, "L.......")])))
  player.finish_early_from(19320)
  player.perform(stamps_on([39]))
  expect_ending(edit player, 40, 43)
  expect counts(player.tab) == "Eaten 0, Fed 1, Missed 0"
  expect beats_of(player, sound => sound is :trill) == [43.5]
}

test "a late dip for the very last beat's note is heard, and is called late" {
  (late, advice, sips) = each(
    (141, "You dipped late for 1 note.", 1),
    (279, "You dipped late for 1 note.", 1),
    (280, "You left 1 note of yours uneaten.", 0),
  )
  var player = seeds_in_the_nursery()
  player.perform([(Move.dip, time_of(43) + late)])
  player.hurry_to(time_of(43) + 400)
  expect counts(player.tab) == "Eaten 0, Fed 1, Missed 1" and last_said().contains(advice)
  expect beats_of(player, sound => sound is :sip).size == sips
}

test "a pause just after the very last note leads to the summary, and rings nothing twice" {
  var player = seeds_in_the_nursery()
  player.pause_at(time_of(43) + 260)
  expect_no_offer(player.tab)
  before = Speaker.play.calls.size
  player.tab.press("space")
  wait(3s)
  expect last_said().contains("You ate 0, fed 1 and missed 1.")
  expect Speaker.play.calls[before..].all(call => call.args.sound is :pulse(_))
}
