// The ways into the practice pool, through it and out of it.
import test_tabs { BrowserTab, css, open_tab, wait }
import ./drill { Drill }
import ./game { Move }
import ./lagoon { Lagoon }
import ./page_helpers {
  Ears, counts, heading, last_said, open_briefing, open_drill, panel_text, perform, perform_at,
  saved_season, wade_in, wait_for_summary,
}
import ./page_player { sent_since }
import ./phrase { written }
import ./players { dips_on, season_of, stamps_on, times_of }
import ./season { Lesson }
import ./sounds { Cue }
import ./speaker { Speaker }

with test_tabs, Speaker = Ears {}

fn is_briefing(tab: BrowserTab, title: Str) -> Bool {
  heading(tab) == title and tab.is_visible("Wade in")
}

fn is_shown_and_said(tab: BrowserTab, sentence: Str) -> Bool {
  panel_text(tab).contains(sentence) and last_said().contains(sentence)
}

fn after_try(drill: Drill, presses: [(Move, Int)]) -> BrowserTab {
  tab = open_drill(drill)
  wade_in(tab)
  perform_at(tab, presses)
  tab
}

test "First Light's briefing says that the left foot opens the pool, and mentions Escape and R" {
  tab = open_briefing()
  expect is_shown_and_said(tab, "in the practice pool, press F, your left foot.")
  expect is_shown_and_said(tab, "Escape pauses a dance, and R repeats what was said.")
  tab.press("f")
  expect is_briefing(tab, "Feet")
}

test "P and the button open Feet from any lagoon's briefing, and Q and a button lead back" {
  (finished, uses_buttons) = (each(0, 1, 5, 6), each(false, true))
  tab = open_briefing(season_of(Lagoon.all[..finished].map(lagoon => (lagoon, "L......."))))
  furthest = heading(tab)
  expect last_said().contains("practice pool")
  if finished > 0 { tab.press("f") }
  if uses_buttons { tab.click("Practice") } else { tab.press("p") }
  expect is_briefing(tab, "Feet")
  tab.click("Chick drill")
  expect is_briefing(tab, "Chick")
  if uses_buttons { tab.click("Leave the pool") } else { tab.press("q") }
  expect is_briefing(tab, furthest)
}

test "P does nothing on the title, in a dance, in a pause, in Settings or in the pool" {
  tab = open_tab("/")
  for key in each("", "space space", "space space escape", "space s", "space f j").words() {
    tab.press(key)
  }

  before = tab.screen()
  tab.press("p")
  expect tab.screen() == before
}

test "the feet choose any drill, and going on from the last leaves the pool" {
  tab = open_drill(:feet, season: season_of([(:first_light, "L.......")]))
  for (key, title) in [
    ("f", "Feet"), ("j", "Beak"), ("j", "Slow Mud"), ("j", "Chick"), ("j", "Round"), ("f", "Chick"),
    ("j", "Round"), ("j", "The Nursery"),
  ] {
    tab.press(key)
    expect is_briefing(tab, title)
  }
}

fn seven_beats_and(last: Int) -> List<(Move, Int)> {
  stamps_on([0, 1, 2, 3, 4, 5, 6]) + stamps_on([6], foot: :right) + [(Move.stamp(:left), last)]
}

test "seven beats fall short in Feet, Space counts you in again, and eight pass" {
  tab = after_try(:feet, seven_beats_and(4200))
  expect is_shown_and_said(tab, "You fell short, with 7 beats of 8.")
  expect is_shown_and_said(tab, "You made 1 stamp between beats. Listen for the knock")
  expect last_said()
    .ends_with("Try again with Space, or press F to hear the sounds again. Go on to Beak with J.")
  wade_in(tab)
  expect tab.is_visible("Stamp on eight different beats.")
  perform_at(tab, seven_beats_and(4060))
  expect panel_text(tab).ends_with("You passed.") and counts(tab) == "Eaten 0, Fed 0, Missed 9"
  expect last_said()
    == "You passed. You ate 0, fed 0 and missed 9. "
      + "Go on to Beak with Space, or press F to hear the sounds again."
  tab.press("space")
  expect is_briefing(tab, "Beak")
}

test "from a try's summary F returns to its briefing and J goes on, as do the buttons" {
  (last, choice, title) = each(
    (4060, "f", "Feet"),
    (4060, "j", "Beak"),
    (4060, "Go on", "Beak"),
    (4200, "f", "Feet"),
    (4200, "j", "Beak"),
    (4200, "Sounds", "Feet"),
    (4200, "Go on", "Beak"),
  )
  tab = after_try(:feet, seven_beats_and(last))
  if choice.size == 1 { tab.press(choice) } else { tab.click(choice) }
  expect is_briefing(tab, title)
}

test "a try in which you do nothing says all that fell short, and can be tried again" {
  (drill, short) = each(
    (Drill.feet, "0 beats of 8"),
    (Drill.beak, "0 eaten of 4"),
    (Drill.slow_mud, "0 seeds eaten of 2, and 0 snails eaten of 2"),
    (Drill.chick, "0 eaten of 2, and 0 fed of 2"),
    (Drill.round, "no phrase danced as the flock calls it"),
  )
  tab = after_try(drill, [])
  expect is_shown_and_said(tab, "You fell short, with {short}.")
  tab.click("Try again")
  expect heading(tab) == drill.title and tab.is_visible("Listen for four beats…")
}

test "Round says how many of the phrase's notes you ate" {
  tab = after_try(:round, stamps_on([0, 4]) + stamps_on([2], foot: :right) + dips_on([2, 6]))
  expect is_shown_and_said(tab, "with 2 of the 3 notes eaten from the flock's phrase.")
}

test "Beak passes with two early dips and a late one, but not with a dip on every beat" {
  stamps = stamps_on([0, 4, 8, 12, 16, 20, 24])
  strays = [9880, 12120, 14760].map(time => (Move.dip, time))
  tab = after_try(:beak, stamps + dips_on([2, 6, 10, 14]) + strays)
  expect is_shown_and_said(tab, "You passed.") and counts(tab) == "Eaten 4, Fed 0, Missed 3"
  expect is_shown_and_said(tab, "You dipped early for 2 notes. Listen for the clear note")
  expect not last_said().contains("P opens")

  tab.press("f")
  wade_in(tab)
  perform_at(tab, stamps + dips_on(List.filled_by(32, beat => beat)))
  expect is_shown_and_said(tab, "You fell short, with 25 empty dips, when 4 is the most.")
  expect is_shown_and_said(tab, "You made 25 empty dips. Listen for the loud bubble")
  expect counts(tab) == "Eaten 7, Fed 0, Missed 0"
}

test "Chick passes if you leave its two notes, and falls short if you take one" {
  presses = stamps_on([0, 4, 8, 12, 16]) + dips_on([2, 10, 18])
  tab = after_try(:chick, presses)
  expect panel_text(tab).ends_with("You passed.") and counts(tab) == "Eaten 3, Fed 2, Missed 0"

  tab.press("f")
  wade_in(tab)
  perform_at(tab, presses + dips_on([14]))
  expect is_shown_and_said(tab, "You fell short, with 1 fed of 2.")
  expect is_shown_and_said(tab, "You took 1 of the chick's notes. Listen for two peeps")
}

test "a lagoon's advice names a drill, which P and the button open, and the next lagoon is open" {
  set_time_limit(120s)
  stamps = stamps_on([0, 4, 9]) + stamps_on([0], foot: :right)
  (presses, tally, advice, title, way) = [
    (
      stamps + [(Move.dip, 3560)] + dips_on([11]),
      "Eaten 0, Fed 0, Missed 4",
      "You dipped late for 1 note.",
      "Beak",
      "p",
    ),
    (
      stamps + dips_on([2, 6, 11]),
      "Eaten 3, Fed 0, Missed 1",
      "You took 1 of the chick's notes.",
      "Chick",
      "p",
    ),
    (
      stamps + dips_on([2, 6, 11]),
      "Eaten 3, Fed 0, Missed 1",
      "You took 1 of the chick's notes.",
      "Chick",
      "Practice",
    ),
    (
      dips_on([14]) + [(Move.stamp(:left), 280)],
      "Eaten 0, Fed 0, Missed 0",
      "You made 1 stamp between beats.",
      "Feet",
      "p",
    ),
  ][each(0..4)]
  tab = open_briefing(season_of([(:first_light, "L.......")]))
  tab.set_frame_rate(2)
  wade_in(tab)
  perform_at(tab, presses)
  expect counts(tab) == tally and is_shown_and_said(tab, advice)
  expect is_shown_and_said(tab, "P opens the {title} drill.")
  if way == "p" { tab.press(way) } else { tab.click(way) }
  expect is_briefing(tab, title)
  tab.press("q")
  expect is_briefing(tab, "Salt Mirror")
}

test "P opens Feet from a summary with no advice, and from the briefing after one with some" {
  has_slipped = each(false, true)
  tab = open_briefing()
  tab.set_frame_rate(2)
  wade_in(tab)
  perform_at(tab, stamps_on([0]) + dips_on([if has_slipped { 3 } else { 2 }]))
  expect tab.count(css(".advice")) == if has_slipped { 1 } else { 0 }
  expect last_said().contains("Listen for") == has_slipped
  if has_slipped { tab.press("f") }
  tab.press("p")
  expect is_briefing(tab, "Feet")
}

test "in Slow Mud seeds and snails ring on time and pass, with or without a pause" {
  tab = open_drill(:slow_mud)
  var sent = List<Cue>(), before = Speaker.play.calls.size
  wade_in(tab)
  perform(tab, "F...v..........F")
  tab.press("f")
  wait(540ms)
  if each(false, true) {
    tab.press("escape")
    sent = sent_since(before)
    before = Speaker.play.calls.size
    wait(5s)
    wade_in(tab)
  } else {
    wait(20ms)
  }

  perform(tab, "..v..v........F.....v")
  wait_for_summary(tab)
  expect panel_text(tab).ends_with("You passed.") and counts(tab) == "Eaten 4, Fed 0, Missed 0"
  expect times_of(sent + sent_since(before), sound => sound is :note(_, _, _) | :gong(_))
    == [4, 19, 22, 32, 37].map(beat => beat * 560)
}

test "in a try, J takes the timing offer and stays, and J again goes on" {
  tab = after_try(:feet, List.filled_by(8, beat => (Move.stamp(:left), beat * 560 + 200)))
  expect is_shown_and_said(tab, "You fell short, with 0 beats of 8.")
  expect is_shown_and_said(tab, "You made 8 stamps between beats.")
  expect last_said().ends_with("Press J to match your timing.")
    and not last_said().contains("with J")
  tab.press("j")
  expect (tab.stored(:local, "preferences") else "").ends_with(`"delay":200}`)
  expect tab.is_visible("Try again") and last_said().ends_with("Go on to Beak with J.")
  tab.press("j")
  expect is_briefing(tab, "Beak")
}

test "Q leaves a paused try for its own briefing" {
  tab = open_drill(:chick)
  for key in ["space", "escape", "q"] { tab.press(key) }
  expect is_briefing(tab, "Chick")
}

test "the pads alone go through all five drills, and the season is as it was" {
  set_time_limit(240s)
  tab = open_briefing()
  tab.set_frame_rate(2)
  wade_in(tab)
  perform_at(tab, stamps_on([0], foot: :right))
  for pad in ["Left foot", "Left foot"] { tab.tap(pad) }
  for (title, presses) in [
    ("Feet", stamps_on([0, 1, 2, 3, 4, 5, 6, 7])),
    ("Beak", stamps_on([0, 1, 2, 3]) + dips_on([2, 3, 4, 5])),
    ("Slow Mud", stamps_on([0, 15, 16, 31]) + dips_on([4, 19, 22, 37])),
    ("Chick", stamps_on([0, 4, 8, 12, 16]) + dips_on([2, 10, 18])),
    ("Round", stamps_on([0, 4]) + stamps_on([2], foot: :right) + dips_on([2, 4, 6])),
  ] {
    expect is_briefing(tab, title)
    tab.tap("Beak")
    wait(2800ms)
    perform_at(tab, presses, by_pads: true)
    expect last_said().starts_with("You passed.")
    tab.tap("Beak")
  }

  expect Speaker.play.calls.count(call => call.args.sound is :cheer(_, _)) == 1
  expect is_briefing(tab, "The Nursery")
  tab.reload()
  saved = saved_season(tab)
  expect saved.finished == [:first_light]
  expect saved.lessons == [Lesson { lagoon: :first_light, phrase: written("R.......") }]
}

test "a try saves nothing, so it can't fail to, and another tab's new season doesn't disturb it" {
  tab = open_drill(:round, season: season_of([(:first_light, "L.......")]))
  wade_in(tab)
  tab.store(:local, "season", `{"id":"another"}`)
  tab.set_storage_full(each(false, true))
  perform_at(tab, stamps_on([0, 4]) + stamps_on([2], foot: :right) + dips_on([2, 4, 6]))
  expect tab.stored(:local, "season") == `{"id":"another"}`
  expect panel_text(tab).ends_with("You passed.") and not last_said().contains("season")
  tab.press("space")
  expect is_briefing(tab, "First Light")
}
