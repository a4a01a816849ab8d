// The timing offer on the page: when it's made, what it says, and the ways to take it. lag.tests
// has the rule itself.
import test_tabs { BrowserTab, css, wait }
import ./beats { time_of }
import ./game { Move }
import ./lag { longest_delay }
import ./page_helpers {
  Ears, heading, last_said, one_beat, open_briefing, open_drill, perform, perform_at, wade_in,
}
import ./page_player { Player }
import ./session { Screen }
import ./speaker { Speaker }

with test_tabs, Speaker = Ears {}

// Stamps `late` ms after each of beats 1 to 8. It returns within 100 ms of the start of `screen`,
// which is a pause or the summary.
fn stopped_after_stamping(late: Int, delay: Int = 0, screen: Screen = :paused) -> BrowserTab {
  tab = open_briefing()
  if delay != 0 { tab.store(:local, "preferences", "\{\"delay\":{delay}}") }
  if screen == :summary { tab.set_frame_rate(2) }
  wade_in(tab)
  wait(one_beat + Duration.from_ms(late))
  perform(tab, "FJFJFJFJ")
  if screen == :paused {
    tab.press("escape")
  } else {
    wait(one_beat * 93 - Duration.from_ms(late))
    tab.set_frame_rate(30)
    wait(one_beat + 250ms)
  }

  tab
}

fn pause_again(tab: BrowserTab) {
  wait(5s)
  for key in ["space", "escape"] { tab.press(key) }
}

test "steadily late stamps bring an offer to match them, which can be taken only once" {
  tab = stopped_after_stamping(200)
  expect tab.is_visible("Match my timing")
  tab.press("t")
  tab.press("t")
  expect not tab.is_visible("Match my timing")
  tab.press("q")
  tab.reload()
  tab.click("Settings")
  expect tab.has_text(css("dialog"), "Headphone delay: 200 ms")
}

test "the offer is spoken, and taking it corrects the delay that you already had" {
  tab = stopped_after_stamping(-100, delay: 250)
  expect last_said().ends_with("running 100 milliseconds early. Press J to match your timing.")
  tab.click("Match my timing")
  tab.click("Settings")
  expect tab.has_text(css("dialog"), "Headphone delay: 150 ms")
}

test "there's no offer to lengthen the longest delay" {
  expect not stopped_after_stamping(each(50, 69), delay: longest_delay)
    .is_visible("Match my timing")
}

test "an offer is made whenever the delay has room to move, and taking it ends it" {
  (late, delay, matched) = each(
    (100, -100, 0),
    (70, 349, 350),
    (69, 350, 350),
    (-100, 350, 250),
    (-70, -70, -100),
    (-40, -100, -100),
    // These would call for more than 419 or less than -140, so they're read the other way.
    (100, 349, -100),
    (100, 350, -100),
    (-100, -99, 350),
    (-100, -100, 350),
  )
  tab = stopped_after_stamping(late, delay: delay)
  expect tab.is_visible("Match my timing") == (matched != delay)
  tab.press("t")
  expect not tab.is_visible("Match my timing")
  tab.click("Settings")
  expect tab.has_text(css("dialog"), "Headphone delay: {matched} ms")
}

fn saved_delay_is(tab: BrowserTab, ms: Int) -> Bool {
  (tab.stored(:local, "preferences") else "").ends_with("\"delay\":{ms}\}")
}

test "stamps are read as early or late, whichever calls for a delay from -140 to 419" {
  (delay, late, reading, matched) = each(
    (250, -250, "250 milliseconds early", 0),
    (350, -350, "350 milliseconds early", 0),
    (0, 250, "250 milliseconds late", 250),
    (0, 380, "380 milliseconds late", 350),
    (-100, 490, "490 milliseconds late", 350),
    (0, -140, "140 milliseconds early", -100),
    (0, -141, "419 milliseconds late", 350),
  )
  tab = stopped_after_stamping(late, delay: delay)
  expect last_said().ends_with("Your stamps are running {reading}. Press J to match your timing.")
  expect tab.has_text(css(".panel"), "Your stamps are running {reading}.")
  tab.press("t")
  expect saved_delay_is(tab, matched) and last_said().starts_with("Your timing is matched.")
}

test "the right foot's pad takes the offer in a pause, but not while you may still be dancing" {
  tab = open_briefing()
  wade_in(tab)
  wait(200ms)
  perform(tab, "FJFJFJF")
  tab.press("j")
  wait(280ms)
  tab.press("escape")
  wait(1s)
  tab.press("j")
  expect tab.is_visible("Match my timing") and tab.stored(:local, "preferences") is none
  wait(1s)
  tab.tap("Right foot")
  expect saved_delay_is(tab, 200) and last_said().starts_with("Your timing is matched")
  expect heading(tab) == "Paused" and not tab.is_visible("Match my timing")
}

test "on a summary, J takes the offer and stays, and J again flies on" {
  tab = stopped_after_stamping(200, screen: :summary)
  expect tab.is_visible("Fly on")
  wait(2s)
  tab.press("j")
  expect saved_delay_is(tab, 200) and tab.is_visible("Fly on")
  tab.press("j")
  expect heading(tab) == "The Nursery"
}

test "each way of moving the right foot takes an offer on either screen, after 1.5 seconds" {
  (screen, way) = (each(Screen.paused, :summary), each("j", "right", "Right foot"))
  tab = stopped_after_stamping(200, screen: screen)

  // The wait has to begin again with each pause.
  if screen == :paused { pause_again(tab) }
  (usual, offering) = last_said().cut_text(" Your stamps are running 200 milliseconds late. ")
  expect offering == "Press J to match your timing." and tab.texts(css(".hint kbd")) == ["J"]
  for (time, is_taken) in [(1400ms, false), (110ms, true)] {
    wait(time)
    if way == "Right foot" { tab.press_in(way, "enter") } else { tab.press(way) }
    expect saved_delay_is(tab, 200) == is_taken and tab.is_visible("Match my timing") != is_taken
    expect tab.is_visible(if screen == :paused { "Carry on" } else { "Fly on" })
  }

  expect last_said() == "Your timing is matched. {usual}"
}

test "T and the button take an offer at once, and only that pause says so" {
  tab = stopped_after_stamping(200)
  pause_again(tab)
  if each(true, false) { tab.press("t") } else { tab.click("Match my timing") }
  expect saved_delay_is(tab, 200) and last_said().starts_with("Your timing is matched. Paused.")
  for key in ["space", "escape"] { tab.press(key) }
  expect last_said().starts_with("Paused.")
}

test "the left foot and the beak take no timing offer, and without one the right foot sets nothing" {
  (late, screen, key, button) = each(
    (200, Screen.paused, "f", "Pause"),
    (200, Screen.paused, "space", "Pause"),
    (200, Screen.summary, "f", "Wade in"),
    (200, Screen.summary, "space", "Wade in"),
    (40, Screen.paused, "j", "Carry on"),
    (40, Screen.summary, "j", "Wade in"),
  )
  tab = stopped_after_stamping(late, screen: screen)
  if screen == :paused { pause_again(tab) }
  wait(2s)
  tab.press(key)
  expect tab.is_visible(button) and tab.stored(:local, "preferences") is none
}

fn left_stamps(beats: [Int], late: Int) -> List<(Move, Int)> {
  beats.map(beat => (Move.stamp(:left), time_of(beat) + late))
}

test "only the stamps that were made with the present delay count toward an offer" {
  tab = open_briefing()
  var player = Player(tab)
  player.perform(left_stamps([1, 2, 3, 4, 5, 6, 7, 8], 200))
  player.pause_at(5320)
  tab.press("t")
  expect saved_delay_is(tab, 200)

  player.count_in("space")
  player.perform(left_stamps([11, 12, 13, 14, 15, 16, 17], -100))
  player.pause_at(9800)
  expect not tab.is_visible("Match my timing") and last_said().ends_with("S opens Settings.")

  player.count_in("space")
  player.perform(left_stamps([19], -100))
  player.pause_at(10920)
  expect last_said().ends_with("running 100 milliseconds early. Press J to match your timing.")
  tab.press("t")
  expect saved_delay_is(tab, 100)
}

// Each button's label, and its key if it has one.
fn buttons(tab: BrowserTab) -> List<Text> { tab.texts(css(".choice")) }

test "after a try that fell short, Go on has no key until the offer has been taken" {
  tab = open_drill(:feet)
  wade_in(tab)
  perform_at(tab, left_stamps([0, 1, 2, 3, 4, 5, 6, 7], 200))
  expect buttons(tab) == ["Try again Space", "Sounds F", "Go on"]
  tab.press("t")
  expect buttons(tab) == ["Try again Space", "Sounds F", "Go on J"]
  expect last_said().ends_with("Go on to Beak with J.")
  tab.press("space")
  expect heading(tab) == "Feet" and tab.is_visible("Listen for four beats…")
}
