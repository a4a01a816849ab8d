// These tests listen to the page, and play it by what they hear.
import test_tabs { BrowserTab, wait }
import ./beats { time_of }
import ./lagoon { Lagoon }
import ./page_helpers { Ears, counts, one_beat, open_briefing, perform, wade_in }
import ./page_player { Player }
import ./players { season_of, times_of }

with test_tabs, Speaker = Ears {}

fn page_times_of(is_wanted: fn(Sound) -> Bool) -> List<F64> {
  Speaker.play.calls.filter(call => is_wanted(call.args.sound)).map(call => call.args.page_time)
}

fn was_heard(time: F64, is_wanted: fn(Sound) -> Bool) -> Bool {
  page_times_of(is_wanted).any(heard => heard.is_near(time, 1.0))
}

test "a late stamp splashes at once, and its note still rings exactly on the beat" {
  tab = open_briefing()
  wade_in(tab)
  wait(100ms)
  perform(tab, "F..")
  pulses = page_times_of(sound => sound is :pulse(_))
  for i, time in pulses { expect time.is_near(pulses[0] + 560.0 * F64(i), 0.001) }
  expect was_heard(pulses[4] + 100.0, sound => sound == :splash(:you, :left, :shrimp))
  expect was_heard(pulses[6], sound => sound == :note(:left, :shrimp, 528.0))
}

// Stamps a pattern, and dips only after hearing a morsel surface.
fn play_by_ear(tab: BrowserTab, beats: Int) {
  first = page_times_of(sound => sound is :pulse(_))[4]
  for beat in 0..beats {
    if beat % 8 == 0 { tab.press("f") }
    if beat % 8 == 4 { tab.press("j") }
    just_now = first + 560.0 * F64(beat) - 280.0
    if was_heard(just_now, sound => sound is :surfacing(_, _)) { tab.press("space") }
    wait(one_beat)
  }
}

test "someone who only listens can eat every note of theirs, and feed the chick" {
  tab = open_briefing(season_of([(:first_light, "L.......")]))
  wade_in(tab)
  play_by_ear(tab, 44)
  expect counts(tab) == "Eaten 7, Fed 3, Missed 0"
  expect page_times_of(sound => sound == :peep).size == 6
    and page_times_of(sound => sound == :trill).size == 3
}

test "a pause cuts off what was scheduled, and stays silent" {
  tab = open_briefing()
  wade_in(tab)
  perform(tab, "F")
  (played, hushed) = (Speaker.play.calls.size, Speaker.hush.calls.size)
  tab.press("escape")
  wait(10s)
  expect Speaker.play.calls.size == played and Speaker.hush.calls.size == hushed + 1
}

test "the band fills as you catch and thins as you miss, while the beat and the notes go on" {
  tab = open_briefing()
  wade_in(tab)
  perform(tab, "FJvv".repeat(7))
  expect not page_times_of(sound => sound is :choir(_)).is_empty()

  perform(tab, "FJ..".repeat(5))
  thinned = Speaker.play.calls.size
  perform(tab, "FJ..".repeat(2))
  late = Speaker.play.calls[thinned..].map(call => call.args.sound)
  expect late.count(sound => sound is :pulse(_)) == 8
  expect late.count(sound => sound is :note(_, _, _)) == 4
  expect not late.any(sound => sound is :drone(_) | :bass(_) | :shaker | :reed(_) | :choir(_))
}

test "the flock murmurs on every beat, and calls its step" {
  tab = open_briefing()
  wade_in(tab)
  wait(one_beat * 7)
  pulses = page_times_of(sound => sound is :pulse(_))
  expect page_times_of(sound => sound is :murmur(_, _)) == pulses[4..]
  expect page_times_of(sound => sound is :call(_, _)) == [pulses[4], pulses[8]]
}

test "the chick's solo is heard in the rhythm that you danced" {
  tab = open_briefing(season_of(Lagoon.all[..5].map(lagoon => (lagoon, "L..B.R.."))))
  wade_in(tab)
  wait(one_beat * 7)
  beats = page_times_of(sound => sound is :pulse(_))[4..]
  expect page_times_of(sound => sound is :splash(:chick, :left, _)) == [beats[0], beats[3]]
  expect page_times_of(sound => sound is :splash(:chick, :right, _)) == [beats[3], beats[5]]
}

// README.md gives this as a limit.
test "a stall over the chick's step loses its splash, but its note still rings on time" {
  is_stalled = each(false, true)
  tab = open_briefing(season_of(Lagoon.all[..5].map(lagoon => (lagoon, "..L....."))))
  tab.set_frame_rate(100)
  var player = Player(tab)
  player.wait_until(time_of(1) + 130)
  if is_stalled { tab.set_frame_rate(2) }
  player.wait_until(time_of(2) + 10)
  tab.set_frame_rate(100)
  player.wait_until(time_of(5))
  expect times_of(player.sent(), sound => sound is :splash(:chick, _, _))
    == if is_stalled { [] } else { [time_of(2)] }
  expect times_of(player.sent(), sound => sound is :note(_, _, _)) == [time_of(4)]
}
