// These tests hold the notes that the page plays against the morsels, one for one.
import random
import test_tabs { BrowserTab, css, wait }
import ./lag { longest_delay }
import ./lagoon { Lagoon }
import ./mud { Foot, Kind }
import ./players { season_of }
import ./sounds { Sound }
import ./page_helpers { Ears, counts, open_briefing }

with test_tabs, Speaker = Ears {}

data Note { time: Int, foot: Foot, kind: Kind }

// Plays the page, and makes the same moves in a game that has no frames and never pauses.
type Player {
  tab: BrowserTab,
  model: Game,
  delay: Int,
  // The game's time, by the player's own count.
  time: Int = 0,
  // The notes that rang before the latest pause, and how many sounds had been sent by then.
  rung: List<Note> = [],
  sounds_before: Size = 0,
}

fn Player.new(lagoon: Lagoon, delay: Int = 0) -> Player {
  so_far = season_of(Lagoon.all[..Int(lagoon)].map(earlier => (earlier, "LR.B..R.")))
  tab = open_briefing(so_far)
  tab.store(:local, "preferences", "\{\"delay\":{delay}}")
  var player = Player { tab, delay, model: Game(:lagoon(lagoon), so_far) }
  player.wade_in()
  player
}

fn Player.wade_in(edit self, key: Str = "space") {
  @sounds_before = Speaker.play.calls.size
  @tab.press(key)
  (beat, _) = @counted_in_to()
  @time = time_of(beat - 5)

  // It's too late for the beats of the count-in, in the model too.
  @model.advance(time_of(beat - 1) + 141)
}

// The beat that the latest count-in led to, and the page's time for it. A murmur names its beat.
fn Player.counted_in_to(self) -> (Int, F64) {
  for call in Speaker.play.calls[@sounds_before..] {
    if call.args.sound is :murmur(_, beat) { return (beat, call.args.page_time) }
  }

  panic("no beat was sounded")
}

fn Player.wait_until(edit self, time: Int) {
  while @time < time {
    wait(Duration.from_ms(time - @time))
    @time = time
    if @is_paused() { @thaw() }
  }
}

fn Player.press(edit self, move: Move) {
  @tab.press(match move {
    :stamp(:left) => "f"
    :stamp(:right) => "j"
    :dip => "space"
  })

  if @is_paused() { @thaw() } else { _ = @model.play(move, @time) }
}

fn Player.is_paused(self) -> Bool { @tab.count(css(".is-paused")) == 1 }

// If the page pauses by itself, the frames come back and the player carries on.
fn Player.thaw(edit self) {
  @tab.set_frame_rate(5)
  @take_a_break()
}

// The notes that have been sent since the latest count-in began.
fn Player.sent(self) -> List<Note> {
  (beat, page_time) = @counted_in_to()
  Speaker.play.calls[@sounds_before..].filter_map(call => {
    :note(foot, kind, _) = call.args.sound else return none
    since = (call.args.page_time - page_time).round().to_int_clamped()
    Note { time: time_of(beat) + since, foot, kind }
  })
}

fn Player.count_sent(self, is_wanted: fn(Sound) -> Bool) -> Int {
  Speaker.play.calls[@sounds_before..].count(call => is_wanted(call.args.sound))
}

// A pause hushes the speaker, which drops every note whose moment hasn't come.
fn Player.pause(edit self) {
  @tab.press("escape")
  @rung += @sent().filter(note => note.time - @delay <= @time)
}

fn Player.take_a_break(edit self) {
  @pause()
  wait(777ms)
  @wade_in()
}

fn Player.finish_early(edit self) {
  @pause()
  wait(2s)
  @wade_in(key: "f")
  @model.finish_early()
}

fn in_order(notes: [Note]) -> List<Note> {
  notes.sorted_by(note => (note.time, Int(note.foot), Int(note.kind)))
}

fn Player.heard(self) -> List<Note> { in_order(@rung + @sent()) }

fn Player.stirred(self) -> List<Note> {
  in_order(@model.dance.water.morsels.map(morsel => Note {
    time: time_of(morsel.arrives),
    foot: morsel.stamp.foot,
    kind: morsel.kind,
  }))
}

test "each note is sent ahead of its moment, even with the longest headphone delay" {
  var player = Player(:first_light, delay: longest_delay)
  player.wait_until(0)
  player.press(:stamp(:right))
  player.tab.set_frame_rate(30)
  player.wait_until(1120 - longest_delay - 20)
  expect player.heard() == [Note { time: 1120, foot: :right, kind: :shrimp }]
}

test "notes ring again from the first beat of the next visit" {
  var player = Player(:first_light)
  player.wait_until(time_of(6))
  for key in ["escape", "q"] { player.tab.press(key) }
  player.wade_in()
  player.wait_until(0)
  player.press(:stamp(:left))
  player.wait_until(1000)
  player.take_a_break()
  expect player.heard() == [Note { time: 1120, foot: :left, kind: :shrimp }]
}

test "a morsel still rings if no frame comes during its beat" {
  var player = Player(:first_light)
  for beat in [0, 1] {
    player.wait_until(time_of(beat))
    player.press(:stamp(:left))
  }

  player.wait_until(each(560, 700, 900))
  player.tab.set_frame_rate(1)
  player.wait_until(time_of(8))
  expect player.heard() == [1120, 1680].map(time => Note { time, foot: :left, kind: :shrimp })
}

test "the chick still peeps for its note if the browser freezes over the beat before" {
  beat = each(10, 11)
  var player = Player(:nursery)
  player.wait_until(time_of(beat))
  player.press(:stamp(:left))
  player.tab.set_frame_rate(1)
  player.wait_until(time_of(beat + 5))
  expect counts(player.tab) == "Eaten 0, Fed 1, Missed 0"
  expect player.count_sent(sound => sound is :peep) == 2
}

test "the page pauses by itself only if a beat would be lost" {
  (frames_a_second, pauses) = each((2, false), (1, true))
  player = Player(:first_light)
  player.tab.set_frame_rate(frames_a_second)
  wait(20s)
  expect player.is_paused() == pauses
}

test "a morsel rings once, whether you pause just before its note or just after" {
  (delay, late) = (each(-100, 0, 350), each(-200, -1, 1, 139, 141, 300))
  var player = Player(:first_light, delay: delay)
  player.wait_until(0)
  player.press(:stamp(:left))
  player.tab.set_frame_rate(30)
  player.wait_until(1120 - delay + late)
  player.tab.set_frame_rate(5)
  player.take_a_break()
  player.wait_until(player.time + 1000)
  player.take_a_break()
  player.wait_until(time_of(4))
  expect player.heard() == [Note { time: 1120, foot: :left, kind: :shrimp }]
}

test "a morsel that rang just before a pause can still be caught after it" {
  var player = Player(:first_light)
  player.wait_until(0)
  player.press(:stamp(:left))
  player.wait_until(time_of(2) + 50)
  player.take_a_break()
  expect player.count_sent(sound => sound is :surfacing(_, _)) == 1
  player.wait_until(time_of(2))
  player.press(:dip)
  player.wait_until(time_of(3))
  expect counts(player.tab) == "Eaten 1, Fed 0, Missed 0"
}

test "a morsel that was eaten just before a pause has no bubble in the count-in" {
  has_dipped = each(true, false)
  var player = Player(:first_light)
  player.wait_until(0)
  player.press(:stamp(:left))
  player.wait_until(1120)
  if has_dipped { player.press(:dip) }
  player.wait_until(1180)
  player.take_a_break()

  // The fifth knock is the beat that the count-in leads to.
  expect player.count_sent(sound => sound is :pulse(_)) == 5
  expect player.count_sent(sound => sound is :surfacing(_, _)) == if has_dipped { 0 } else { 1 }
  player.wait_until(1120)
  if not has_dipped { player.press(:dip) }
  player.wait_until(time_of(4))
  expect player.sent() == [] and counts(player.tab) == "Eaten 1, Fed 0, Missed 0"
}

test "wherever you dip and pause, just the morsels still in the water bubble, and each rings once" {
  // These are how late the dip and the pause are. The first dip is too early to catch anything.
  (dipped, paused, loud) = each((-141, -60, 2), (-140, -60, 0), (-140, 60, 0), (139, 140, 0))
  var player = Player(:salt_mirror)
  for (beat, foot) in [(0, Foot.left), (0, :right), (2, :left)] {
    player.wait_until(time_of(beat))
    player.press(:stamp(foot))
  }

  player.wait_until(time_of(4) + dipped)
  player.press(:dip)
  player.wait_until(time_of(4) + paused)
  for _ in 0..2 {
    player.take_a_break()
    expect player.count_sent(sound => sound is :surfacing(_, _)) == loud

    // The later seed bubbles at the end of the count-in, and on the beat that it leads to.
    expect player.count_sent(sound => sound is :bubble(_, _, _)) == 2
  }

  player.wait_until(time_of(7))
  expect player.heard().size == 3 and player.heard() == player.stirred()
}

test "a count-in repeats the chick's peeps only if its note is still to ring" {
  (late, peeps) = each((-50, 2), (50, 0))
  var player = Player(:nursery)
  player.wait_until(time_of(10))
  player.press(:stamp(:left))
  player.wait_until(time_of(12) + late)
  player.take_a_break()
  expect player.count_sent(sound => sound is :peep) == peeps
}

fn silent_beats(length: Int) -> List<Int> {
  var silent = List.filled_by(length, beat => beat)
  for call in Speaker.play.calls {
    if call.args.sound is :murmur(_, sounded) { silent.retain(beat => beat != sounded) }
  }

  silent
}

fn Player.act_at_random(edit self, edit luck: random.Rng) {
  @wait_until(@time + luck.between(1, 700))
  match luck.below(30) {
    0 => @take_a_break()
    1..=4 => @tab.set_frame_rate([1, 1, 2, 3, 11][luck.below(5)])
    5..=16 => @press(:stamp(Foot.all[luck.below(2)]))
    17..=24 => @press(:dip)
    else => {}
  }
}

fn Player.expect_whole_dance(edit self) {
  end = time_of(@model.dance.length())
  @wait_until(end + 2000)
  @model.advance(end)
  expect @heard() == @stirred()
  expect silent_beats(@model.dance.length()) == []
  tally = @model.meal.tally()
  expect counts(@tab) == "Eaten {tally.eaten}, Fed {tally.fed}, Missed {tally.missed}"
}

// A lagoon takes seconds to play, so each has one fixed seed, and not a generated one.
test "through pauses and uneven frames, each beat sounds and each morsel has one note" {
  set_time_limit(120s)
  number = each(0..6)
  var luck = random.new(number)
  var player = Player(Lagoon.all[number], delay: [0, 350, -100][number % 3])
  end = time_of(player.model.dance.length())
  while player.time < end - 2000 { player.act_at_random(edit luck) }
  player.expect_whole_dance()
  expect player.rung.size >= 10
}

// Both lagoons have snails in the phrase that's chosen, and the chick practices there.
test "the same holds for an early finish, with snails still rising at its gong" {
  set_time_limit(120s)
  (lagoon, gong) = each((Lagoon.ember_flats, 24), (Lagoon.moon_water, 40))
  delay = each(0, 350, -100)
  var luck = random.new(gong + delay.abs())
  var player = Player(lagoon, delay: delay)
  while player.time < time_of(gong - 7) { player.act_at_random(edit luck) }
  player.tab.set_frame_rate(5)
  player.wait_until(time_of(gong - 5))
  player.finish_early()
  player.wait_until(time_of(gong - 1))
  player.press(:stamp(:left))
  while player.time < time_of(gong + 3) { player.act_at_random(edit luck) }
  player.expect_whole_dance()
  expect player.model.dance.length() == gong + 6
}
