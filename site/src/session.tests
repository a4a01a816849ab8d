// These tests hold the notes that the page plays against the morsels, one for one.
import random
import test_tabs { css, wait }
import ./lag { longest_delay }
import ./lagoon { Lagoon }
import ./mud { Foot, Kind }
import ./page_helpers { Ears, counts, open_briefing }
import ./page_player { Player }
import ./players { season_of }
import ./sounds { Sound }

with test_tabs, Speaker = Ears {}

data Note { time: Int, foot: Foot, kind: Kind }

// Has a player make each move on the page, and makes it too in a game that has no frames and never
// pauses.
type Audit {
  player: Player,
  model: Game,
  delay: Int,
  // The notes that rang before the latest pause.
  rung: List<Note> = [],
}

fn Audit.new(lagoon: Lagoon, delay: Int = 0) -> Audit {
  so_far = season_of(Lagoon.all[..Int(lagoon)].map(earlier => (earlier, "LR.B..R.")))
  tab = open_briefing(so_far)
  tab.store(:local, "preferences", "\{\"delay\":{delay}}")
  Audit { player: Player(tab), delay, model: Game(:lagoon(lagoon), so_far) }
}

fn Audit.count_in(edit self, key: Str = "space") {
  @player.count_in(key)

  // It's too late for the beats of the count-in, in the model too.
  @model.advance(time_of(@player.first_beat - 1) + 141)
}

fn Audit.wait_until(edit self, time: Int) {
  while @player.time < time {
    @player.wait_until(time)
    if @is_paused() { @thaw() }
  }
}

fn Audit.press(edit self, move: Move) {
  @player.press(move)
  if @is_paused() { @thaw() } else { _ = @model.play(move, @player.time) }
}

fn Audit.is_paused(self) -> Bool { @player.tab.count(css(".is-paused")) == 1 }

// If the page pauses by itself, the frames come back and the player carries on.
fn Audit.thaw(edit self) {
  @player.tab.set_frame_rate(5)
  @take_a_break()
}

// The notes that have been sent since the latest count-in began.
fn Audit.notes_sent(self) -> List<Note> {
  @player.sent().filter_map(cue => {
    :note(foot, kind, _) = cue.sound else return none
    Note { time: cue.time, foot, kind }
  })
}

fn Audit.count_sent(self, is_wanted: fn(Sound) -> Bool) -> Int {
  @player.sent().count(cue => is_wanted(cue.sound))
}

// A pause hushes the speaker, which drops every note whose moment hasn't come.
fn Audit.pause(edit self) {
  @player.tab.press("escape")
  @rung += @notes_sent().filter(note => note.time - @delay <= @player.time)
}

fn Audit.take_a_break(edit self) {
  @pause()
  wait(777ms)
  @count_in()
}

fn Audit.finish_early(edit self) {
  @pause()
  wait(2s)
  @count_in(key: "f")
  @model.finish_early()
}

fn in_order(notes: [Note]) -> List<Note> {
  notes.sorted_by(note => (note.time, Int(note.foot), Int(note.kind)))
}

fn Audit.heard(self) -> List<Note> { in_order(@rung + @notes_sent()) }

fn Audit.stirred(self) -> List<Note> {
  in_order(@model.dance.water.morsels.map(morsel => Note {
    time: time_of(morsel.arrives),
    foot: morsel.stamp.foot,
    kind: morsel.kind,
  }))
}

test "each note is sent ahead of its moment, even with the longest headphone delay" {
  var audit = Audit(:first_light, delay: longest_delay)
  audit.wait_until(0)
  audit.press(:stamp(:right))
  audit.player.tab.set_frame_rate(30)
  audit.wait_until(1120 - longest_delay - 20)
  expect audit.heard() == [Note { time: 1120, foot: :right, kind: :shrimp }]
}

test "notes ring again from the first beat of the next visit" {
  var audit = Audit(:first_light)
  audit.wait_until(time_of(6))
  for key in ["escape", "q"] { audit.player.tab.press(key) }
  audit.count_in()
  audit.wait_until(0)
  audit.press(:stamp(:left))
  audit.wait_until(1000)
  audit.take_a_break()
  expect audit.heard() == [Note { time: 1120, foot: :left, kind: :shrimp }]
}

test "a morsel still rings if no frame comes during its beat" {
  var audit = Audit(:first_light)
  for beat in [0, 1] {
    audit.wait_until(time_of(beat))
    audit.press(:stamp(:left))
  }

  audit.wait_until(each(560, 700, 900))
  audit.player.tab.set_frame_rate(1)
  audit.wait_until(time_of(8))
  expect audit.heard() == [1120, 1680].map(time => Note { time, foot: :left, kind: :shrimp })
}

test "the chick still peeps for its note if the browser freezes over the beat before" {
  beat = each(10, 11)
  var audit = Audit(:nursery)
  audit.wait_until(time_of(beat))
  audit.press(:stamp(:left))
  audit.player.tab.set_frame_rate(1)
  audit.wait_until(time_of(beat + 5))
  expect counts(audit.player.tab) == "Eaten 0, Fed 1, Missed 0"
  expect audit.count_sent(sound => sound is :peep) == 2
}

test "the page pauses by itself only if a beat would be lost" {
  (frames_a_second, pauses) = each((2, false), (1, true))
  audit = Audit(:first_light)
  audit.player.tab.set_frame_rate(frames_a_second)
  wait(20s)
  expect audit.is_paused() == pauses
}

test "a morsel rings once, whether you pause just before its note or just after" {
  (delay, late) = (each(-100, 0, 350), each(-200, -1, 1, 139, 141, 300))
  var audit = Audit(:first_light, delay: delay)
  audit.wait_until(0)
  audit.press(:stamp(:left))
  audit.player.tab.set_frame_rate(30)
  audit.wait_until(1120 - delay + late)
  audit.player.tab.set_frame_rate(5)
  audit.take_a_break()
  audit.wait_until(audit.player.time + 1000)
  audit.take_a_break()
  audit.wait_until(time_of(4))
  expect audit.heard() == [Note { time: 1120, foot: :left, kind: :shrimp }]
}

test "a morsel that rang just before a pause can still be caught after it" {
  var audit = Audit(:first_light)
  audit.wait_until(0)
  audit.press(:stamp(:left))
  audit.wait_until(time_of(2) + 50)
  audit.take_a_break()
  expect audit.count_sent(sound => sound is :surfacing(_, _)) == 1
  audit.wait_until(time_of(2))
  audit.press(:dip)
  audit.wait_until(time_of(3))
  expect counts(audit.player.tab) == "Eaten 1, Fed 0, Missed 0"
}

test "a morsel that was eaten just before a pause has no bubble in the count-in" {
  has_dipped = each(true, false)
  var audit = Audit(:first_light)
  audit.wait_until(0)
  audit.press(:stamp(:left))
  audit.wait_until(1120)
  if has_dipped { audit.press(:dip) }
  audit.wait_until(1180)
  audit.take_a_break()

  // The fifth knock is the beat that the count-in leads to.
  expect audit.count_sent(sound => sound is :pulse(_)) == 5
  expect audit.count_sent(sound => sound is :surfacing(_, _)) == if has_dipped { 0 } else { 1 }
  audit.wait_until(1120)
  if not has_dipped { audit.press(:dip) }
  audit.wait_until(time_of(4))
  expect audit.notes_sent() == [] and counts(audit.player.tab) == "Eaten 1, Fed 0, Missed 0"
}

test "wherever you dip and pause, just the morsels still in the water bubble, and each rings once" {
  // These are how late the dip and the pause are. The first dip is too early to catch anything.
  (dipped, paused, loud) = each((-141, -60, 2), (-140, -60, 0), (-140, 60, 0), (139, 140, 0))
  var audit = Audit(:salt_mirror)
  for (beat, foot) in [(0, Foot.left), (0, :right), (2, :left)] {
    audit.wait_until(time_of(beat))
    audit.press(:stamp(foot))
  }

  audit.wait_until(time_of(4) + dipped)
  audit.press(:dip)
  audit.wait_until(time_of(4) + paused)
  for _ in 0..2 {
    audit.take_a_break()
    expect audit.count_sent(sound => sound is :surfacing(_, _)) == loud

    // The later seed bubbles at the end of the count-in, and on the beat that it leads to.
    expect audit.count_sent(sound => sound is :bubble(_, _, _)) == 2
  }

  audit.wait_until(time_of(7))
  expect audit.heard().size == 3 and audit.heard() == audit.stirred()
}

test "a count-in repeats the chick's peeps only if its note is still to ring" {
  (late, peeps) = each((-50, 2), (50, 0))
  var audit = Audit(:nursery)
  audit.wait_until(time_of(10))
  audit.press(:stamp(:left))
  audit.wait_until(time_of(12) + late)
  audit.take_a_break()
  expect audit.count_sent(sound => sound is :peep) == peeps
}

fn silent_beats(length: Int) -> List<Int> {
  var silent = List.filled_by(length, beat => beat)
  for call in Speaker.play.calls {
    if call.args.sound is :murmur(_, sounded) { silent.retain(beat => beat != sounded) }
  }

  silent
}

fn Audit.act_at_random(edit self, edit luck: random.Rng) {
  @wait_until(@player.time + luck.between(1, 700))
  match luck.below(30) {
    0 => @take_a_break()
    1..=4 => @player.tab.set_frame_rate([1, 1, 2, 3, 11][luck.below(5)])
    5..=16 => @press(:stamp(Foot.all[luck.below(2)]))
    17..=24 => @press(:dip)
    else => {}
  }
}

fn Audit.expect_whole_dance(edit self) {
  end = time_of(@model.dance.length())
  @wait_until(end + 2000)
  @model.advance(end)
  expect @heard() == @stirred()
  expect silent_beats(@model.dance.length()) == []
  tally = @model.meal.tally()
  expect counts(@player.tab) == "Eaten {tally.eaten}, Fed {tally.fed}, Missed {tally.missed}"
}

// A lagoon takes seconds to play, so each has one fixed seed, and not a generated one.
test "through pauses and uneven frames, each beat sounds and each morsel has one note" {
  set_time_limit(120s)
  number = each(0..6)
  var luck = random.new(number)
  var audit = Audit(Lagoon.all[number], delay: [0, 350, -100][number % 3])
  end = time_of(audit.model.dance.length())
  while audit.player.time < end - 2000 { audit.act_at_random(edit luck) }
  audit.expect_whole_dance()
  expect audit.rung.size >= 10
}

// Both lagoons have snails in the phrase that's chosen, and the chick practices there.
test "the same holds for an early finish, with snails still rising at its gong" {
  set_time_limit(120s)
  (lagoon, gong) = each((Lagoon.ember_flats, 24), (Lagoon.moon_water, 40))
  delay = each(0, 350, -100)
  var luck = random.new(gong + delay.abs())
  var audit = Audit(lagoon, delay: delay)
  while audit.player.time < time_of(gong - 7) { audit.act_at_random(edit luck) }
  audit.player.tab.set_frame_rate(5)
  audit.wait_until(time_of(gong - 5))
  audit.finish_early()
  audit.wait_until(time_of(gong - 1))
  audit.press(:stamp(:left))
  while audit.player.time < time_of(gong + 3) { audit.act_at_random(edit luck) }
  audit.expect_whole_dance()
  expect audit.model.dance.length() == gong + 6
}
