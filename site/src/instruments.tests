import ./band
import ./cues
import ./flock
import ./game { Game }
import ./lagoon { Lagoon }
import ./meal { fullest }
import ./players { play_beat, season_of }

test "a morsel is heard on the side of the foot that stirred it, all the way up" (
  foot: Foot,
  kind: Kind,
) {
  journey = [
    Sound.splash(:you, foot, kind),
    :bubble(foot, kind, 0.5),
    :surfacing(foot, kind),
    :note(foot, kind, 440.0),
  ]
  expect journey.flat_map(tones_of)
    .all(tone => if foot == :left { tone.pan < 0.0 } else { tone.pan > 0.0 })
}

test "a note's loudest tone is its own pitch, and starts on time" (kind: Kind) {
  tones = tones_of(:note(:left, kind, 440.0))
  loudest = tones.max_by(tone => tone.gain) else panic("the note is silent")
  expect (loudest.hz, loudest.glide, loudest.delay) == (440.0, 1.0, 0.0)
}

// Everything that someone with their eyes shut has to hear, and to tell apart.
fn signals() -> List<Sound> {
  var sounds: List<Sound> = [
    :pulse(true), :pulse(false), :gong(132.0), :gulp(440.0), :sip, :peep, :trill, :sigh,
  ]
  for foot in Foot.all {
    sounds.extend([:slosh(:you, foot), :slosh(:chick, foot), :call(foot, 440.0)])
    for kind in Kind.all {
      sounds.extend([
        :splash(:you, foot, kind),
        :splash(:chick, foot, kind),
        :new_mud(foot, kind),
        :bubble(foot, kind, 0.5),
        :surfacing(foot, kind),
        :note(foot, kind, 440.0),
      ])
    }
  }

  sounds
}

fn loudest_of(sound: Sound) -> Tone {
  tones_of(sound).min_by(tone => -tone.gain) else panic("the sound has no tones")
}

test "every signal starts at once, is louder than the drone, and sounds like no other" {
  for sound in signals() {
    loudest = loudest_of(sound)
    expect loudest.delay == 0.0 and loudest.attack <= 0.05
    expect loudest.gain > loudest_of(:drone(132.0)).gain
    expect signals().filter(other => tones_of(other) == tones_of(sound)) == [sound]
  }
}

test "the bubble that says to dip and the peep that says not to both stand out" (kind: Kind) {
  quiet = loudest_of(:bubble(:left, kind, 0.5)).gain
  (surfacing, peep) = (loudest_of(:surfacing(:left, kind)), loudest_of(:peep))
  expect surfacing.gain > 2.0 * quiet and peep.gain > 2.0 * quiet
  expect peep.hz > surfacing.hz * surfacing.glide
}

test "the deeper a splash sounds, the slower its morsel rises" (dancer: Dancer) {
  pitches = [Kind.shrimp, :seed, :snail].map(kind => loudest_of(:splash(dancer, :left, kind)).hz)
  expect pitches[0] > pitches[1] > pitches[2]
}

// Web Audio throws on a ramp to zero, which would cost the rest of that beat's sounds too.
fn can_be_heard(tone: Tone) -> Bool {
  [tone.hz, tone.hz * tone.glide].all(hz => 50.0 <= hz <= 12_000.0)
    and 0.005 <= tone.gain <= 0.5
    and -1.0 <= tone.pan <= 1.0
    and 0.0 <= tone.delay < 0.56
    and 0.05 <= tone.seconds() <= 7.0
}

test "every tone in a season has a pitch, a level and a length that can be heard" {
  var sounds = signals()
  var game = Game(:lagoon(Lagoon.all[each(0..6)]), season_of([(:first_light, "BBBBBBBB")]))
  while not game.dance.is_over() {
    (water, beat) = (game.dance.water, game.dance.beat)
    heard = cues.signals(game.dance)
      + cues.notes(water.place.backdrop(), water.arriving(beat))
      + flock.chatter(game.dance)
      + band.backing(water.place.backdrop(), beat, fullest)
    sounds += heard.map(cue => cue.sound)
    play_beat(edit game, ["BBBBBBBB"], :careful)
  }

  expect sounds.flat_map(tones_of).filter(tone => not can_be_heard(tone)) == []
}
