test "a morsel is heard on the side of the foot that stirred it, all the way up" (
  foot: Foot,
  kind: Kind,
) {
  journey = [
    Sound.splash(:you, foot, kind),
    :bubble(foot, kind, 0.5),
    :surfacing(foot, kind),
    :note(foot, kind, 440.0),
  ]
  expect journey.flat_map(tones_of)
    .all(tone => if foot == :left { tone.pan < 0.0 } else { tone.pan > 0.0 })
}

test "a note's loudest tone is its own pitch, and starts on time" (kind: Kind) {
  tones = tones_of(:note(:left, kind, 440.0))
  loudest = tones.max_by(tone => tone.gain) else panic("the note is silent")
  expect (loudest.hz, loudest.glide, loudest.delay) == (440.0, 1.0, 0.0)
}
