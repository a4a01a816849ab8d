import ./instruments { tones_of }
import ./players { played }
import ./sounds { Sound }

fn heard(letters: Str, beat: Int) -> List<Sound> {
  chatter(played(:lagoon(:first_light), [letters], :idle, until: beat).dance).map(cue => cue.sound)
}

test "the murmur wheels from ahead, through the left ear and behind, to the right" {
  (beat, pan) = each((0, 0.0), (16, -0.9), (32, 0.0), (48, 0.9))
  murmur = heard("........", beat).last() else panic("the flock is silent")
  expect tones_of(murmur).all(tone => tone.pan.is_near(pan, 0.11))
}

test "the flock calls its step twice, and then leaves you to it" {
  calls = List.filled_by(32, beat => beat).filter(beat => heard("........", beat)[0] is :call(_, _))
  expect calls == [0, 4, 8, 12]
  expect heard("........", 4)[0] == :call(:right, 396.0)
}

test "the flock cheers its own step, and no other" {
  expect heard("L...R...", 24).any(sound => sound is :cheer(_, _))
  expect not heard("R...L...", 24).any(sound => sound is :cheer(_, _))
}
