// The one thing that the synthesizer can play. Every sound is a few of these together.

pub type Wave =
  | sine
  | triangle
  // A buzz that's heard through one resonance, as a throat's is.
  | voice(formant_hz: F64)
  // A band of noise around the tone's pitch.
  | noise

// Times are in seconds. Over its life a tone's pitch is multiplied by `glide`, and `pan` goes from
// -1 in the left ear to 1 in the right.
pub data Tone {
  hz: F64,
  gain: F64,
  decay: F64,
  wave: Wave = :sine,
  glide: F64 = 1.0,
  delay: F64 = 0.0,
  attack: F64 = 0.004,
  hold: F64 = 0.0,
  pan: F64 = 0.0,
}

pub fn Tone.seconds(self) -> F64 { @attack + @hold + @decay }
