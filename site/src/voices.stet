// Recipes for the flock and the band. Only morsels ring, so none of these can be mistaken for one.
import random
import ./beats { beat_ms }
import ./tone { Tone, Wave }

const beat_seconds = F64(beat_ms) / 1000.0

pub fn honk(hz: F64, gain: F64, pan: F64) -> Tone {
  Tone { wave: :voice(1300.0), hz, gain, pan, glide: 0.93, attack: 0.02, hold: 0.06, decay: 0.18 }
}

// A beat's worth of gabble. It's duller and quieter while the flock is behind you.
pub fn murmur(bearing: F64, seed: Int) -> List<Tone> {
  var luck = random.new(seed)
  (pan, clarity) = (0.9 * bearing.sin(), 0.75 + 0.25 * bearing.cos())
  var tones: List<Tone> = [
    Tone { wave: :noise, hz: 700.0 * clarity, gain: 0.05, pan, attack: 0.5, hold: 0.2, decay: 1.6 },
  ]
  for _ in 0..5 {
    bird = honk(150.0 + 190.0 * luck.float(), 0.016 * clarity, pan + 0.2 * luck.float() - 0.1)
    tones.push(Tone {
      ..bird,
      wave: :voice((700.0 + 700.0 * luck.float()) * clarity),
      glide: 0.7 + 0.5 * luck.float(),
      delay: beat_seconds * luck.float(),
      attack: 0.05,
    })
  }

  tones
}

pub fn cheer(bearing: F64, hz: F64) -> List<Tone> {
  List.filled_by(3, i => Tone {
    ..honk(hz * (1.0 + 0.5 * F64(i)), 0.05, bearing.sin()),
    delay: 0.07 * F64(i),
  })
}

// Two tones a hair apart, one in each ear, that swell for a bar and fade through the next.
fn swell(wave: Wave, hz: F64, gain: F64) -> List<Tone> {
  [-1.0, 1.0].map(side => Tone {
    wave,
    gain,
    hz: hz * (1.0 + 0.002 * side),
    pan: 0.6 * side,
    attack: 1.5 * beat_seconds,
    hold: 2.8 * beat_seconds,
    decay: 5.0 * beat_seconds,
  })
}

pub fn drone(hz: F64) -> List<Tone> { swell(:triangle, hz, 0.02) }
pub fn choir(hz: F64) -> List<Tone> { swell(:voice(850.0), hz, 0.012) }

pub fn bass(hz: F64) -> List<Tone> {
  [Tone { wave: :voice(240.0), hz, gain: 0.11, attack: 0.015, hold: 0.15, decay: 1.1 }]
}

pub fn reed(hz: F64) -> List<Tone> {
  [
    Tone {
      wave: :voice(hz * 2.5),
      hz,
      gain: 0.028,
      attack: 0.04,
      hold: 0.08,
      decay: 0.25,
      pan: 0.35,
    },
  ]
}
