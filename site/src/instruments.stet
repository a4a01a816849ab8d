// A recipe for each sound.
import ./mud { Foot, Kind }
import ./sounds { Cue, Sound }
import ./tone { Tone }
import ./voices
import ./water { Dancer }

pub fn tones_of(sound: Sound) -> List<Tone> {
  // No sound is left without a recipe.
  claim not result.is_empty()

  match sound {
    :pulse(is_strong) => knock(is_strong)
    :splash(dancer, foot, kind) => panned(sized(splash(kind), dancer), side_of(foot))
    :slosh(dancer, foot) => panned(sized(slosh, dancer), side_of(foot))
    :new_mud(foot, kind) => panned(gurgle(kind), side_of(foot))
    :gong(hz) => struck(hz, 6.0, [(1.0, 0.22), (1.006, 0.1), (2.0, 0.1), (3.0, 0.07), (4.2, 0.04)])
    :bubble(foot, kind, height) => panned([bubble(kind, height, 0.04)], side_of(foot))
    :surfacing(foot, kind) => panned([bubble(kind, 1.0, 0.17)], side_of(foot))
    :note(foot, kind, hz) => panned(ring(kind, hz), side_of(foot) / 2.0)
    :gulp(hz) => gulp(hz)
    :sip => [Tone { wave: :noise, hz: 1100.0, glide: 0.6, gain: 0.2, decay: 0.12 }]
    :peep => [chirp(2300.0, 1.4, 0.1)]
    :trill => List.filled_by(4, i => Tone {
      ..chirp(3300.0 + 220.0 * F64(i), 1.05, 0.005),
      gain: 0.04,
      delay: 0.045 * F64(i),
    })
    :sigh => [Tone { ..chirp(2100.0, 0.6, 0.16), gain: 0.06 }]
    :murmur(bearing, seed) => voices.murmur(bearing, seed)
    :call(foot, hz) => [voices.honk(hz, 0.14, side_of(foot))]
    :cheer(bearing, hz) => voices.cheer(bearing, hz)
    :drone(hz) => voices.drone(hz)
    :bass(hz) => voices.bass(hz)
    :shaker => [
      Tone { wave: :noise, hz: 7500.0, gain: 0.09, attack: 0.015, decay: 0.11, pan: -0.3 },
    ]
    :reed(hz) => voices.reed(hz)
    :choir(hz) => voices.choir(hz)
  }
}

// Several sounds as one, in which each tone waits for its cue's time.
pub fn tones_in_rhythm(cues: [Cue]) -> List<Tone> {
  cues.flat_map(cue => {
    tones_of(cue.sound).map(tone => Tone { ..tone, delay: tone.delay + F64(cue.time) / 1000.0 })
  })
}

table side_of(foot: Foot) -> F64 {
  :left  => -0.65
  :right => 0.65
}

fn panned(tones: [Tone], pan: F64) -> List<Tone> { tones.map(tone => Tone { ..tone, pan }) }

// Small feet make higher, lighter splashes.
fn sized(tones: [Tone], dancer: Dancer) -> List<Tone> {
  if dancer == :you { return tones }
  tones.map(tone => Tone {
    ..tone,
    hz: tone.hz * 2.2,
    gain: tone.gain * 0.7,
    decay: tone.decay * 0.6,
  })
}

fn knock(is_strong: Bool) -> List<Tone> {
  weight = if is_strong { 1.0 } else { 0.6 }
  [
    Tone { hz: 150.0, glide: 0.45, gain: 0.3 * weight, decay: 0.22 },
    Tone {
      wave: :triangle,
      hz: 500.0 + 400.0 * weight,
      gain: 0.22 * weight,
      attack: 0.001,
      decay: 0.06,
    },
  ]
}

// Quick mud sounds bright and slow mud sounds deep, so a splash tells you what you've stirred.
table water_hz(kind: Kind) -> F64 {
  :shrimp => 620.0
  :seed   => 360.0
  :snail  => 200.0
}

fn splash(kind: Kind) -> List<Tone> {
  hz = water_hz(kind)
  [
    Tone { wave: :noise, hz: hz * 3.5, glide: 0.5, gain: 0.5, attack: 0.006, decay: 0.36 },
    Tone { hz: hz * 0.45, glide: 2.4, gain: 0.22, decay: 0.16 },
    Tone { ..bubble(kind, 0.6, 0.04), delay: 0.07 },
  ]
}

const slosh = [Tone { wave: :noise, hz: 320.0, glide: 0.6, gain: 0.5, attack: 0.04, decay: 0.3 }]

fn bubble(kind: Kind, height: F64, gain: F64) -> Tone {
  Tone { hz: water_hz(kind) * (0.7 + 0.6 * height), glide: 2.3, gain, attack: 0.01, decay: 0.13 }
}

// One bubble for each beat that this kind takes to rise.
fn gurgle(kind: Kind) -> List<Tone> {
  List.filled_by(kind.rise_beats, i => Tone {
    ..bubble(kind, 0.5 - 0.15 * F64(i), 0.05),
    delay: 0.04 * F64(i),
  })
}

// Each partial is a multiple of the pitch and a gain. The higher ones die sooner.
fn struck(hz: F64, decay: F64, partials: [(F64, F64)]) -> List<Tone> {
  partials.map(((ratio, gain)) => Tone { hz: hz * ratio, gain, decay: decay / ratio })
}

// Shrimp are glass, seeds are a thumb piano, and snails are a bronze bowl.
fn ring(kind: Kind, hz: F64) -> List<Tone> {
  match kind {
    :shrimp => struck(hz, 1.5, [(1.0, 0.24), (2.0, 0.06), (4.01, 0.03)])
    :seed => struck(hz, 1.3, [(1.0, 0.32), (3.0, 0.07), (5.9, 0.05)])
    :snail => struck(hz, 2.8, [(1.0, 0.26), (2.0, 0.16), (3.01, 0.1), (5.02, 0.04)])
  }
}

// A catch finishes the note with its own overtones, so a well-fed tune sparkles.
fn gulp(hz: F64) -> List<Tone> {
  [
    Tone { hz: 420.0, glide: 0.4, gain: 0.18, decay: 0.14 },
    Tone { hz: hz * 2.0, gain: 0.08, delay: 0.02, decay: 0.9, pan: -0.4 },
    Tone { hz: hz * 3.0, gain: 0.05, delay: 0.09, decay: 0.8, pan: 0.4 },
  ]
}

fn chirp(hz: F64, glide: F64, hold: F64) -> Tone {
  Tone { hz, glide, hold, gain: 0.12, attack: 0.012, decay: 0.08, pan: 0.3 }
}
