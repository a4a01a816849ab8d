// Each lagoon has a five-note scale in just intonation, so any notes that overlap agree.
import ./beats { phrase_beats }
import ./lagoon { Lagoon }
import ./mud { Kind }
import ./water { Morsel }

pub const octave = 5

data Scale { root_hz: F64, ratios: [F64; 5] }

const major = [1.0, 9.0 / 8.0, 5.0 / 4.0, 3.0 / 2.0, 5.0 / 3.0]
const open = [1.0, 9.0 / 8.0, 4.0 / 3.0, 3.0 / 2.0, 5.0 / 3.0]
const suspended = [1.0, 9.0 / 8.0, 4.0 / 3.0, 3.0 / 2.0, 16.0 / 9.0]
const minor = [1.0, 6.0 / 5.0, 4.0 / 3.0, 3.0 / 2.0, 9.0 / 5.0]

table scale_of(lagoon: Lagoon) -> Scale {
  :first_light or :far_shore => Scale { root_hz: 264.0, ratios: major }
  :nursery                   => Scale { root_hz: 297.0, ratios: major }
  :salt_mirror               => Scale { root_hz: 275.0, ratios: open }
  :ember_flats               => Scale { root_hz: 247.5, ratios: suspended }
  :moon_water                => Scale { root_hz: 220.0, ratios: minor }
}

// Degree 0 is the scale's root, and the degrees go on through the octaves in both directions.
pub fn pitch(lagoon: Lagoon, degree: Int) -> F64 {
  scale = scale_of(lagoon)
  scale.root_hz * scale.ratios[degree.floor_mod(octave)] * F64(degree.floor_div(octave)).exp2()
}

// One tune lies buried in the mud, and a stamp digs up the note that's under it. Each kind brings
// that back after its own delay and in its own octave, which is what makes a round.
const buried_tune = [0, 1, 2, 3, 1, 2, 1, 0, 2, 3, 4, 2, 3, 1, 0, -1]

// The tune is moved up or down the scale each time through.
const verses = [0, -1, 1, 0]

pub table register(kind: Kind) -> Int {
  :shrimp => octave
  :seed   => 0
  :snail  => -octave
}

pub fn pitch_of(lagoon: Lagoon, morsel: Morsel) -> F64 {
  buried = buried_tune[morsel.stirred.floor_mod(buried_tune.size)]
  verse = verses[morsel.stirred.floor_div(buried_tune.size).floor_mod(verses.size)]
  lift = if morsel.stamp.foot == :right { 2 } else { 0 }
  pitch(lagoon, register(morsel.kind) + buried + verse + lift)
}

const bass_line = [0, 0, -1, -2, -3, -1, -2, 0]

// The degree that the harmony rests on, which moves with each phrase.
pub fn ground_at(beat: Int) -> Int {
  bass_line[beat.floor_div(phrase_beats).floor_mod(bass_line.size)]
}

expect [-5, -2, 0, 2, 5].map(degree => pitch(:first_light, degree))
  == [132.0, 198.0, 264.0, 330.0, 528.0]
