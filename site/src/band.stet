// The music behind the game, which fills as you catch and thins as you miss.
import ./beats { phrase_beats }
import ./cues { after_beat, on_beat }
import ./lagoon { Lagoon }
import ./meal { Fullness }
import ./sounds { Cue }
import ./tuning { ground_at, octave, pitch }

pub table Part | joins_at: Int {
  drone        | 2
  bass         | 6
  shaker       | 9
  reeds        | 12
  choir        | 15
}

pub fn playing(fullness: Fullness) -> List<Part> {
  Part.all.filter(part => fullness >= part.joins_at)
}

pub fn backing(lagoon: Lagoon, beat: Int, fullness: Fullness) -> List<Cue> {
  playing(fullness).flat_map(part => line_of(part, lagoon, beat))
}

fn line_of(part: Part, lagoon: Lagoon, beat: Int) -> List<Cue> {
  ground = ground_at(beat)
  chord = [0, 2, 3].map(step => pitch(lagoon, ground + step))
  low = ground.floor_mod(octave) - 2 * octave
  match (part, beat.floor_mod(phrase_beats)) {
    (:drone, 0 | 4) => [-octave, -2].map(degree => on_beat(beat, :drone(pitch(lagoon, degree))))
    (:bass, 0 | 4) => [on_beat(beat, :bass(pitch(lagoon, low)))]
    (:bass, 1 | 5) => [after_beat(beat, :bass(pitch(lagoon, low + octave)))]
    (:bass, 7) => [on_beat(beat, :bass(pitch(lagoon, low + 3)))]
    (:shaker, 1 | 3 | 5 | 7) => [on_beat(beat, :shaker), after_beat(beat, :shaker)]
    (:shaker, _) => [after_beat(beat, :shaker)]
    (:reeds, 0 | 2 | 4 | 6) => chord.map(hz => after_beat(beat, :reed(hz)))
    (:choir, 0 | 4) => chord.map(hz => on_beat(beat, :choir(2.0 * hz)))
    else => []
  }
}

expect backing(:nursery, 0, 0).is_empty()
expect playing(9) == [:drone, :bass, :shaker]
