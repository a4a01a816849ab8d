// The season's one tempo. Times are in milliseconds from a lagoon's first beat, which is beat 0.

// Every lagoon shares this, so a morsel's rise is the same by the clock as well as by the count.
pub const beat_ms = 560

// How early or late a stamp or a dip may be, and still be on the beat.
pub const leeway_ms = 140

pub const phrase_beats = 8

pub fn time_of(beat: Int) -> Int { beat * beat_ms }

// The beat that a time is on, or none if it falls between two.
pub fn beat_at(time: Int) -> Int? {
  claim every beat: Int {
    (result == beat) == (-leeway_ms <= time - beat * beat_ms <= leeway_ms)
  }

  beat = open_beat(time)
  if time >= time_of(beat) - leeway_ms { beat } else { none }
}

// The first beat that it isn't yet too late for.
pub fn open_beat(time: Int) -> Int { (time - leeway_ms - 1).floor_div(beat_ms) + 1 }

expect [-141, -140, 0, 140, 141].map(beat_at) == [none, 0, 0, 0, none]
expect [419, 420, 700, 701].map(beat_at) == [none, 1, 1, none]
expect [-420, -419, 140, 141].map(open_beat) == [-1, 0, 0, 1]
