// The stamps that have landed in one place, and the morsels that they stirred up.
import ./beats { beat_at, open_beat }
import ./mud { Foot, Kind }
import ./place { Place }

pub type Dancer = you | chick

pub data Stamp { dancer: Dancer, foot: Foot, time: Int }

// `stirred` and `arrives` are beats.
pub data Morsel { stamp: Stamp, kind: Kind, stirred: Int, arrives: Int }

pub type Water {
  pub readonly place: Place,
  pub readonly stamps: List<Stamp> = [],
  pub readonly morsels: List<Morsel> = [],
  // The first beat on which nothing is left to arrive.
  pub readonly clear_from: Int = 0,
}
  // Every morsel comes from a real stamp, and every stamp on the beat has just one morsel.
  claim @morsels.map(morsel => morsel.stamp)
    == @stamps.filter(stamp => beat_at(stamp.time) is not none)
  claim every morsel in @morsels {
    @stamps.has(morsel.stamp) and beat_at(morsel.stamp.time) == morsel.stirred
  }
  // Each kind always takes the same time to rise.
  claim every morsel in @morsels { morsel.arrives - morsel.stirred == morsel.kind.rise_beats }
  // A morsel is of the kind that lay under that foot.
  claim every morsel in @morsels {
    morsel.kind == @place.mud_at(morsel.stirred).under(morsel.stamp.foot)
  }
  claim every morsel in @morsels { morsel.arrives < @clear_from }
  claim @clear_from == 0 or any morsel in @morsels { morsel.arrives == @clear_from - 1 }

pub fn Water.new(place: Place) -> Water { Water { place } }

// A stamp between two beats only sloshes, and stirs nothing up.
pub fn Water.land(edit self, stamp: Stamp) {
  claim @stamps == old @stamps + [stamp] and @place == old @place
  claim every i, morsel in old @morsels { @morsels.get(i) == morsel }
  claim every beat: Int {
    if beat <= open_beat(stamp.time) + 1 { @arriving(beat) == old @arriving(beat) }
  }

  @stamps.push(stamp)
  stirred = beat_at(stamp.time) else return
  kind = @place.mud_at(stirred).under(stamp.foot)
  arrives = stirred + kind.rise_beats
  @morsels.push(Morsel { stamp, kind, stirred, arrives })
  @clear_from = max(@clear_from, arrives + 1)
}

pub fn Water.arriving(self, beat: Int) -> List<Morsel> {
  @morsels.filter(morsel => morsel.arrives == beat)
}
