// The other flamingos, who murmur as you turn, call out a step to try, and cheer if you dance it.
import math { tau }
import ./beats { phrase_beats }
import ./cues { after_beat, on_beat }
import ./dance { Dance }
import ./lagoon { Lagoon, turn_beats }
import ./mud { Foot }
import ./phrase { Phrase, danced_in, moves, written }
import ./place { Place }
import ./sounds { Cue, Sound }
import ./tuning { pitch }

// It calls until your feet rest, though in a lagoon it soon leaves you to it.
fn calling_beats(dance: Dance) -> Int {
  gong = dance.resting_beat()
  if dance.water.place is :pool(_) { gong } else { min(gong, 2 * phrase_beats) }
}

pub table step_for(place: Place) -> Phrase? {
  :lagoon(:first_light) => written("L...R...")
  :lagoon(:nursery)     => written("LR..L...")
  :lagoon(:salt_mirror) => written("LRL...R.")
  :lagoon(:ember_flats) => written("L..R..L.")
  :lagoon(:moon_water)  => written("LR.LR.L.")
  :lagoon(:far_shore)   => none
  :pool(:round)         => written("L.R.L...")
  :pool(_)              => none
}

// You turn to your right, so the flock slides away to your left, and comes round behind you.
pub fn bearing_at(beats: F64) -> F64 { -tau * beats / F64(turn_beats) }

pub fn call_for(lagoon: Lagoon, foot: Foot) -> Sound { :call(foot, pitch(lagoon, 3 * Int(foot))) }

pub fn chatter(dance: Dance) -> List<Cue> {
  // It never calls for a foot that's resting.
  claim dance.beat < dance.resting_beat() or every cue in result { cue.sound is not :call(_, _) }

  (lagoon, beat) = (dance.water.place.backdrop(), dance.beat)
  bearing = bearing_at(F64(beat))
  var heard = called_feet(dance).map(foot => on_beat(beat, call_for(lagoon, foot)))
  if has_joined_in(dance) {
    heard.push(after_beat(beat - 1, :cheer(bearing, pitch(lagoon, 0))))
  }

  heard + [on_beat(beat, :murmur(bearing, beat))]
}

fn called_feet(dance: Dance) -> List<Foot> {
  step = step_for(dance.water.place) else return []
  if dance.beat >= calling_beats(dance) { return [] }
  Foot.all.filter(foot => moves(step[dance.beat % phrase_beats], foot))
}

// Whether a phrase has just ended in which you danced the flock's step.
fn has_joined_in(dance: Dance) -> Bool {
  dance.beat % phrase_beats == 0
    and step_for(dance.water.place)
      == danced_in(dance.water.stamps, :you, dance.beat / phrase_beats - 1)
}
