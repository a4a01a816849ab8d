// The other flamingos, who murmur as you turn, call out a step to try, and cheer if you dance it.
import math { tau }
import ./beats { phrase_beats }
import ./cues { after_beat, on_beat }
import ./dance { Dance }
import ./lagoon { Lagoon, turn_beats }
import ./mud { Foot }
import ./phrase { Phrase, danced_in, moves, written }
import ./sounds { Cue }
import ./tuning { pitch }

const calling_beats = 2 * phrase_beats

pub table step_for(lagoon: Lagoon) -> Phrase? {
  :first_light => written("L...R...")
  :nursery     => written("LR..L...")
  :salt_mirror => written("LRL...R.")
  :ember_flats => written("L..R..L.")
  :moon_water  => written("LR.LR.L.")
  :far_shore   => none
}

// You turn to your right, so the flock slides away to your left, and comes round behind you.
pub fn bearing_at(beats: F64) -> F64 { -tau * beats / F64(turn_beats) }

pub fn chatter(dance: Dance) -> List<Cue> {
  (lagoon, beat) = (dance.water.lagoon, dance.beat)
  bearing = bearing_at(F64(beat))
  var heard =
    called_feet(dance).map(foot => on_beat(beat, :call(foot, pitch(lagoon, 3 * Int(foot)))))
  if has_joined_in(dance) {
    heard.push(after_beat(beat - 1, :cheer(bearing, pitch(lagoon, 0))))
  }

  heard + [on_beat(beat, :murmur(bearing, beat))]
}

fn called_feet(dance: Dance) -> List<Foot> {
  step = step_for(dance.water.lagoon) else return []
  if dance.beat >= calling_beats { return [] }
  Foot.all.filter(foot => moves(step[dance.beat % phrase_beats], foot))
}

// Whether a phrase has just ended in which you danced the flock's step.
fn has_joined_in(dance: Dance) -> Bool {
  dance.beat % phrase_beats == 0
    and step_for(dance.water.lagoon)
      == danced_in(dance.water.stamps, :you, dance.beat / phrase_beats - 1)
}
