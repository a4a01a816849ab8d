// The sounds that the game is played by. None of them depends on how full the music is.
import ./beats { beat_at, beat_ms, time_of }
import ./dance { Dance }
import ./game { Game, Move }
import ./lag { longest_delay }
import ./lagoon { Lagoon }
import ./mud { Foot }
import ./place { Place }
import ./sounds { Cue, Sound }
import ./tuning { octave, pitch, pitch_of }
import ./water { Morsel, Stamp }

pub const count_in_beats = 4

pub fn on_beat(beat: Int, sound: Sound) -> Cue { Cue { time: time_of(beat), sound } }

pub fn after_beat(beat: Int, sound: Sound) -> Cue {
  Cue { time: time_of(beat) + beat_ms / 2, sound }
}

spec fn says_to_dip(cues: [Cue]) -> Bool {
  any cue in cues { cue.sound is :surfacing(_, _) }
}

spec fn is_yours(dance: Dance, beat: Int) -> Bool {
  not dance.wishes.has(beat) and any morsel in dance.water.morsels { morsel.arrives == beat }
}

// What to play for the dance's open beat, besides its notes. It's all known three quarters of a
// beat ahead, which leaves time to schedule it exactly.
pub fn signals(dance: Dance) -> List<Cue> {
  spec now = time_of(dance.beat)

  // With your eyes shut you hear every beat, and a peep before each of the chick's.
  claim any cue in result { cue.time == now and cue.sound is :pulse(_) }
  claim (any cue in result { cue.time == now and cue.sound is :peep })
    == dance.wishes.has(dance.beat + 1)
  claim every cue in result { cue.sound is not :note(_, _, _) }

  // The gong is heard just when the feet come to rest.
  claim (any cue in result { cue.time == now and cue.sound is :gong(_) })
    == (dance.beat == dance.resting_beat())

  // You're told to dip just when the next note is yours, so your ears never make you rob the chick.
  claim says_to_dip(result) == is_yours(dance, dance.beat + 1)
  claim every cue in result {
    cue.sound is not :surfacing(_, _) or cue.time == now + beat_ms / 2
  }

  place = dance.water.place
  steps = dance.lifted.map(stamp => Cue { time: stamp.time, sound: footfall(place, stamp) })
  [pulse(dance.beat)] + warnings(dance, dance.beat) + steps + landmarks(dance)
}

// The last beat of a count-in repeats its warnings, which a pause may have made you forget. But if
// the open beat's note has already rung, a peep would seem to ask for the one after it.
pub fn count_in(game: Game, has_rung: Bool = false) -> List<Cue> {
  spec beat = game.dance.beat

  // You're told to dip just when there's a note of yours that you haven't yet eaten.
  claim says_to_dip(result) == (is_yours(game.dance, beat) and not game.meal.dips.has(beat))
  claim (any cue in result { cue.sound is :peep }) == (game.dance.wishes.has(beat) and not has_rung)

  dance = game.dance
  List.filled_by(count_in_beats, i => pulse(dance.beat - count_in_beats + i))
    + warnings(dance, dance.beat - 1, dips: game.meal.dips)
      .filter(cue => not (has_rung and cue.sound is :peep))
}

fn pulse(beat: Int) -> Cue { on_beat(beat, :pulse(beat.floor_mod(4) == 0)) }

pub fn notes(lagoon: Lagoon, morsels: [Morsel]) -> List<Cue> {
  // Each morsel has one note, of its own foot and kind, timed for the beat on which it arrives.
  claim result.size == morsels.size
  claim every i, morsel in morsels {
    result[i].time == morsel.arrives * beat_ms
      and result[i].sound is :note(foot, kind, _)
      and foot == morsel.stamp.foot
      and kind == morsel.kind
  }

  morsels.map(morsel => on_beat(morsel.arrives, note_of(lagoon, morsel)))
}

fn note_of(lagoon: Lagoon, morsel: Morsel) -> Sound {
  :note(morsel.stamp.foot, morsel.kind, pitch_of(lagoon, morsel))
}

// A count-in goes back to before your latest `dips`, but what they caught has left the water.
fn warnings(dance: Dance, beat: Int, dips: [Int] = []) -> List<Cue> {
  claim says_to_dip(result) == (is_yours(dance, beat + 1) and not dips.has(beat + 1))

  rising = dance.water.morsels.filter(
    morsel => morsel.stirred < beat < morsel.arrives and not dips.has(morsel.arrives)
  )
  is_wanted = dance.wishes.has(beat + 1)
  bubbles = rising.map(morsel => after_beat(beat, bubbling(morsel, beat, is_wanted)))
  if is_wanted { bubbles + [on_beat(beat, :peep), after_beat(beat, :peep)] } else { bubbles }
}

// A morsel that's yours to catch makes a louder bubble half a beat before it arrives.
fn bubbling(morsel: Morsel, beat: Int, is_wanted: Bool) -> Sound {
  if morsel.arrives == beat + 1 and not is_wanted {
    return :surfacing(morsel.stamp.foot, morsel.kind)
  }

  :bubble(morsel.stamp.foot, morsel.kind, F64(beat - morsel.stirred) / F64(morsel.kind.rise_beats))
}

fn landmarks(dance: Dance) -> List<Cue> {
  (place, beat) = (dance.water.place, dance.beat)
  if beat == dance.resting_beat() {
    return [on_beat(beat, :gong(pitch(place.backdrop(), -octave)))]
  }

  ahead = place.mud_at(beat + 1)
  if ahead == place.mud_at(beat) or beat + 1 >= dance.resting_beat() { return [] }
  Foot.all.map(foot => after_beat(beat, :new_mud(foot, ahead.under(foot))))
}

fn footfall(place: Place, stamp: Stamp) -> Sound {
  beat = beat_at(stamp.time) else return :slosh(stamp.dancer, stamp.foot)
  :splash(stamp.dancer, stamp.foot, place.mud_at(beat).under(stamp.foot))
}

// What you hear at once when you make a move.
pub fn answer(game: Game, move: Move, time: Int) -> Sound {
  // A splash means that you stirred something up, and a gulp that you caught a note of your own.
  claim (result is :splash(_, _, _)) == (move != :dip and beat_at(time) is not none)
  claim (result is :gulp(_))
    == (move == :dip and beat_at(time) is some(beat) and is_yours(game.dance, beat))

  water = game.dance.water
  if move is :stamp(foot) {
    return footfall(water.place, Stamp { dancer: :you, foot, time })
  }

  beat = beat_at(time) else return :sip
  caught = water.arriving(beat)
  morsel = caught.first() else return :sip
  if game.dance.wishes.has(beat) { :sigh } else { :gulp(pitch_of(water.place.backdrop(), morsel)) }
}

pub fn thanks(game: Game) -> List<Cue> {
  last = game.dance.beat - 1
  if game.meal.outcome_at(last) == :fed { [after_beat(last, :trill)] } else { [] }
}

// A lagoon greets you with as many notes as its number, in its own scale.
pub fn greeting(lagoon: Lagoon) -> List<Cue> {
  claim result.size == Int(lagoon) + 1

  // It's sent at time 0, and a sound that's due too soon after that would lose its place.
  claim every cue in result { cue.time > longest_delay }

  List.filled_by(Int(lagoon) + 1, i => Cue {
    time: beat_ms + i * beat_ms / 4,
    sound: :note(Foot.all[i % 2], :seed, pitch(lagoon, i)),
  })
}
