// Eight beats of footwork, which is what the chick learns from you.
import json { Json }
import ./beats { beat_at, phrase_beats }
import ./mud { Foot }
import ./water { Dancer, Stamp }

pub type Step = rest | left | right | both
pub Step is Json

pub table moves(step: Step, foot: Foot) -> Bool {
  :left or :both  | :left  => true
  :right or :both | :right => true
  _               | _      => false
}

table step_of(left: Bool, right: Bool) -> Step {
  false | false => :rest
  true  | false => :left
  false | true  => :right
  true  | true  => :both
}

pub type Phrase = List<Step> where it.size == phrase_beats

pub fn is_still(phrase: Phrase) -> Bool { phrase.all(step => step == :rest) }

// Whether `phrase` is just what this dancer stamped in the lagoon's phrase `index`, with no step
// added, dropped or moved to the other foot.
pub spec fn was_danced(phrase: Phrase, stamps: [Stamp], dancer: Dancer, index: Int) -> Bool {
  every i in 0..phrase_beats {
    every foot: Foot {
      moves(phrase[i], foot) == any stamp in stamps {
        stamp.dancer == dancer
          and stamp.foot == foot
          and beat_at(stamp.time) == index * phrase_beats + i
      }
    }
  }
}

pub fn danced_in(stamps: [Stamp], dancer: Dancer, index: Int) -> Phrase {
  claim was_danced(result, stamps, dancer, index)

  List.filled_by(phrase_beats, i => step_at(stamps, dancer, index * phrase_beats + i))
}

fn step_at(stamps: [Stamp], dancer: Dancer, beat: Int) -> Step {
  step_of(has_stamped(stamps, dancer, :left, beat), has_stamped(stamps, dancer, :right, beat))
}

fn has_stamped(stamps: [Stamp], dancer: Dancer, foot: Foot, beat: Int) -> Bool {
  stamps.any(stamp => stamp.dancer == dancer and stamp.foot == foot and beat_at(stamp.time) == beat)
}

// What you danced in a lagoon's first `count` phrases, leaving out those where you stood still.
pub fn your_phrases(stamps: [Stamp], count: Int) -> List<Phrase> {
  claim every phrase in result {
    not is_still(phrase) and any index in 0..count { was_danced(phrase, stamps, :you, index) }
  }

  claim every index in 0..count {
    phrase = danced_in(stamps, :you, index)
    is_still(phrase) or result.has(phrase)
  }

  var phrases = List<Phrase>()
  for index in 0..count {
    phrase = danced_in(stamps, :you, index)
    if not is_still(phrase) { phrases.push(phrase) }
  }

  phrases
}

// Reads a phrase that's written as in "L.R.B...", where B is both feet.
pub fn written(letters: Str) -> Phrase {
  require letters.size == phrase_beats

  List.filled_by(phrase_beats, i => step_of(letters[i] is 'L' | 'B', letters[i] is 'R' | 'B'))
}
