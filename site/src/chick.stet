// How the chick grows over the season: how often it begs, and how well it copies a step.
import random
import ./beats { open_beat, time_of }
import ./lagoon { Lagoon }
import ./mud { Foot }
import ./phrase { Step, moves }
import ./place { Place }
import ./water { Stamp }

// The fewest beats between two notes that it asks for. These are odd, so that its wishes wander
// through your pattern. In the first lagoon it's asleep, and in the last it feeds you.
pub table appetite(place: Place) -> Int? {
  :lagoon(:first_light | :far_shore) => none
  :lagoon(:nursery)                  => 11
  :lagoon(:salt_mirror)              => 13
  :lagoon(:ember_flats)              => 9
  :lagoon(:moon_water)               => 7
  :pool(:chick)                      => 5
  :pool(_)                           => none
}

// Whether it tries your steps in this phrase.
pub table practices(lagoon: Lagoon, phrase: Int) -> Bool {
  :salt_mirror | 3 or 7 or 11 or 15                 => true
  :ember_flats | 2 or 5 or 8 or 11 or 14            => true
  :moon_water  | 2 or 4 or 7 or 9 or 12 or 14 or 15 => true
  _            | _                                  => false
}

// The percentage of its steps that go wrong. The others are off by up to twice as many
// milliseconds.
table clumsiness(lagoon: Lagoon) -> Int {
  :moon_water  => 15
  :ember_flats => 30
  else         => 45
}

type Misstep = forgets | wrong_foot | rushes

pub fn perfect_stamps(step: Step, beat: Int) -> List<Stamp> {
  Foot.all
    .filter(foot => moves(step, foot))
    .map(foot => Stamp { dancer: :chick, foot, time: time_of(beat) })
}

pub fn clumsy_stamps(step: Step, beat: Int, lagoon: Lagoon) -> List<Stamp> {
  claim every stamp in result { stamp.dancer == :chick and open_beat(stamp.time) == beat }

  var luck = random.stream(beat, Int(lagoon))
  percent = clumsiness(lagoon)
  wobble = luck.between(-2 * percent, 2 * percent)
  misstep = if luck.below(100) < percent { luck.choice(Misstep.all) } else { none }
  match misstep {
    none => shifted(perfect_stamps(step, beat), wobble)
    some(:wrong_foot) => shifted(perfect_stamps(mirrored(step), beat), wobble)
    some(:rushes) => shifted(perfect_stamps(step, beat), -210)
    some(:forgets) => []
  }
}

fn shifted(stamps: [Stamp], ms: Int) -> List<Stamp> {
  stamps.map(stamp => Stamp { ..stamp, time: stamp.time + ms })
}

table mirrored(step: Step) -> Step {
  :left  => :right
  :right => :left
  else   => step
}
