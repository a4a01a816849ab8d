// One visit to a lagoon, played with three keys.
import ./beats { beat_at, open_beat }
import ./dance { Dance }
import ./lagoon { Lagoon }
import ./meal { Meal }
import ./mud { Foot }
import ./season { Season }
import ./water { Stamp }

pub type Move = stamp(Foot) | dip

pub type Game { pub readonly dance: Dance, pub readonly meal: Meal }

pub fn Game.new(lagoon: Lagoon, season: Season) -> Game {
  Game { dance: Dance(lagoon, season), meal: Meal() }
}

// What a dance becomes by `time` if it's left to itself.
spec fn left_alone(dance: Dance, time: Int) -> Dance {
  var later = dance
  later.advance(time)
  later
}

pub fn Game.advance(edit self, time: Int) {
  // Misses only thin the music: the dance goes on in the same way, whatever became of the meal.
  claim identical(@dance, left_alone(old @dance, time))
  claim @dance.follows_from(old @dance)

  from = @dance.beat
  @dance.advance(time)
  for beat in from..@dance.beat {
    @meal.settle(beat, @dance.water.arriving(beat).size, @dance.wishes.has(beat))
  }
}

// Returns false if the move wasn't made, as during a count-in or while your feet are resting.
pub fn Game.play(edit self, move: Move, time: Int) -> Bool {
  claim if move == :dip or not result { identical(@dance, left_alone(old @dance, time)) }
  claim if result and move is :stamp(foot) {
    @dance.water.stamps
      == left_alone(old @dance, time).water.stamps + [Stamp { dancer: :you, foot, time }]
  }

  claim @dance.follows_from(old @dance)

  @advance(time)
  if open_beat(time) != @dance.beat or @dance.is_over() { return false }
  match move {
    :stamp(foot) if @dance.can_stamp() => @dance.stamp(foot, time)
    :stamp(_) => return false
    :dip => if beat_at(time) is some(beat) { @meal.dip(beat) }
  }

  true
}
