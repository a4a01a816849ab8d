// One visit to a lagoon, played with three keys.
import ./beats { beat_at, open_beat }
import ./dance { Dance }
import ./lagoon { Lagoon }
import ./meal { Meal }
import ./mud { Foot }
import ./season { Season }

pub type Move = stamp(Foot) | dip

pub type Game { pub readonly dance: Dance, pub readonly meal: Meal }

pub fn Game.new(lagoon: Lagoon, season: Season) -> Game {
  Game { dance: Dance(lagoon, season), meal: Meal() }
}

pub fn Game.advance(edit self, time: Int) {
  from = @dance.beat
  @dance.advance(time)
  for beat in from..@dance.beat {
    @meal.settle(beat, @dance.water.arriving(beat).size, @dance.wishes.has(beat))
  }
}

// Returns false if the move wasn't made, as during a count-in or while your feet are resting.
pub fn Game.play(edit self, move: Move, time: Int) -> Bool {
  @advance(time)
  if open_beat(time) != @dance.beat or @dance.is_over() { return false }
  match move {
    :stamp(foot) if @dance.can_stamp() => @dance.stamp(foot, time)
    :stamp(_) => return false
    :dip => if beat_at(time) is some(beat) { @meal.dip(beat) }
  }

  true
}
