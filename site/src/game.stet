// One visit to a lagoon or one try at a drill, played with three keys.
import ./beats { beat_at, beat_ms, open_beat }
import ./dance { Dance }
import ./meal { Meal, Outcome }
import ./mud { Foot }
import ./place { Place }
import ./season { Season }
import ./water { Stamp }

pub type Move = stamp(Foot) | dip

pub type Game { pub readonly dance: Dance, pub readonly meal: Meal }
  claim is_settled(@meal, @dance, @dance.beat)

// Each beat before `until` was settled by what arrived on it, whose that was, and your beak.
spec fn is_settled(meal: Meal, dance: Dance, until: Int) -> Bool {
  (every beat: Int {
    meal.outcome_at(beat)
      == if 0 <= beat < until { fair_outcome(dance, meal.dips, beat) } else { none }
  })
    and every mouthful in meal.mouthfuls {
      mouthful.beat < until and mouthful.morsels == dance.water.arriving(mouthful.beat).size
    }
}

spec fn fair_outcome(dance: Dance, dips: [Int], beat: Int) -> Outcome? {
  if dance.water.arriving(beat).is_empty() {
    if dips.has(beat) { :empty } else { none }
  } else if dance.wishes.has(beat) {
    if dips.has(beat) { :snatched } else { :fed }
  } else {
    if dips.has(beat) { :eaten } else { :uneaten }
  }
}

pub fn Game.new(place: Place, season: Season) -> Game {
  Game { dance: Dance(place, season), meal: Meal() }
}

// What a dance becomes by `time` if it's left to itself.
spec fn left_alone(dance: Dance, time: Int) -> Dance {
  var later = dance
  later.advance(time)
  later
}

pub fn Game.advance(edit self, time: Int) {
  // Misses only thin the music: the dance goes on in the same way, whatever became of the meal.
  claim identical(@dance, left_alone(old @dance, time))
  claim @dance.follows_from(old @dance)
  claim @meal.dips == old @meal.dips and @meal.stray_dips == old @meal.stray_dips

  from = @dance.beat
  @dance.advance(time)
  for beat in from..@dance.beat {
    invariant is_settled(@meal, @dance, beat)

    @meal.settle(beat, @dance.water.arriving(beat).size, @dance.wishes.has(beat))
  }
}

pub fn Game.finish_early(edit self) {
  require @dance.can_finish_early()
  claim identical(@meal, old @meal) and @dance.follows_from(old @dance)

  @dance.finish_early()
}

// It isn't too late for the last beat, or else it's just late for a note on that beat.
spec fn is_in_time(dance: Dance, time: Int) -> Bool {
  last = dance.length() - 1
  open_beat(time) <= last
    or (time - last * beat_ms <= 279
      and any morsel in dance.water.morsels { morsel.arrives == last })
}

// Returns false if the move wasn't made, as during a count-in or while your feet are resting.
pub fn Game.play(edit self, move: Move, time: Int) -> Bool {
  claim if move == :dip or not result { identical(@dance, left_alone(old @dance, time)) }
  claim if result and move is :stamp(foot) {
    @dance.water.stamps
      == left_alone(old @dance, time).water.stamps + [Stamp { dancer: :you, foot, time }]
  }

  claim @dance.follows_from(old @dance) and @dance.early_gong == old @dance.early_gong

  // A move is refused only if its beat has passed, the lagoon is over, or your feet are resting.
  spec may_stamp =
    open_beat(time) < old @dance.resting_beat() and not old @dance.water.place.is_solo()
  claim result
    == (old @dance.beat <= open_beat(time)
      and is_in_time(@dance, time)
      and (move == :dip or may_stamp))

  // Your beak is in the water for the beats that you dipped on, and no others.
  claim every beat: Int {
    @meal.dips.has(beat)
      == (old @meal.dips.has(beat) or (result and move == :dip and beat_at(time) == beat))
  }

  // A dip between beats is remembered by its time, unless it was refused.
  claim @meal.stray_dips
    == if result and move == :dip and beat_at(time) is none {
      old @meal.stray_dips + [time]
    } else {
      old @meal.stray_dips
    }

  @advance(time)
  prove open_beat(time) != @dance.beat or @dance.has_ended(time) != is_in_time(@dance, time)
  if open_beat(time) != @dance.beat or @dance.has_ended(time) { return false }
  match move {
    :stamp(foot) if @dance.can_stamp() => @dance.stamp(foot, time)
    :stamp(_) => return false
    :dip => if beat_at(time) is some(beat) { @meal.dip(beat) } else { @meal.stray(time) }
  }

  true
}
