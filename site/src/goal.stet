// What each drill asks of a try, and where a try fell short.
import ./beats { beat_at, phrase_beats }
import ./drill { Drill, phrases_in_try }
import ./flock
import ./game { Game }
import ./mud { Kind }
import ./phrase { danced_in, written }

pub const most_empty_dips = 4

// The things that a goal counts. A round is a phrase that's danced as the flock calls it.
pub type Aim = beats | eaten | eaten_of(Kind) | fed | rounds | notes_of_round

table aims_of(drill: Drill) -> List<(Aim, Int)> {
  :feet     => [(:beats, 8)]
  :beak     => [(:eaten, 4)]
  :slow_mud => [(:eaten_of(:seed), 2), (:eaten_of(:snail), 2)]
  :chick    => [(:eaten, 2), (:fed, 2)]
  :round    => [(:rounds, 1), (:notes_of_round, 3)]
}

pub type Shortfall = too_few(aim: Aim, reached: Int, needed: Int) | empty_dips(Int)

pub fn passes(drill: Drill, game: Game) -> Bool {
  require game.dance.water.place == :pool(drill)
  claim result
    == (meets_goal(drill, game) and game.meal.mouthfuls.count(it => it.outcome == :empty) <= 4)

  shortfalls(drill, game).is_empty()
}

spec fn meets_goal(drill: Drill, game: Game) -> Bool {
  (water, meal) = (game.dance.water, game.meal)
  eaten = water.morsels.filter(morsel => meal.outcome_at(morsel.arrives) == :eaten)
  match drill {
    :feet =>
      range_list(0, 32).count(beat => any it in water.stamps { beat_at(it.time) == beat }) >= 8
    :beak => meal.tally().eaten >= 4
    :slow_mud =>
      eaten.count(it => it.kind == :seed) >= 2 and eaten.count(it => it.kind == :snail) >= 2
    :chick => meal.tally().eaten >= 2 and meal.tally().fed >= 2
    :round => any index in 0..4 {
      danced_in(water.stamps, :you, index) == written("L.R.L...")
        and every beat in [2, 4, 6] { meal.outcome_at(index * 8 + beat) == :eaten }
    }
  }
}

pub fn shortfalls(drill: Drill, game: Game) -> List<Shortfall> {
  var found = List<Shortfall>()
  for (aim, needed) in aims_of(drill) {
    reached = progress(game, aim)
    if reached >= needed { continue }
    found.push(:too_few(aim, reached, needed))

    // With no round, there were no notes of one to eat.
    if aim == :rounds { break }
  }

  empty_dips = game.meal.mouthfuls.count(mouthful => mouthful.outcome == :empty)
  if empty_dips > most_empty_dips { found.push(:empty_dips(empty_dips)) }
  found
}

fn progress(game: Game, aim: Aim) -> Int {
  water = game.dance.water
  match aim {
    :beats => List
      .filled_by(phrases_in_try * phrase_beats, beat => beat)
      .count(beat => water.stamps.any(stamp => beat_at(stamp.time) == beat))
    :eaten => game.meal.tally().eaten
    :eaten_of(kind) => water.morsels.count(it => it.kind == kind and was_eaten(game, it.arrives))
    :fed => game.meal.tally().fed
    :rounds => rounds_in(game).size
    :notes_of_round => rounds_in(game).map(index => notes_eaten(game, index)).max() else 0
  }
}

fn was_eaten(game: Game, beat: Int) -> Bool { game.meal.outcome_at(beat) == :eaten }

fn rounds_in(game: Game) -> List<Int> {
  water = game.dance.water
  List
    .filled_by(phrases_in_try, index => index)
    .filter(index => danced_in(water.stamps, :you, index) == flock.step_for(water.place))
}

// The round's steps stir up shrimp, which ring on these beats of the same phrase.
const notes_of_round = [2, 4, 6]

fn notes_eaten(game: Game, index: Int) -> Int {
  notes_of_round.count(beat => was_eaten(game, index * phrase_beats + beat))
}
