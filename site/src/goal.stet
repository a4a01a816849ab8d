// What each drill asks of a try, and where a try fell short.
import ./beats { beat_at, phrase_beats }
import ./drill { Drill, phrases_in_try }
import ./flock
import ./game { Game }
import ./mud { Kind }
import ./phrase { danced_in, written }
import ./water { Stamp }

pub const most_empty_dips = 4

// The things that a goal counts. A round is a phrase that's danced as the flock calls it.
pub type Aim = beats | eaten | eaten_of(Kind) | fed | rounds | notes_of_round

table aims_of(drill: Drill) -> List<(Aim, Int)> {
  :feet     => [(:beats, 8)]
  :beak     => [(:eaten, 4)]
  :slow_mud => [(:eaten_of(:seed), 2), (:eaten_of(:snail), 2)]
  :chick    => [(:eaten, 2), (:fed, 2)]
  :round    => [(:rounds, 1), (:notes_of_round, 3)]
}

pub type Shortfall = too_few(aim: Aim, reached: Int, needed: Int) | empty_dips(Int)

pub fn passes(drill: Drill, game: Game) -> Bool {
  spec meal = game.meal
  spec is_tidy = meal.mouthfuls.count(it => it.outcome == :empty) <= 4

  claim if drill == :feet {
    result == (is_tidy and stamped_before(game.dance.water.stamps, 32) >= 8)
  }

  claim if drill == :beak { result == (is_tidy and meal.tally().eaten >= 4) }
  claim if drill == :slow_mud {
    result == (is_tidy and eaten_of(game, :seed) >= 2 and eaten_of(game, :snail) >= 2)
  }

  claim if drill == :chick {
    result == (is_tidy and meal.tally().eaten >= 2 and meal.tally().fed >= 2)
  }

  claim if drill == :round {
    result == (is_tidy and any index in 0..4 { is_whole_round(game, index) })
  }

  shortfalls(drill, game).is_empty()
}

spec fn stamped_before(stamps: [Stamp], end: Int) -> Int {
  range_list(0, end).count(beat => any stamp in stamps { beat_at(stamp.time) == beat })
}

spec fn eaten_of(game: Game, kind: Kind) -> Int {
  game.dance.water.morsels.count(
    it => it.kind == kind and game.meal.outcome_at(it.arrives) == :eaten
  )
}

spec fn is_whole_round(game: Game, index: Int) -> Bool {
  is_called(game, index) and are_notes_eaten(game, index)
}

spec fn is_called(game: Game, index: Int) -> Bool {
  danced_in(game.dance.water.stamps, :you, index) == written("L.R.L...")
}

spec fn are_notes_eaten(game: Game, index: Int) -> Bool {
  game.meal.outcome_at(index * 8 + 2) == :eaten
    and game.meal.outcome_at(index * 8 + 4) == :eaten
    and game.meal.outcome_at(index * 8 + 6) == :eaten
}

pub fn shortfalls(drill: Drill, game: Game) -> List<Shortfall> {
  claim result.is_empty()
    == ((every target in aims_of(drill) { progress(game, target.0) >= target.1 })
      and game.meal.mouthfuls.count(it => it.outcome == :empty) <= most_empty_dips)

  var found = aims_of(drill)
    .filter(((aim, needed)) => progress(game, aim) < needed)
    .map(((aim, needed)) => Shortfall.too_few(aim, progress(game, aim), needed))

  // With no round, there were no notes of one to eat.
  if found.first() is some(:too_few(:rounds, _, _)) { found.truncate(1) }
  empty_dips = game.meal.mouthfuls.count(mouthful => mouthful.outcome == :empty)
  if empty_dips > most_empty_dips { found.push(:empty_dips(empty_dips)) }
  found
}

fn progress(game: Game, aim: Aim) -> Int {
  match aim {
    :beats => beats_stamped(game.dance.water.stamps)
    :eaten => game.meal.tally().eaten
    :eaten_of(kind) => count_eaten(game, kind)
    :fed => game.meal.tally().fed
    :rounds => rounds_in(game).size
    :notes_of_round => best_round(game)
  }
}

fn beats_stamped(stamps: [Stamp]) -> Int {
  claim result == stamped_before(stamps, 32)

  var count = 0
  for beat in 0..phrases_in_try * phrase_beats {
    if stamps.any(stamp => beat_at(stamp.time) == beat) { count += 1 }
  }

  count
}

fn count_eaten(game: Game, kind: Kind) -> Int {
  claim result == eaten_of(game, kind)

  game.dance.water.morsels.count(morsel => morsel.kind == kind and was_eaten(game, morsel.arrives))
}

fn was_eaten(game: Game, beat: Int) -> Bool { game.meal.outcome_at(beat) == :eaten }

fn rounds_in(game: Game) -> List<Int> {
  claim every index: Int {
    result.has(index) == (0 <= index < 4 and is_called(game, index))
  }

  var rounds = List<Int>()
  for index in 0..phrases_in_try {
    if danced_in(game.dance.water.stamps, :you, index) == flock.step_for(:pool(:round)) {
      rounds.push(index)
    }
  }

  rounds
}

// The most notes that you ate from any one round.
fn best_round(game: Game) -> Int {
  claim (result >= 3) == any index in 0..4 { is_whole_round(game, index) }

  rounds_in(game).map(index => notes_eaten(game, index)).max() else 0
}

// A round's steps stir up shrimp, which ring on these beats of the same phrase.
fn notes_eaten(game: Game, index: Int) -> Int {
  claim (result >= 3) == are_notes_eaten(game, index)

  [2, 4, 6].count(beat => was_eaten(game, index * phrase_beats + beat))
}
