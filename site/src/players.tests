// Players for other tests to borrow.
import ./beats { phrase_beats, time_of }
import ./game { Game }
import ./lagoon { Lagoon }
import ./mud { Foot }
import ./phrase { moves, written }
import ./season { Season }

pub type Beak = careful | greedy | idle

// Dances `phrases` round and round, until it's too late for every beat before `until`.
pub fn played(
  lagoon: Lagoon,
  phrases: [Str],
  beak: Beak,
  season: Season = Season(),
  until: Int = 200,
) -> Game {
  var game = Game(lagoon, season)
  for _ in 0..min(until, game.dance.length()) { play_beat(edit game, phrases, beak) }
  game
}

pub fn play_beat(edit game: Game, phrases: [Str], beak: Beak) {
  beat = game.dance.beat
  step = written(phrases[beat / phrase_beats % phrases.size])[beat % phrase_beats]
  for foot in Foot.all {
    if moves(step, foot) { _ = game.play(:stamp(foot), time_of(beat)) }
  }

  is_yours = not game.dance.water.arriving(beat).is_empty() and not game.dance.wishes.has(beat)
  if beak == :greedy or (beak == :careful and is_yours) { _ = game.play(:dip, time_of(beat)) }
  game.advance(time_of(beat) + 141)
}

pub fn season_of(visits: [(Lagoon, Str)]) -> Season {
  var season = Season()
  for (lagoon, letters) in visits {
    season.finish(played(lagoon, [letters], :idle).dance.water, Season())
  }

  season
}
