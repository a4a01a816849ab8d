// Players of the rules alone, with no page, for other tests to borrow.
import ./beats { phrase_beats, time_of }
import ./cues
import ./flock
import ./game { Game, Move }
import ./lagoon { Lagoon }
import ./mud { Foot }
import ./phrase { moves, written }
import ./place { Place }
import ./season { Season }
import ./sounds { Cue, Sound }

pub type Beak = careful | greedy | idle

// Dances `phrases` round and round, until it's too late for every beat before `until`.
pub fn played(
  place: Place,
  phrases: [Str],
  beak: Beak,
  season: Season = Season(),
  until: Int = 200,
) -> Game {
  var game = Game(place, season)
  for _ in 0..min(until, game.dance.length()) { play_beat(edit game, phrases, beak) }
  game
}

pub fn play_beat(edit game: Game, phrases: [Str], beak: Beak) {
  beat = game.dance.beat
  step = written(phrases[beat / phrase_beats % phrases.size])[beat % phrase_beats]
  for foot in Foot.all {
    if moves(step, foot) { _ = game.play(:stamp(foot), time_of(beat)) }
  }

  is_yours = not game.dance.water.arriving(beat).is_empty() and not game.dance.wishes.has(beat)
  if beak == :greedy or (beak == :careful and is_yours) { _ = game.play(:dip, time_of(beat)) }
  game.advance(time_of(beat) + 141)
}

// Dances `letters` in every phrase, and gives the signals and the flock's chatter too.
pub fn danced_through(place: Place, letters: Str, finishes_on: Int? = none) -> (Game, List<Cue>) {
  var game = Game(place, Season()), heard = List<Cue>()
  while not game.dance.is_over() {
    if game.dance.beat == finishes_on { game.finish_early() }
    heard += cues.signals(game.dance) + flock.chatter(game.dance)
    play_beat(edit game, [letters], :careful)
  }

  (game, heard)
}

pub fn times_of(heard: [Cue], is_wanted: fn(Sound) -> Bool) -> List<Int> {
  heard.filter(cue => is_wanted(cue.sound)).map(cue => cue.time)
}

pub fn season_of(visits: [(Lagoon, Str)]) -> Season {
  var season = Season()
  for (lagoon, letters) in visits {
    season.finish(played(:lagoon(lagoon), [letters], :idle).dance.water, Season(), "first")
  }

  season
}

// Makes each move at its time, and lets the dance run to its end.
pub fn pressed(place: Place, presses: [(Move, Int)]) -> Game {
  var game = Game(place, Season())
  for (move, time) in presses.sorted_by(it => it.1) { _ = game.play(move, time) }
  game.advance(time_of(game.dance.length()))
  game
}

// The same, but you finish early from a pause at `paused_at`.
pub fn finished_early(place: Place, paused_at: Int, presses: [(Move, Int)] = []) -> Game {
  var game = Game(place, Season())
  in_order = presses.sorted_by(it => it.1)
  for (move, time) in in_order.filter(it => it.1 <= paused_at) { _ = game.play(move, time) }
  game.advance(paused_at)
  game.finish_early()
  for (move, time) in in_order.filter(it => it.1 > paused_at) { _ = game.play(move, time) }
  game.advance(time_of(200))
  game
}

pub fn stamps_on(beats: [Int], foot: Foot = :left) -> List<(Move, Int)> {
  beats.map(beat => (Move.stamp(foot), time_of(beat)))
}

pub fn dips_on(beats: [Int]) -> List<(Move, Int)> { beats.map(beat => (Move.dip, time_of(beat))) }
