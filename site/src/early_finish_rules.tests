// The rules of finishing early. early_finish.tests plays them on the page.
import ./beats { time_of }
import ./dance { Dance }
import ./flock
import ./game { Game }
import ./meal { Tally }
import ./phrase { written }
import ./place { Place }
import ./players {
  danced_through, dips_on, finished_early, play_beat, played, season_of, stamps_on, times_of,
}
import ./season { Season }

test "the gong ends the phrase that you come back to, and three more beats follow it" {
  (paused_at, gong) = each(
    (-2000, 8),
    (3640, 8),
    (4060, 8),
    (4061, 16),
    (4200, 16),
    (5320, 16),
    (50680, 96),
    (53340, 96),
  )
  dance = finished_early(:lagoon(:first_light), paused_at).dance
  expect dance.resting_beat() == gong and dance.is_over() and dance.beat == gong + 4
}

test "you can't finish early twice, once your feet rest, or in the solo" {
  var game = played(:lagoon(:first_light), ["L......."], :idle, until: 95)
  expect game.dance.can_finish_early()
  game.finish_early()
  expect not game.dance.can_finish_early()
  expect not played(:lagoon(:first_light), ["L......."], :idle, until: 96).dance.can_finish_early()
  season = season_of([(:nursery, "L.......")])
  expect not Dance(:lagoon(:far_shore), season).can_finish_early()
}

test "the closing waits for a late snail, whether or not you catch it, and no longer" {
  (stirred, last_beat) = each((20, 27), (21, 27), (22, 28), (23, 29))
  is_caught = each(false, true)
  dips = if is_caught { dips_on([stirred + 6]) } else { [] }
  game = finished_early(:pool(:slow_mud), each(9240, 12900), stamps_on([stirred]) + dips)
  expect game.dance.resting_beat() == 24 and game.dance.beat == last_beat + 1
  expect game.meal.tally() == Tally { eaten: Int(is_caught), fed: 0, missed: Int(not is_caught) }
}

test "the closing waits for the chick's snails too" {
  // In Ember Flats it copies your second phrase in its third, over snails.
  game = finished_early(:lagoon(:ember_flats), time_of(16), stamps_on([14, 15]))
  last = game.dance.water.morsels.last() else panic("nothing was stirred")
  expect last.stamp.dancer == :chick and last.arrives > 27 and game.dance.beat == last.arrives + 1
}

test "wherever the gong comes, nobody stamps or calls from there on, and no morsel is lost" {
  set_time_limit(120s)
  place = each(
    Place.lagoon(:first_light),
    :lagoon(:salt_mirror),
    :lagoon(:ember_flats),
    :lagoon(:moon_water),
    :pool(:slow_mud),
    :pool(:round),
  )
  for phrase in 0..place.phrases() {
    (game, heard) = danced_through(place, "BLRLRLRB", finishes_on: phrase * 8 + phrase % 8)
    (gong, water, tally) = (phrase * 8 + 8, game.dance.water, game.meal.tally())
    expect times_of(heard, sound => sound is :gong(_)) == [gong * 560]
    expect times_of(heard, sound => sound is :call(_, _) | :new_mud(_, _) | :splash(_, _, _))
      .all(time => time < gong * 560 - 280)
    expect water.stamps.all(stamp => stamp.time < gong * 560 - 280)
    expect tally.eaten + tally.fed == water.morsels.size and tally.missed == 0
  }
}

test "until its gong, an early finish is the same dance as a full one" {
  (early, _) = danced_through(:lagoon(:moon_water), "BLRLRLRB", finishes_on: 33)
  full = played(:lagoon(:moon_water), ["BLRLRLRB"], :careful, until: 40)
  expect early.dance.water == full.dance.water
  expect early.dance.water.stamps.any(stamp => stamp.dancer == :chick)
}

test "the flock calls, and cheers, up to an early gong" {
  (_, heard) = danced_through(:lagoon(:first_light), "BLRLRLRB", finishes_on: 0)
  expect times_of(heard, sound => sound is :call(_, _)) == [0, 2240]

  var game = Game(:pool(:round), Season())
  game.finish_early()
  for _ in 0..8 { play_beat(edit game, ["L.R.L..."], :idle) }
  expect flock.chatter(game.dance).map(cue => cue.sound) is [:cheer(_, _), :murmur(_, _)]
}

test "an early finish replaces a lagoon's lessons with the phrases before its gong" {
  before = season_of([(:first_light, "RRRR....")])
  var season = copy before
  game = finished_early(:lagoon(:first_light), 5320, stamps_on([0, 15, 16, 17]))
  season.finish(game.dance.water, before, "first")
  expect season.lessons.map(lesson => lesson.phrase) == [written("L......."), written(".......L")]
}
