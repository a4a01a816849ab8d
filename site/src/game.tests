import ./beats { time_of }
import ./lagoon { Lagoon }
import ./meal { Tally, fullest }
import ./phrase { danced_in, written }
import ./players { Beak, played, season_of }

test "a careful player eats everything in the first lagoon, while the chick sleeps" {
  game = played(:lagoon(:first_light), ["L...R..."], :careful)
  expect game.dance.is_over() and game.meal.fullness == fullest
  expect game.meal.tally() == Tally { eaten: 24, fed: 0, missed: 0 }
}

test "the chick asks for the first note that comes once it's hungry" {
  // Shrimp arrive on 2, 6, 10 and so on, and from 36 seeds arrive on every fourth beat.
  game = played(:lagoon(:nursery), ["L...R..."], :careful, until: 44)
  expect game.dance.wishes == [14, 26, 40]
  expect game.meal.tally() == Tally { eaten: 7, fed: 3, missed: 0 }
}

test "dipping on every beat robs the chick and empties the music" {
  game = played(:lagoon(:nursery), ["L...R..."], :greedy, until: 44)
  expect game.meal.tally() == Tally { eaten: 7, fed: 0, missed: 3 } and game.meal.fullness == 0
}

test "a dip has the same leeway as a stamp" {
  late = each(-141, -140, 140, 141)
  var game = Game(:lagoon(:first_light), Season())
  expect game.play(:stamp(:left), 0) and game.play(:dip, time_of(2) + late)
  game.advance(time_of(3))
  expect game.meal.outcome_at(2) == if late.abs() == 140 { :eaten } else { :uneaten }
}

test "feet do nothing in the count-in, at the close, or in the chick's solo" {
  var game = Game(:lagoon(:first_light), Season())
  expect not game.play(:stamp(:left), time_of(-1))
  expect game.play(:stamp(:left), time_of(95))
  expect not game.play(:stamp(:left), time_of(96)) and game.play(:dip, time_of(97))

  var solo = Game(:lagoon(:far_shore), season_of([(:nursery, "L.......")]))
  expect not solo.play(:stamp(:left), 0) and solo.play(:dip, time_of(2))
}

test "the chick copies your latest phrase, and gets better at it over the season" {
  steps = ["LRLRLRLR"]
  scores = [Lagoon.nursery, :salt_mirror, :ember_flats, :moon_water].map(lagoon => {
    stamps = played(:lagoon(lagoon), steps, :idle).dance.water.stamps
    tries = List
      .filled_by(16, index => danced_in(stamps, :chick, index))
      .filter(it => it != written("........"))
    right =
      tries.sum(it => List.filled_by(8, i => it[i] == written(steps[0])[i]).count(same => same))
    if tries.is_empty() { 0 } else { right * 100 / (tries.size * 8) }
  })

  expect scores[0] == 0 and 40 < scores[1] < scores[2] < scores[3] < 100
}

test "the chick practices only on the beats that you stamped in your last phrase" {
  game = played(
    :lagoon(:salt_mirror),
    ["LRLR....", "LRLR....", "....LRLR", "B......."],
    :idle,
    until: 32,
  )
  tries = game.dance.water.stamps.filter(stamp => stamp.dancer == :chick)
  expect not tries.is_empty() and tries.all(stamp => open_beat(stamp.time) is 28..=31)
}

test "the solo is your own phrases, step for step" {
  season = season_of([(:first_light, "L..R..B."), (:moon_water, ".RRL...L")])
  game = played(:lagoon(:far_shore), ["BBBBBBBB"], :careful, season: season)
  for index in 0..10 {
    letters = if index < 5 { "L..R..B." } else { ".RRL...L" }
    expect danced_in(game.dance.water.stamps, :chick, index) == written(letters)
  }

  expect game.meal.tally() == Tally { eaten: 40, fed: 0, missed: 0 }
}

test "by the end of every lagoon, each morsel has been eaten, fed or missed" {
  season = season_of([(:first_light, "L......B")])
  game = played(:lagoon(Lagoon.all[each(0..6)]), ["L.R..L.B"], Beak.all[each(0..3)], season: season)
  tally = game.meal.tally()
  expect game.dance.is_over()
    and tally.eaten + tally.fed + tally.missed == game.dance.water.morsels.size
}

test "neither your beak nor the frame rate changes the dance" (
  place: Place,
  moves: List<(Move, u8)>,
) {
  var game = Game(place, Season()), feet_only = Game(place, Season()), time = -600
  for (move, gap) in moves {
    game.advance(time + Int(gap))
    time += Int(gap) * 7
    _ = game.play(move, time)
    if move != :dip { _ = feet_only.play(move, time) }
  }

  feet_only.advance(time)
  expect game.dance == feet_only.dance
}
