import ./players { danced_through, played, pressed, season_of, stamps_on, times_of }

test "a try is four phrases, the gong and a closing phrase" (drill: Drill) {
  (_, heard) = danced_through(:pool(drill), "L.......")
  expect times_of(heard, sound => sound is :pulse(_)) == List.filled_by(40, beat => beat * 560)
  expect times_of(heard, sound => sound is :gong(_)) == [32 * 560]
}

test "Slow Mud has two phrases of seeds and then snails, and the other drills have shrimp" {
  drill = Drill.all[each(0..5)]
  morsels = pressed(:pool(drill), stamps_on([0, 15, 16, 31, 32])).dance.water.morsels
  (_, heard) = danced_through(:pool(drill), "........")
  gurgles = times_of(heard, sound => sound is :new_mud(_, _))
  if drill == :slow_mud {
    expect morsels.map(it => (it.kind, it.arrives))
      == [(:seed, 4), (:seed, 19), (:snail, 22), (:snail, 37)]
    expect gurgles == [8680, 8680]
  } else {
    expect morsels.map(it => it.arrives) == [2, 17, 18, 33] and gurgles == []
  }
}

test "the chick begs only in Chick, at least five beats apart, and never stamps" (drill: Drill) {
  season = season_of([(:moon_water, "LRLRLRLR")])
  dance = played(:pool(drill), ["LRLRLRLR"], :careful, season: season).dance
  expect dance.wishes == if drill == :chick { [5, 10, 15, 20, 25, 30] } else { [] }
  expect dance.water.stamps.all(stamp => stamp.dancer == :you)
}

test "the flock calls and cheers only in Round, and through all four phrases" (drill: Drill) {
  (_, heard) = danced_through(:pool(drill), "L.R.L...")
  beats = [
    times_of(heard, sound => sound is :call(:left, _)),
    times_of(heard, sound => sound is :call(:right, _)),
    times_of(heard, sound => sound is :cheer(_, _)),
  ].map(times => times.map(time => time / 560))
  expect beats
    == if drill == :round {
      [[0, 4, 8, 12, 16, 20, 24, 28], [2, 10, 18, 26], [7, 15, 23, 31]]
    } else {
      [[], [], []]
    }
}

test "a season takes nothing from a try" (drill: Drill) {
  before = season_of([(:first_light, "L.......")])
  var season = copy before
  season.finish(played(:pool(drill), ["RRL....."], :careful).dance.water, before, "first")
  expect season == before
}
