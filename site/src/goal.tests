import ./game { Move }
import ./players { Beak, dips_on, played, pressed, stamps_on }

fn short_of(drill: Drill, presses: [(Move, Int)]) -> List<Shortfall> {
  game = pressed(:pool(drill), presses)
  found = shortfalls(drill, game)
  expect passes(drill, game) == found.is_empty()
  found
}

test "Feet counts beats, and not stamps" {
  seven = stamps_on([0, 1, 2, 3, 4, 5, 6]) + stamps_on([6], foot: :right)
  expect short_of(:feet, seven + [(Move.stamp(:left), 4200)]) == [:too_few(:beats, 7, 8)]
  expect short_of(:feet, seven + stamps_on([32])) == [:too_few(:beats, 7, 8)]
  expect short_of(:feet, seven + stamps_on([31])) == []
}

test "Beak counts morsels, as the tally does" {
  both = stamps_on([0, 4]) + stamps_on([0], foot: :right) + dips_on([2, 6])
  expect short_of(:beak, both) == [:too_few(:eaten, 3, 4)]
  expect short_of(:beak, both + stamps_on([4], foot: :right)) == []
}

test "Slow Mud needs two of each kind" {
  stamps = stamps_on([0, 1, 15, 16, 31])
  expect short_of(:slow_mud, stamps + dips_on([4, 5, 19, 22]))
    == [:too_few(:eaten_of(:snail), 1, 2)]
  expect short_of(:slow_mud, stamps + dips_on([4, 22, 37])) == [:too_few(:eaten_of(:seed), 1, 2)]
  expect short_of(:slow_mud, stamps + dips_on([4, 19, 22, 37])) == []
}

test "Chick needs two eaten and two fed, and the chick's notes don't count as eaten" {
  stamps = stamps_on([0, 4, 8, 12, 16])
  expect short_of(:chick, stamps + dips_on([2, 10])) == []
  expect short_of(:chick, stamps + dips_on([2, 6]))
    == [:too_few(:eaten, 1, 2), :too_few(:fed, 1, 2)]
}

fn round_from(beat: Int) -> List<(Move, Int)> {
  stamps_on([beat, beat + 4]) + stamps_on([beat + 2], foot: :right)
}

test "Round needs the flock's step and its three notes, in any one phrase" {
  from = each(0, 8, 16, 24)
  expect short_of(:round, round_from(from) + dips_on([from + 2, from + 4, from + 6])) == []
  expect short_of(:round, round_from(0) + round_from(8) + dips_on([2, 4, 14]))
    == [:too_few(:notes_of_round, 2, 3)]
}

test "the wrong foot, an extra step or a late start isn't the flock's step" {
  presses = [
    stamps_on([0, 2, 4]) + dips_on([2, 4, 6]),
    round_from(0) + stamps_on([7]) + dips_on([2, 4, 6]),
    round_from(2) + dips_on([4, 6, 8]),
  ][each(0..3)]
  expect short_of(:round, presses) == [:too_few(:rounds, 0, 1)]
}

test "every drill allows four empty dips, and not five" (drill: Drill) {
  careful = played(:pool(drill), ["L.R.L..."], :careful)
  presses = careful.dance.water.stamps.map(stamp => (Move.stamp(stamp.foot), stamp.time))
    + dips_on(careful.meal.dips)
    + dips_on([1, 3, 5, 7])
  expect short_of(drill, presses + [(Move.dip, 280)]) == []
  expect short_of(drill, presses + dips_on([39])) == [:empty_dips(5)]
}

test "no drill is passed by standing still" (drill: Drill, beak: Beak) {
  expect not passes(drill, played(:pool(drill), ["........"], beak))
}
