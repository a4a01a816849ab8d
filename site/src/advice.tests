import ./game { Move }
import ./place { Place }
import ./players { dips_on, played, pressed, season_of, stamps_on }

fn advised(place: Place, presses: [(Move, Int)]) -> (Slip, Int)? {
  advice_for(pressed(place, presses)).map(advice => (advice.slip, Int(advice.times)))
}

const nursery = Place.lagoon(:nursery)

test "a dip near an uneaten note is early or late, to the millisecond" {
  (offset, slip) = each(
    (-281, Slip.uneaten),
    (-280, Slip.early),
    (-141, Slip.early),
    (141, Slip.late),
    (279, Slip.late),
    (280, Slip.uneaten),
  )
  expect advised(nursery, stamps_on([0]) + [(:dip, 1120 + offset)]) == (slip, 1)
}

test "a note with a dip on each side is one early slip, and one that's eaten is none" {
  presses = stamps_on([0]) + [(:dip, 900), (:dip, 950), (:dip, 1300)]
  expect advised(nursery, presses) == (:early, 1)
  expect advised(nursery, presses + dips_on([2])) is none
}

test "morsels that arrive together are one slip, as are two dips on an empty beat" {
  expect advised(nursery, stamps_on([0]) + stamps_on([0], foot: :right)) == (:uneaten, 1)
  expect advised(nursery, dips_on([3, 3])) == (:empty_dip, 1)
}

test "a tie goes to the first kind, and otherwise the commonest wins" {
  // Each makes one slip, in the order of the kinds. The chick asks for the note on 11.
  ways = [
    [(Move.stamp(:left), 280)],
    stamps_on([1]) + [(:dip, time_of(3) - 200)],
    stamps_on([3]) + [(:dip, time_of(5) + 200)],
    stamps_on([5]),
    stamps_on([9]) + dips_on([11]),
    dips_on([14]),
  ]
  first = each(0..6)
  presses = ways[first..].flat_map(way => way)
  expect advised(nursery, presses) == (Slip.all[first], 1)
  expect advised(nursery, presses + dips_on([15])) == (:empty_dip, 2)
}

test "presses in the count-in, and stamps after the gong, aren't slips" {
  presses = [(Move.stamp(:left), -800), (:dip, -560), (Move.stamp(:right), time_of(33) + 280)]
  expect advised(:pool(:beak), presses) is none
}

test "the chick's clumsy steps aren't your slips, but a note from its solo is yours to eat" {
  game = played(:lagoon(:salt_mirror), ["LRLRLRLR"], :careful)
  expect game.dance.water.stamps.any(stamp => beat_at(stamp.time) is none)
  expect advice_for(game) is none

  season = season_of([(:first_light, "L.......")])
  solo = played(:lagoon(:far_shore), ["........"], :idle, season: season)
  expect advice_for(solo) == Advice { slip: :uneaten, times: 10 }
}

test "Feet counts only stamps between beats" {
  presses = stamps_on([0, 1, 2]) + dips_on([10, 11])
  expect advised(:pool(:feet), presses) is none
  expect advised(:pool(:feet), presses + [(:stamp(:left), 4200)]) == (:between_beats, 1)
}

// Counts each kind of slip in a try on shrimp, from the presses alone.
fn counted_slowly(drill: Drill, presses: [(Move, Int)]) -> List<Int> {
  stamps = presses.filter(it => it.0 != :dip and it.1 <= 31 * 560 + 140).map(it => it.1)
  dips = presses.filter(it => it.0 == :dip).map(it => it.1)
  var counts = List.filled(6, 0), last_wish = 0
  counts[0] = stamps.count(time => 140 < time % 560 < 420)
  if drill == :feet { return counts }
  for beat in 0..40 {
    offsets = dips.map(time => time - beat * 560)
    has_dipped = offsets.any(offset => offset.abs() <= 140)
    if not stamps.any(time => (time - (beat - 2) * 560).abs() <= 140) {
      if has_dipped { counts[5] += 1 }
    } else if drill == :chick and beat >= last_wish + 5 {
      last_wish = beat
      if has_dipped { counts[4] += 1 }
    } else if not has_dipped {
      is_early = offsets.any(offset => -280 <= offset <= -141)
      is_late = offsets.any(offset => 141 <= offset <= 279)
      counts[if is_early { 1 } else if is_late { 2 } else { 3 }] += 1
    }
  }

  counts
}

test "the slips agree with a slow count of the presses" (moves: List<(Move, u8)>) {
  drill = each(Drill.feet, :beak, :chick)
  var presses = List<(Move, Int)>(), time = 0
  for (move, gap) in moves {
    time += Int(gap) * 5
    presses.push((move, time))
  }

  game = pressed(:pool(drill), presses)
  expect Slip.all.map(slip => Int(times_made(game, slip))) == counted_slowly(drill, presses)
}
