import ./beats { time_of }
import ./lagoon { Lagoon }

fn stamped(lagoon: Lagoon, steps: [(Foot, Int)]) -> Water {
  var water = Water(:lagoon(lagoon))
  for (foot, time) in steps { water.land(Stamp { dancer: :you, foot, time }) }
  water
}

fn arrivals(water: Water) -> List<(Kind, Int)> {
  water.morsels.map(morsel => (morsel.kind, morsel.arrives))
}

test "a shrimp arrives two beats on, even if the stamp was a little early or late" {
  water = stamped(:first_light, [(:left, time_of(3) + each(-140, 0, 140))])
  expect arrivals(water) == [(:shrimp, 5)]
}

test "a stamp between beats stirs up nothing" {
  water = stamped(:first_light, [(:left, time_of(3) + each(-141, 141, 280))])
  expect water.stamps.size == 1 and water.morsels.is_empty()
}

test "a seed stays a seed after you've left its bed, so a later shrimp can arrive with it" {
  water = stamped(:first_light, [(:left, time_of(62)), (:right, time_of(64))])
  expect water.arriving(66).map(morsel => morsel.kind) == [:seed, :shrimp]
}

test "on a seam, each foot stirs up its own kind" {
  water = stamped(:moon_water, [(:left, time_of(32)), (:right, time_of(32))])
  expect arrivals(water) == [(:snail, 38), (:shrimp, 34)]
}
