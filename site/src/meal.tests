test "each morsel is counted once, by what became of its note" {
  var meal = Meal()
  for beat in [1, 1, 4, 5] { meal.dip(beat) }
  meal.settle(1, 2, false)
  meal.settle(2, 3, true)
  meal.settle(3, 1, false)
  meal.settle(4, 4, true)
  meal.settle(5, 0, false)
  meal.settle(6, 0, false)

  outcomes = [1, 2, 3, 4, 5, 6].map(beat => meal.outcome_at(beat))
  expect outcomes == [:eaten, :fed, :uneaten, :snatched, :empty, none]
  expect meal.tally() == Tally { eaten: 2, fed: 3, missed: 5 }
  expect meal.fullness == 4 + 1 + 2 - 2 - 2 - 1
}

test "however many notes are missed, the next catch begins to fill the music again" {
  var meal = Meal()
  for beat in 0..50 { meal.settle(beat, 1, false) }
  expect meal.fullness == 0
  meal.dip(50)
  meal.settle(50, 1, false)
  expect meal.fullness == 1
}
