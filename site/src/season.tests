import ./beats { time_of }
import ./mud { Foot }
import ./phrase { moves, written }
import ./water { Stamp }

fn danced(lagoon: Lagoon, phrases: [Str]) -> Water {
  var water = Water(:lagoon(lagoon))
  for beat, step in phrases.flat_map(written) {
    for foot in Foot.all {
      if moves(step, foot) {
        water.land(Stamp { dancer: :you, foot, time: time_of(beat) })
      }
    }
  }

  water
}

fn repeated(count: Size, lagoon: Lagoon, letters: Str) -> List<Lesson> {
  List.filled(count, Lesson { lagoon, phrase: written(letters) })
}

test "finishing a lagoon opens the next, even if you never moved" {
  var season = Season()
  expect Lagoon.all.filter(lagoon => season.is_open(lagoon)) == [:first_light]
  season.finish(Water(:lagoon(:first_light)), Season(), "first")
  expect Lagoon.all.filter(lagoon => season.is_open(lagoon)) == [:first_light, :nursery]
  expect season.furthest() == :nursery and season.solo().is_empty()
}

test "the solo has each lagoon's two commonest phrases, in the season's order" {
  var season = Season()
  season.finish(danced(:moon_water, ["B...B...", "R.R.R..."]), Season(), "first")
  season.finish(
    danced(:first_light, ["L.......", "LR......", "LL......", "LL......", "LR......", "LL......"]),
    Season(),
    "first",
  )
  season.finish(danced(:nursery, ["..R....."]), Season(), "first")
  expect season.solo()
    == repeated(2, :first_light, "LL......")
      + repeated(2, :first_light, "LR......")
      + repeated(2, :nursery, "..R.....")
      + repeated(2, :moon_water, "B...B...")
      + repeated(2, :moon_water, "R.R.R...")
}

test "a second visit replaces the first's lessons, unless you stood still" {
  var season = Season()
  season.finish(danced(:nursery, ["L......."]), Season(), "first")
  season.finish(danced(:nursery, ["R......."]), Season(), "first")
  season.finish(danced(:nursery, []), Season(), "first")
  expect season.solo() == repeated(10, :nursery, "R.......")
  expect season.finished == [:nursery]
}
