// What lasts from one lagoon to the next: how far you've come, and what the chick has learned.
import json { Json }
import ./lagoon { Lagoon }
import ./phrase { Phrase, danced_in, is_still, was_danced, your_phrases }
import ./water { Water }

// A phrase that the chick watched you dance, and where.
pub data Lesson { lagoon: Lagoon, phrase: Phrase }
pub Lesson is Json

pub type Season {
  // It's empty while the season is blank, and in a first season that an earlier version saved.
  pub readonly id: Text = "",
  // Whether it grew from a blank season, and not from Start a new season.
  is_first: Bool = false,
  pub readonly finished: List<Lagoon> = [],
  pub readonly lessons: List<Lesson> = [],
}

pub Season is Json

pub fn Season.new(id: Str = "") -> Season {
  claim result.lessons.is_empty()

  Season { id }
}

// It's what a browser has while nothing is saved.
fn Season.is_blank(self) -> Bool { @id == "" and @finished.is_empty() }

// Whether it's blank or grew from a blank one. Earlier versions left such a season's id empty.
fn Season.began_blank(self) -> Bool { @is_first or @id == "" }

// Whether this is the season that `earlier` was, perhaps further on. A blank season has no id yet,
// so any that began blank continues it. Other seasons are known by their ids, but one that has lost
// a lagoon was erased, and began afresh.
pub fn Season.continues(self, earlier: Season) -> Bool {
  claim if @id != earlier.id { result == (earlier.is_blank() and @is_first) }
  claim if identical(self, earlier) { result }

  if earlier.is_blank() {
    @began_blank()
  } else {
    @id == earlier.id and earlier.finished.all(lagoon => @finished.has(lagoon))
  }
}

// Brings a remembered season up to date, unless another has taken its place. So a blank one keeps
// to the season that it really became, and isn't taken for the next that begins blank.
pub fn Season.keep_up_with(edit self, latest: Season) {
  if latest.continues(self) { self = latest }
}

pub fn Season.is_open(self, lagoon: Lagoon) -> Bool {
  before = lagoon.previous() else return true
  @finished.has(before)
}

pub fn Season.furthest(self) -> Lagoon {
  Lagoon.all.first_where(lagoon => not @finished.has(lagoon)) else :far_shore
}

// This is the only way that the chick learns. A second visit to a lagoon replaces the lessons of
// the first, unless you stood still all the way through. A blank season takes `new_id`.
pub fn Season.finish(edit self, water: Water, began_in: Season, new_id: Str) {
  spec counts = water.place is :lagoon(_) and (old self).continues(began_in)

  // Practice teaches nothing and opens nothing, and nor does a dance from another season.
  claim if not counts { identical(self, old self) }

  // It's still the same season afterward, so a dance that another tab has begun will count too.
  claim every earlier: Season {
    if (old self).continues(earlier) { @continues(earlier) }
  }

  // An erased season never comes back. One that starts from nothing isn't taken for a saved one.
  claim every earlier: Season {
    if old @is_blank() and not earlier.is_blank() and earlier.id != new_id {
      not @continues(earlier)
    }
  }

  claim if not old @is_blank() { @id == old @id and @is_first == old @is_first }

  claim every lesson in @lessons {
    old @lessons.has(lesson)
      or (water.place == :lagoon(lesson.lagoon)
        and not is_still(lesson.phrase)
        and any index in 0..water.place.phrases() {
          was_danced(lesson.phrase, water.stamps, :you, index)
        })
  }

  claim if counts and water.place is :lagoon(lagoon) { @finished.has(lagoon) }
  claim every lagoon in old @finished { @finished.has(lagoon) }

  // However you did, the next lagoon opens.
  claim if counts and water.place is :lagoon(lagoon) and lagoon.next() is some(next) {
    @is_open(next)
  }

  // It learns every phrase that you danced here, and forgets none from elsewhere.
  claim if counts and water.place is :lagoon(lagoon) {
    every index in 0..lagoon.phrases {
      phrase = danced_in(water.stamps, :you, index)
      is_still(phrase) or @lessons.has(Lesson { lagoon, phrase })
    }
  }

  claim every lesson in old @lessons {
    water.place == :lagoon(lesson.lagoon) or @lessons.has(lesson)
  }

  // Standing still makes it forget nothing.
  claim if your_phrases(water.stamps, water.place.phrases()).is_empty() { @lessons == old @lessons }

  if not @continues(began_in) { return }
  :lagoon(here) = water.place else return
  if @is_blank() {
    @id = new_id
    @is_first = true
  }

  if not @finished.has(here) { @finished.push(here) }
  danced = your_phrases(water.stamps, here.phrases)
  if danced.is_empty() { return }
  @lessons = @lessons.filter(lesson => lesson.lagoon != here)
    + danced.map(phrase => Lesson { lagoon: here, phrase })
}

// The chick retraces the season, with the two phrases that you danced most in each lagoon. If
// those don't fill its solo, it dwells on each for longer.
pub fn Season.solo(self) -> List<Lesson> {
  claim every lesson in result { @lessons.has(lesson) }
  claim result.is_empty() == @lessons.is_empty()

  chosen =
    Lagoon.all.flat_map(lagoon => favorites(@lessons.filter(lesson => lesson.lagoon == lagoon)))
  if chosen.is_empty() { return [] }
  length = Lagoon.far_shore.phrases
  List.filled_by(length, i => chosen[i * chosen.size / length])
}

fn favorites(lessons: [Lesson]) -> List<Lesson> {
  first = commonest(lessons) else return []
  second = commonest(lessons.filter(lesson => lesson != first)) else return [first]
  [first, second]
}

// The earliest wins a tie.
fn commonest(lessons: [Lesson]) -> Lesson? {
  lessons.min_by(lesson => -lessons.count(other => other == lesson))
}
