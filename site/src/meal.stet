// What became of the morsels, and how full that has left the music.
import ./beats { beat_at }

pub const fullest = 16

pub type Fullness = Int where 0 <= it <= fullest

// `swell` is what an outcome adds to the music, or takes from it.
pub table Outcome | swell: Int {
  eaten           | 1
  fed             | 2
  snatched        | -2
  uneaten         | -2
  empty           | -1
}

table outcome_of(has_note: Bool, is_wanted: Bool, has_dipped: Bool) -> Outcome? {
  true  | false | true  => :eaten
  true  | false | false => :uneaten
  true  | true  | false => :fed
  true  | true  | true  => :snatched
  false | _     | true  => :empty
  false | _     | false => none
}

// Morsels that arrive on the same beat are one note, and share its fate.
pub data Mouthful { beat: Int, outcome: Outcome, morsels: Size }

pub data Tally { eaten: Int, fed: Int, missed: Int }

pub type Meal {
  // The beats on which your beak was in the water.
  pub readonly dips: List<Int> = [],
  // The times of your dips between beats, which catch nothing.
  pub readonly stray_dips: List<Int> = [],
  pub readonly mouthfuls: List<Mouthful> = [],
  pub readonly fullness: Fullness = 4,
}
  // No beat is settled twice.
  claim every i in 1..@mouthfuls.size { @mouthfuls[i - 1].beat < @mouthfuls[i].beat }
  claim every time in @stray_dips { beat_at(time) is none }

pub fn Meal.new() -> Meal { Meal {} }

pub fn Meal.dip(edit self, beat: Int) { @dips.push(beat) }

pub fn Meal.stray(edit self, time: Int) {
  proved require beat_at(time) is none

  @stray_dips.push(time)
}

// Call this once it's too late to dip on `beat`.
pub fn Meal.settle(edit self, beat: Int, morsels: Size, is_wanted: Bool) {
  proved require every mouthful in @mouthfuls { mouthful.beat < beat }
  spec has_dipped = old @dips.has(beat)
  spec is_miss = has_dipped != (morsels > 0 and not is_wanted)

  // Dip on a note and you eat it. Leave the chick's note alone and you feed it.
  claim if morsels > 0 and not is_miss {
    @mouthfuls
      == old @mouthfuls
        + [Mouthful { beat, morsels, outcome: if is_wanted { :fed } else { :eaten } }]
  }

  // A miss thins the music, and nothing else does.
  claim (@fullness < old @fullness) == (is_miss and old @fullness > 0)

  outcome = outcome_of(morsels > 0, is_wanted, @dips.has(beat)) else return
  @mouthfuls.push(Mouthful { beat, outcome, morsels })
  @fullness = (@fullness + outcome.swell).clamp(0, fullest)
}

pub fn Meal.outcome_at(self, beat: Int) -> Outcome? {
  @mouthfuls.last_where(mouthful => mouthful.beat == beat)?.outcome
}

pub fn Meal.tally(self) -> Tally {
  claim result.eaten == @mouthfuls.sum(it => if it.outcome == :eaten { it.morsels } else { 0 })
  claim result.fed == @mouthfuls.sum(it => if it.outcome == :fed { it.morsels } else { 0 })
  claim result.eaten + result.fed + result.missed
    == @mouthfuls.sum(it => if it.outcome == :empty { 0 } else { it.morsels })

  Tally { eaten: @count(:eaten), fed: @count(:fed), missed: @count(:uneaten) + @count(:snatched) }
}

fn Meal.count(self, outcome: Outcome) -> Int {
  @mouthfuls.filter(mouthful => mouthful.outcome == outcome).sum(mouthful => mouthful.morsels)
}
