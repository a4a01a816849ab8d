// A lagoon or a drill as time passes: both dancers' feet, and the chick's wishes. Nothing here
// knows about your beak, so no miss can change what happens next.
import ./beats { beat_ms, leeway_ms, open_beat, phrase_beats, time_of }
import ./chick
import ./lagoon { Lagoon }
import ./mud { Foot }
import ./phrase { moves, your_phrases }
import ./place { Place }
import ./season { Lesson, Season }
import ./water { Stamp, Water }

part dance/teaching

// The gong's beat and three more.
const short_closing_beats = 4

pub type Dance {
  pub readonly water: Water,
  // What the chick has brought from earlier lagoons, in the order of its solo.
  pub readonly repertoire: List<Lesson>,
  // The first beat that it isn't yet too late for.
  pub readonly beat: Size = 0,
  // The beats whose notes the chick has asked for.
  pub readonly wishes: List<Int> = [],
  // The chick's stamps for this beat that have yet to land.
  pub readonly lifted: List<Stamp> = [],
  // The gong's beat, if you've chosen to finish early.
  pub readonly early_gong: Size? = none,
}
  // The chick never asks for a note that isn't coming.
  claim every wish in @wishes {
    any morsel in @water.morsels { morsel.arrives == wish }
  }
  claim every stamp in @lifted { stamp.dancer == :chick and open_beat(stamp.time) == @beat }
  // Feet rest early enough for every morsel to arrive before the lagoon ends.
  claim @lifted.is_empty() or @beat < @resting_beat()
  claim every morsel in @water.morsels { 0 <= morsel.arrives < @length() }
  // Nobody has stamped ahead of the open beat, or from the gong on.
  claim every stamp in @water.stamps {
    -beat_ms < stamp.time <= min(@beat, @resting_beat() - 1) * beat_ms + leeway_ms
  }
  // An early gong begins a phrase, no later than the usual one, and never cuts the solo short.
  claim if @early_gong is some(gong) {
    gong % phrase_beats == 0
      and 0 < gong <= @water.place.phrases() * phrase_beats
      and not @water.place.is_solo()
  }
  // In its solo, the chick makes no stamp that isn't in a phrase that it learned from you.
  claim if @water.place.is_solo() {
    (every stamp in @water.stamps { is_learned(stamp, @repertoire) })
      and every stamp in @lifted { is_learned(stamp, @repertoire) }
  }
  // And so far it has left no step out, and made none twice.
  claim if @water.place.is_solo() {
    every step: Stamp {
      @water.stamps.count_of(step) + @lifted.count_of(step)
        == if is_due(step, @repertoire, @beat) { 1 } else { 0 }
    }
  }
  // In the pool the chick never stamps, and it begs only in its own drill.
  claim if @water.place is :pool(drill) {
    @lifted.is_empty()
      and (every stamp in @water.stamps { stamp.dancer == :you })
      and (drill == :chick or @wishes.is_empty())
  }

spec fn is_due(step: Stamp, repertoire: [Lesson], beat: Int) -> Bool {
  step.dancer == :chick and is_learned(step, repertoire) and step.time <= beat * beat_ms
}

spec fn is_learned(stamp: Stamp, repertoire: [Lesson]) -> Bool {
  beat = stamp.time / beat_ms
  lesson = repertoire.get(beat / phrase_beats) else return false
  beat >= 0
    and stamp.time == beat * beat_ms
    and moves(lesson.phrase[beat % phrase_beats], stamp.foot)
}

pub fn Dance.new(place: Place, season: Season) -> Dance {
  claim every lesson in result.repertoire { season.lessons.has(lesson) }
  claim result.repertoire.is_empty() == season.lessons.is_empty()
  claim result.water.place == place and result.water.stamps.is_empty()
  claim result.early_gong is none

  (water, repertoire) = (Water(place), season.solo())
  Dance { lifted: chick_stamps(water, repertoire, 0), water, repertoire }
}

// The beat on which all feet come to rest.
pub fn Dance.resting_beat(self) -> Int {
  if @early_gong is some(gong) { return gong }
  phrases = if @water.place.is_solo() { @repertoire.size } else { @water.place.phrases() }
  phrases * phrase_beats
}

// One more phrase leaves time for the slowest morsel to arrive. An early finish closes sooner, but
// still waits for a snail that was stirred just before its gong.
pub fn Dance.length(self) -> Int {
  gong = @early_gong else return @resting_beat() + phrase_beats
  max(gong + short_closing_beats, @water.clear_from)
}

pub fn Dance.is_over(self) -> Bool { @beat >= @length() }

// A short closing can have a note on its last beat, and for half a beat a dip is still late for it.
pub fn Dance.has_ended(self, time: Int) -> Bool {
  last = @length() - 1
  @is_over() and (time >= time_of(last) + beat_ms / 2 or @water.arriving(last).is_empty())
}

pub fn Dance.can_stamp(self) -> Bool { @beat < @resting_beat() and not @water.place.is_solo() }

pub fn Dance.can_finish_early(self) -> Bool { @can_stamp() and @early_gong is none }

// Brings the gong forward to the end of the open beat's phrase.
pub fn Dance.finish_early(edit self) {
  require @can_finish_early()
  claim @early_gong is some(gong) and gong % 8 == 0 and gong - 8 <= @beat < gong
  claim @water == old @water and @wishes == old @wishes and @lifted == old @lifted
  claim @beat == old @beat and @repertoire == old @repertoire

  @early_gong = (@beat / phrase_beats + 1) * phrase_beats
}

// The phrase of yours that the chick is dancing, if this is its solo.
pub fn Dance.solo_lesson(self) -> Lesson? { lesson_at(@water.place, @repertoire, @beat) }

fn lesson_at(place: Place, repertoire: [Lesson], beat: Size) -> Lesson? {
  if place.is_solo() { repertoire.get(beat / phrase_beats) } else { none }
}

// What has been announced stays true. Nothing changes which morsels arrive, or whose they are, up
// to the beat after the open one, which is as far ahead as the bubbles and peeps tell.
pub spec fn Dance.follows_from(self, earlier: Dance) -> Bool {
  @beat >= earlier.beat and every beat: Int {
    if beat <= earlier.beat + 1 {
      @water.arriving(beat) == earlier.water.arriving(beat)
        and @wishes.has(beat) == earlier.wishes.has(beat)
    }
  }
}

pub fn Dance.stamp(edit self, foot: Foot, time: Int) {
  require @can_stamp() and open_beat(time) == @beat
  claim @repertoire == old @repertoire and @early_gong == old @early_gong
  claim @follows_from(old self)

  @water.land(Stamp { dancer: :you, foot, time })
}

pub spec fn Dance.your_stamps(self) -> [Stamp] {
  @water.stamps.filter(stamp => stamp.dancer == :you)
}

pub fn Dance.advance(edit self, time: Int) {
  claim @repertoire == old @repertoire
  claim @follows_from(old self)
  claim @beat == max(old @beat, min(open_beat(time), @length()))
  claim @early_gong == old @early_gong and @resting_beat() == old @resting_beat()
  claim if @early_gong is none { @length() == old @length() }

  // Time alone makes no stamp of yours, and loses none.
  claim @your_stamps() == old @your_stamps()

  while @beat < open_beat(time) and not @is_over() {
    // The prover can find this for itself, but takes much longer.
    invariant @follows_from(old self) and @your_stamps() == old @your_stamps()

    @land_chick(time_of(@beat + 1))
    @open_next_beat()
  }

  @land_chick(time)
}

fn Dance.open_next_beat(edit self) {
  proved require @lifted.is_empty()
  claim @beat == old @beat + 1 and identical(@water, old @water)
  claim @repertoire == old @repertoire and @early_gong == old @early_gong
  claim @follows_from(old self)

  is_resting = @beat + 1 >= @resting_beat()
  @beat += 1
  @lifted = if is_resting { [] } else { chick_stamps(@water, @repertoire, @beat) }
  if @is_tempted(@beat + 1) { @wishes.push(@beat + 1) }
}

fn Dance.land_chick(edit self, time: Int) {
  due = @lifted.filter(stamp => stamp.time <= time)
  @lifted.retain(stamp => stamp.time > time)
  for stamp in due { @water.land(stamp) }
}

fn Dance.is_tempted(self, beat: Int) -> Bool {
  gap = chick.appetite(@water.place) else return false
  beat >= (@wishes.last() else 0) + gap and @water.morsels.any(morsel => morsel.arrives == beat)
}

// In practice it copies your latest phrase, or an older one if you haven't yet danced here.
fn chick_stamps(water: Water, repertoire: [Lesson], beat: Size) -> List<Stamp> {
  :lagoon(lagoon) = water.place else return []
  (index, within) = (beat / phrase_beats, beat % phrase_beats)
  if lesson_at(water.place, repertoire, beat) is some(lesson) {
    return chick.perfect_stamps(lesson.phrase[within], beat)
  }

  if not chick.practices(lagoon, index) { return [] }

  known = repertoire.map(lesson => lesson.phrase) + your_phrases(water.stamps, index)
  latest = known.last() else return []
  chick.clumsy_stamps(latest[within], beat, lagoon)
}

// An early finish closes with the gong's beat and three more, or else on a late snail's note.
pub proof fn early_closing_is_short(dance: Dance, gong: Int) {
  require dance.early_gong == gong
  claim dance.resting_beat() == gong and gong + 4 <= dance.length() <= gong + 6
  claim dance.length() == gong + 4 or any morsel in dance.water.morsels {
    morsel.kind == :snail and morsel.arrives == dance.length() - 1
  }
}

// Any other dance has all its phrases and a whole closing one, and ends with its last beat.
pub proof fn full_dance_keeps_its_length(dance: Dance, time: Int) {
  require dance.early_gong is none
  claim dance.water.place.is_solo() or dance.resting_beat() == dance.water.place.phrases() * 8
  claim dance.length() == dance.resting_beat() + 8 and dance.has_ended(time) == dance.is_over()
}
