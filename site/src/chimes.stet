// Which notes have gone to the speaker. Frames can skip a beat and a pause can repeat one, but each
// morsel has to ring just once.
import ./beats { beat_ms }
import ./dance { Dance }
import ./water { Morsel }

part chimes/once

pub type Chimes {
  // The first beat whose notes haven't been sent.
  unsent: Size = 0,
  // The notes before this beat had rung by the latest pause. A count-in winds the clock back, so
  // the time alone can't tell that.
  unrung: Size = 0,
}

pub fn Chimes.new() -> Chimes { Chimes {} }

// The morsels whose notes should be sent now. Any from a beat that had no frame will ring late.
pub fn Chimes.send(edit self, dance: Dance) -> List<Morsel> {
  claim every beat: Int {
    result.filter(morsel => morsel.arrives == beat)
      == if old @unsent <= beat <= dance.beat { dance.water.arriving(beat) } else { [] }
  }

  due = dance.water.morsels.filter(morsel => @unsent <= morsel.arrives <= dance.beat)
  @unsent = dance.beat + 1
  due
}

// The speaker has dropped the notes that were to ring after `time`, so they have to be sent again.
pub fn Chimes.cut_off(edit self, time: Int) {
  @unrung = (time.floor_div(beat_ms) + 1).clamp(@unrung, @unsent)
  @unsent = @unrung
}

pub fn Chimes.rang_before_pause(self, beat: Int) -> Bool { beat < @unrung }
