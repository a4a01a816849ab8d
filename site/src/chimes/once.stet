// The proof that each morsel rings once. It drives a real Game and Chimes as session.stet does, and
// session.tests checks that the page does the same.
part of chimes

import ../game { Game, Move }
import ../place { Place }
import ../season { Season }

// The times can be in any order, and any distance apart. A pause includes carrying on after it.
pub type Event = frame(time: Int) | press(move: Move, time: Int) | pause(time: Int) | finish_early

pub data Hearing { dance: Dance, heard: List<Morsel> }

// Goes through the events, and gives the notes for `beat` that the speaker has rung or still holds.
pub fn listen_for(beat: Int, place: Place, season: Season, events: [Event]) -> Hearing {
  // They're just that beat's morsels, once it has opened. None is left over at the end.
  claim result.heard
    == if beat <= result.dance.beat or result.dance.is_over() {
      result.dance.water.arriving(beat)
    } else {
      []
    }

  var game = Game(place, season), chimes = Chimes()
  var queued = chimes.send(game.dance).filter(morsel => morsel.arrives == beat)
  var rung = List<Morsel>()
  for event in events {
    invariant chimes.unrung <= chimes.unsent and chimes.unsent == game.dance.beat + 1
    invariant queued
      == if chimes.unrung <= beat < chimes.unsent { game.dance.water.arriving(beat) } else { [] }
    invariant rung == if beat < chimes.unrung { game.dance.water.arriving(beat) } else { [] }

    match event {
      :frame(time) => game.advance(time)
      :press(move, time) => _ = game.play(move, time)
      :finish_early => if game.dance.can_finish_early() { game.finish_early() }
      :pause(time) => {
        // The speaker drops the notes whose moment hasn't come.
        if beat * beat_ms <= time { rung += queued }
        queued = []
        chimes.cut_off(time)
      }
    }

    queued += chimes.send(game.dance).filter(morsel => morsel.arrives == beat)
  }

  Hearing { dance: game.dance, heard: rung + queued }
}
