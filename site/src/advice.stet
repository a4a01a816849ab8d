// Your slips in a dance, and the one that's most worth telling you about.
import ./beats { beat_at, beat_ms, time_of }
import ./dance { Dance }
import ./drill { Drill }
import ./game { Game }

// A tie goes to the first of these. `drill` is where to practice it.
pub table Slip  | drill: Drill {
  between_beats | :feet
  early         | :beak
  late          | :beak
  uneaten       | :beak
  snatched      | :chick
  empty_dip     | :beak
}

pub data Advice { slip: Slip, times: Size }

pub fn advice_for(game: Game) -> Advice? {
  claim (result is none) == every slip: Slip { times_made(game, slip) == 0 }

  // It's your commonest slip, with its true count, and a tie goes to the earlier one.
  claim if result is some(advice) {
    advice.times == times_made(game, advice.slip) and every other: Slip {
      times_made(game, other) < advice.times
        or (times_made(game, other) == advice.times and Int(advice.slip) <= Int(other))
    }
  }

  var commonest: Advice? = none
  for slip in Slip.all {
    times = times_made(game, slip)
    if times > (commonest?.times else 0) { commonest = Advice { slip, times } }
  }

  commonest
}

fn times_made(game: Game, slip: Slip) -> Size {
  water = game.dance.water
  match slip {
    :between_beats =>
      water.stamps.count(stamp => stamp.dancer == :you and beat_at(stamp.time) is none)
    _ if water.place == :pool(:feet) => 0
    else => List.filled_by(game.dance.beat, beat => beat).count(beat => slip_on(game, beat) == slip)
  }
}

spec fn has_note(dance: Dance, beat: Int) -> Bool {
  any morsel in dance.water.morsels { morsel.arrives == beat }
}

spec fn dipped_within(game: Game, beat: Int, from: Int, to: Int) -> Bool {
  any time in game.meal.stray_dips { from <= time - beat * beat_ms <= to }
}

// Morsels that arrive together are one note, so a beat has at most one slip of the beak.
fn slip_on(game: Game, beat: Int) -> Slip? {
  spec has_dipped = game.meal.dips.has(beat)
  spec is_wanted = game.dance.wishes.has(beat)
  spec is_uneaten = has_note(game.dance, beat) and not is_wanted and not has_dipped
  spec is_early = is_uneaten and dipped_within(game, beat, -280, -141)
  spec is_late = is_uneaten and not is_early and dipped_within(game, beat, 141, 279)

  claim if 0 <= beat < game.dance.beat {
    (result == :early) == is_early
      and (result == :late) == is_late
      and (result == :uneaten) == (is_uneaten and not is_early and not is_late)
      and (result == :snatched) == (is_wanted and has_dipped)
      and (result == :empty_dip) == (has_dipped and not has_note(game.dance, beat))
  }

  // A stray dip belongs to the nearer beat, and one that's halfway to the later.
  (time, half) = (time_of(beat), beat_ms / 2)
  strays = game.meal.stray_dips
  match try game.meal.outcome_at(beat) {
    :eaten | :fed => none
    :snatched => :snatched
    :empty => :empty_dip
    :uneaten if strays.any(dip => time - half <= dip < time) => :early
    :uneaten if strays.any(dip => time < dip < time + half) => :late
    :uneaten => :uneaten
  }
}

// Advice is true. Outside Feet, each note that you missed is exactly one slip.
pub proof fn each_miss_is_one_slip(game: Game) {
  require game.dance.water.place != :pool(:feet)
  claim times_made(game, :early)
      + times_made(game, :late)
      + times_made(game, :uneaten)
      + times_made(game, :snatched)
    == range_list(0, game.dance.beat).count(
      beat => has_note(game.dance, beat) and game.meal.dips.has(beat) == game.dance.wishes.has(beat)
    )
}

// And nobody who danced without a fault is told of one.
pub proof fn no_fault_no_advice(game: Game) {
  require every stamp in game.dance.water.stamps {
    stamp.dancer == :chick or beat_at(stamp.time) is not none
  }

  require every beat in 0..game.dance.beat {
    game.meal.dips.has(beat) == (has_note(game.dance, beat) and not game.dance.wishes.has(beat))
  }

  claim advice_for(game) is none
}
