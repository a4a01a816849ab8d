import ./cues
import ./game { Game, Move }
import ./instruments { tones_of }
import ./phrase { moves, written }
import ./season { Season }

// All that's heard in a try. It has the flock's step, then every beat's, and a slosh and a dip on
// each beat but the chick's second.
fn sounds_of_a_try(drill: Drill) -> List<Sound> {
  var game = Game(:pool(drill), Season()), heard = List<Sound>()
  for beat in 0..40 {
    (dance, time) = (game.dance, beat * 560)
    notes = cues.notes(dance.water.place.backdrop(), dance.water.arriving(beat))
    heard += (cues.signals(dance) + notes + cues.thanks(game) + flock.chatter(dance)).map(
      cue => cue.sound
    )

    step = written(if beat < 8 { "L.R.L..." } else { "LLLLLLLL" })[beat % 8]
    var presses = [(Move.stamp(:left), time - 200)]
      + Foot.all.filter(foot => moves(step, foot)).map(foot => (Move.stamp(foot), time))
    if dance.wishes.get(1) != beat { presses.push((:dip, time)) }
    for (move, at) in presses {
      if game.play(move, at) { heard.push(cues.answer(game, move, at)) }
    }

    game.advance(time + 141)
  }

  heard
}

test "every example is a sound that its own drill really makes" (drill: Drill) {
  heard = sounds_of_a_try(drill)
  played = examples_for(drill).flat_map(example => example.cues).map(cue => cue.sound)
  expect played.filter(sound => not heard.has(sound)) == []
}

// The words are matched to the sounds here by hand.
fn word_for(sound: Sound) -> Str {
  match sound {
    :pulse(_) => "knock"
    :splash(_, _, :shrimp) => "splash"
    :splash(_, _, :seed) => "splash stirs up a seed"
    :splash(_, _, :snail) => "splash stirs up a snail"
    :slosh(_, _) => "slosh"
    :gong(_) => "gong"
    :surfacing(_, _) => "loud bubble"
    :note(_, :shrimp, _) => "shrimp rings"
    :note(_, :seed, _) => "seed rings"
    :note(_, :snail, _) => "snail rings"
    :gulp(_) => "catch"
    :sip => "empty dip"
    :new_mud(_, _) => "gurgle"
    :peep => "two peeps"
    :trill => "was fed"
    :sigh => "you took"
    :call(:left, _) => "left foot"
    :call(:right, _) => "right foot"
    :cheer(_, _) => "cheers"
    else => panic("no drill teaches that sound")
  }
}

test "each drill has its own sounds, and each comes with its own words" {
  (drill, wanted) = each(
    (Drill.feet, "knock, splash, slosh, gong"),
    (Drill.beak, "loud bubble, shrimp rings, catch, empty dip"),
    (
      Drill.slow_mud,
      "gurgle, splash stirs up a seed, seed rings, splash stirs up a snail, snail rings",
    ),
    (Drill.chick, "two peeps, was fed, you took"),
    (Drill.round, "left foot, right foot, cheers"),
  )
  examples = examples_for(drill)
  expect examples.map(example => Text(word_for(example.cues[0].sound))).join(", ") == wanted
  expect examples.all(
    example => example.cues.all(cue => example.words.contains(word_for(cue.sound)))
  )
}

// The narrator allows this long before the next words, and longer after the last.
test "every example but the last has died away within a second and a half" (drill: Drill) {
  examples = examples_for(drill)
  for cue in examples[..examples.size - 1].flat_map(example => example.cues) {
    expect tones_of(cue.sound)
      .all(tone => F64(cue.time) / 1000.0 + tone.delay + tone.seconds() < 1.51)
  }
}
