import ./players { played }

fn heard(lagoon: Lagoon, letters: Str, beat: Int) -> List<(Int, Sound)> {
  dance = played(:lagoon(lagoon), [letters], :idle, until: beat).dance
  (signals(dance) + notes(lagoon, dance.water.arriving(beat))).map(cue => (cue.time, cue.sound))
}

test "a shrimp surfaces, and then rings two beats after its stamp" {
  expect heard(:first_light, "L.......", 0) == [(0, :pulse(true))]
  expect heard(:first_light, "L.......", 1)
    == [(560, :pulse(false)), (840, :surfacing(:left, :shrimp))]
  expect heard(:first_light, "L.......", 2)
    == [(1120, :pulse(false)), (1120, :note(:left, :shrimp, 528.0))]
  expect heard(:first_light, "L.......", 3) == [(1680, :pulse(false))]
}

test "a seed bubbles higher on each beat of its rise" {
  journey = [1, 2, 3].map(beat => heard(:salt_mirror, "R.......", beat)[1].1)
  expect journey
    == [:bubble(:right, :seed, 0.25), :bubble(:right, :seed, 0.5), :surfacing(:right, :seed)]
}

test "the chick peeps twice before its note, in place of the bubble that says to dip" {
  expect heard(:nursery, "L...R...", 13)
    == [(7280, :pulse(false)), (7560, :bubble(:right, :shrimp, 0.5)), (7280, :peep), (7560, :peep)]
}

test "new mud is heard under each foot just before you reach it, and a gong ends the dance" {
  expect heard(:salt_mirror, "........", 15)[1..]
    == [(8680, :new_mud(:left, :seed)), (8680, :new_mud(:right, :shrimp))]
  expect heard(:first_light, "........", 96)[1..] == [(53760, :gong(132.0))]
}

test "a count-in leads up to the open beat, and repeats a peep" {
  cues = count_in(played(:lagoon(:nursery), ["L...R..."], :idle, until: 14))
  expect cues.filter(cue => cue.sound is :pulse(_)).map(cue => cue.time) == [5600, 6160, 6720, 7280]
  expect cues.has(on_beat(13, :peep))
}

test "each way that a move can turn out has its own sound" {
  game = played(:lagoon(:nursery), ["L...R..."], :idle, until: 14)
  expect answer(game, :stamp(:left), time_of(14)) == :splash(:you, :left, :shrimp)
  expect answer(game, :stamp(:left), time_of(14) - 200) == :slosh(:you, :left)
  expect answer(game, :dip, time_of(14)) == :sigh
  expect answer(game, :dip, time_of(14) - 200) == :sip
  expect answer(game, :dip, time_of(13)) == :sip
  expect answer(game, :dip, time_of(2)) == :gulp(594.0)
}
