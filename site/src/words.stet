// The page's sentences. panels.stet shows them, and script.stet puts them together for the voice.
// Most are both shown and spoken, but a pause has its own words for each.
import ./advice { Slip, advice_for }
import ./beats { beat_at, open_beat }
import ./dance { Dance }
import ./drill { Drill }
import ./game { Game }
import ./goal { Shortfall }
import ./lagoon { Lagoon }
import ./place { Place }

pub const tagline = "A rhythm game played by ear"

pub const premise =
  "You're a flamingo. Every stamp stirs up a morsel, which comes back a few beats later as a note. "
    + "Dip your beak to catch it, while your feet are stirring the next."

pub fn whereabouts(place: Place) -> Text {
  match place {
    :lagoon(lagoon) => "Lagoon {Int(lagoon) + 1} of {Lagoon.all.size}"
    :pool(drill) => "Practice pool, drill {Int(drill) + 1} of {Drill.all.size}"
  }
}

pub fn briefing(lagoon: Lagoon, dance: Dance) -> Text {
  match lagoon {
    :first_light => "Stamp on the beat with F and J. They're the keys with the bumps. "
      + "Each stamp stirs up a shrimp, which rings two beats later. "
      + "Press Space as it rings, and you eat it. Further round there are seeds, which take four beats."
    :nursery =>
      "Your chick is awake, and hungry. When it peeps twice, the very next note is the chick's. "
        + "Leave that one alone."
    :salt_mirror => "Here the beds meet, so one foot may stir seeds while the other stirs shrimp. "
      + "Listen for small splashes too. Your chick has been watching your feet."
    :ember_flats => "Snails live in this mud. They take six beats to rise, and ring low. "
      + "When morsels arrive together, one dip takes them all."
    :moon_water => "Everything rises at night, and your chick is nearly grown. "
      + "Dance whatever you'd like it to remember."
    :far_shore if dance.repertoire.is_empty() =>
      "Your chick has never seen you stamp, so it has no solo. "
        + "Go back to any lagoon, and dance for it."
    :far_shore =>
      "Tuck up your foot. Your chick dances alone now, and every phrase is one of yours. "
        + "What it stirs up is for you, so dip and eat."
  }
}

pub const first_keys = "To learn the sounds in the practice pool, press F, your left foot. "
  + "Escape pauses a dance, and R repeats what was said."

pub const settings_key = "S opens Settings."

pub const pause_shown = "Whatever is rising will wait for you. You'll be counted back in."

pub fn pause_spoken(finishing_key: Text?) -> Text {
  finishing = if finishing_key is some(key) { "{key} to finish early, " } else { "" }
  "Paused. Press Space to carry on, {finishing}or Q to leave. {settings_key}"
}

table aim_of(drill: Drill) -> Str {
  :feet     => "Stamp on eight different beats."
  :beak     => "Eat four."
  :slow_mud => "Eat two seeds and two snails."
  :chick    => "Eat two and feed two."
  :round    => "Dance one phrase as the flock calls it, and eat its three notes."
}

pub fn goal_of(drill: Drill) -> Text {
  "Your goal: {aim_of(drill)} Make no more than {goal.most_empty_dips} empty dips."
}

pub fn drill_keys(drill: Drill) -> Text {
  back = if drill.previous() is some(other) { "F goes back to {other.title}, " } else { "" }
  ahead = if drill.next() is some(other) {
    "J goes on to {other.title}, and Q"
  } else {
    "and J or Q"
  }

  "Press Space to wade in. Then F and J stamp, and Space dips. "
    + "From here, {back}{ahead} leaves the pool. R starts over."
}

fn verdict(drill: Drill, game: Game) -> Text {
  if goal.passes(drill, game) { return "You passed." }
  "You fell short, with {goal.shortfalls(drill, game).map(shortfall).join(", and ")}."
}

fn shortfall(short: Shortfall) -> Text {
  match short {
    :too_few(:beats, count, needed) => "{count.with_noun("beat", "beats")} of {needed}"
    :too_few(:eaten, count, needed) => "{count} eaten of {needed}"
    :too_few(:eaten_of(kind), count, needed) =>
      "{count.with_noun(kind.name, kind.plural)} eaten of {needed}"
    :too_few(:fed, count, needed) => "{count} fed of {needed}"
    :too_few(:rounds, _, _) => "no phrase danced as the flock calls it"
    :too_few(:notes_of_round, count, needed) =>
      "{count} of the {needed} notes eaten from the flock's phrase"
    :empty_dips(count) => "{count} empty dips, when {goal.most_empty_dips} is the most"
  }
}

pub fn farewell(game: Game) -> Text {
  match game.dance.water.place {
    :lagoon(lagoon) => parting(lagoon, game)
    :pool(drill) => verdict(drill, game)
  }
}

fn parting(lagoon: Lagoon, game: Game) -> Text {
  has_practiced = game.dance.water.stamps.any(stamp => stamp.dancer == :chick)
  match lagoon {
    _ if game.dance.water.morsels.is_empty() =>
      "The mud lay still. It takes a stamp on the beat to stir it."
    :first_light => "The sun is up, and something small is stirring beside you."
    :nursery if game.meal.tally().fed > 0 => "Your chick has eaten, and is staring at your feet."
    :nursery => "Your chick is still hungry, but it's staring at your feet."
    _ if not has_practiced => "Your chick only watched this time."
    :salt_mirror => "Some of that was nearly your step."
    :ember_flats => "It trips less now, and there's pink coming through the gray."
    :moon_water => "It hardly looks at your feet any more. Tomorrow it will dance by itself."
    :far_shore => "Every one of those steps was yours. They belong to your chick now."
  }
}

pub fn advice(game: Game) -> Text? {
  commonest = try advice_for(game)
  (slip, times) = (commonest.slip, commonest.times)
  practicing = if game.dance.water.place is :lagoon(_) {
    " P opens the {slip.drill.title} drill."
  } else {
    ""
  }

  "{slips_made(slip, times)}. {remedy(slip)}{practicing}"
}

fn slips_made(slip: Slip, times: Int) -> Text {
  notes = times.with_noun("note", "notes")
  match slip {
    :between_beats => "You made {times.with_noun("stamp", "stamps")} between beats"
    :early => "You dipped early for {notes}"
    :late => "You dipped late for {notes}"
    :uneaten => "You left {notes} of yours uneaten"
    :snatched => "You took {times} of the chick's notes"
    :empty_dip => "You made {times.with_noun("empty dip", "empty dips")}"
  }
}

table remedy(slip: Slip) -> Str {
  :between_beats => "Listen for the knock, and stamp with it."
  :early         => "Listen for the clear note after the loud bubble, and dip with that."
  :late          => "Listen for the loud bubble, and be ready to dip on the next knock."
  :uneaten       => "Listen for the loud bubble, and dip on the note that follows."
  :snatched      => "Listen for two peeps, and leave the next note alone."
  :empty_dip     => "Listen for the loud bubble, and dip only after one."
}

pub const new_season = "A new season has begun, and this dance isn't part of it."

pub fn onward(destination: Place, is_homeward: Bool) -> Text {
  going = if destination is :pool(_) { "Go" } else { "Fly" }
  "{going} {if is_homeward { "home" } else { "on" }} to {destination.title()}"
}

// A line under the picture, for whatever the sound is saying just now.
pub fn caption(game: Game, now: Int) -> Text {
  dance = game.dance
  if open_beat(now) < dance.beat { return "Listen for four beats…" }
  if dance.solo_lesson() is some(lesson) {
    return "Your chick is dancing your steps from {lesson.lagoon.title}."
  }

  if dance.wishes.any(wish => wish >= dance.beat) { return "Leave the blue note for your chick." }
  if not dance.can_stamp() { return "Rest your feet, and catch what's still rising." }
  last = dance.water.stamps.last_where(stamp => stamp.dancer == :you)
  if last is some(stamp) and beat_at(stamp.time) is none {
    return "That stamp fell between two beats, and stirred nothing."
  }

  // Round's whole goal is too long for a phone's one line.
  if dance.water.place == :pool(:round) {
    return "Dance the flock's phrase, and eat its three notes."
  }

  if dance.water.place is :pool(drill) { return aim_of(drill) }
  if last is none {
    return "Stamp with the flock's calls, or make up a step of your own."
  }

  if game.meal.tally().eaten == 0 { "Dip your beak just as a morsel rings." } else { "" }
}

pub fn lateness(ms: Int) -> Text {
  "Your stamps are running {ms.abs()} milliseconds {if ms > 0 { "late" } else { "early" }}."
}

pub fn unsaved(what: Str) -> Text {
  "Your {what} couldn't be saved, and will last only while this page is open."
}
