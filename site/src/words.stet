// What the page tells you. The same words are shown and spoken.
import ./beats { beat_at, open_beat }
import ./dance { Dance }
import ./game { Game }
import ./lagoon { Lagoon }

pub const tagline = "A rhythm game played by ear"

pub const premise =
  "You're a flamingo. Every stamp stirs up a morsel, which comes back a few beats later as a note. "
    + "Dip your beak to catch it, while your feet are stirring the next."

pub fn place_in_season(lagoon: Lagoon) -> Text { "Lagoon {Int(lagoon) + 1} of {Lagoon.all.size}" }

pub fn briefing(dance: Dance) -> Text {
  match dance.water.place.setting() {
    :first_light => "Stamp on the beat with F and J. They're the keys with the bumps. "
      + "Each stamp stirs up a shrimp, which rings two beats later. "
      + "Press Space as it rings, and you eat it. Further round there are seeds, which take four beats."
    :nursery =>
      "Your chick is awake, and hungry. When it peeps twice, the very next note is the chick's. "
        + "Leave that one alone."
    :salt_mirror => "Here the beds meet, so one foot may stir seeds while the other stirs shrimp. "
      + "Listen for small splashes too. Your chick has been watching your feet."
    :ember_flats => "Snails live in this mud. They take six beats to rise, and ring low. "
      + "When morsels arrive together, one dip takes them all."
    :moon_water => "Everything rises at night, and your chick is nearly grown. "
      + "Dance whatever you'd like it to remember."
    :far_shore if dance.repertoire.is_empty() =>
      "Your chick has never seen you stamp, so it has no solo. "
        + "Go back to any lagoon, and dance for it."
    :far_shore =>
      "Tuck up your foot. Your chick dances alone now, and every phrase is one of yours. "
        + "What it stirs up is for you, so dip and eat."
  }
}

pub fn farewell(game: Game) -> Text {
  has_practiced = game.dance.water.stamps.any(stamp => stamp.dancer == :chick)
  match game.dance.water.place.setting() {
    _ if game.dance.water.morsels.is_empty() =>
      "The mud lay still. It takes a stamp on the beat to stir it."
    :first_light => "The sun is up, and something small is stirring beside you."
    :nursery if game.meal.tally().fed > 0 => "Your chick has eaten, and is staring at your feet."
    :nursery => "Your chick is still hungry, but it's staring at your feet."
    _ if not has_practiced => "Your chick only watched this time."
    :salt_mirror => "Some of that was nearly your step."
    :ember_flats => "It trips less now, and there's pink coming through the gray."
    :moon_water => "It hardly looks at your feet any more. Tomorrow it will dance by itself."
    :far_shore => "Every one of those steps was yours. They belong to your chick now."
  }
}

pub const new_season = "A new season has begun, and this dance isn't part of it."

pub fn onward(destination: Lagoon?) -> Text {
  next = destination else return "Fly home to First Light"
  "Fly on to {next.title}"
}

// A line under the picture, for whatever the sound is saying just now.
pub fn caption(game: Game, now: Int) -> Text {
  dance = game.dance
  if open_beat(now) < dance.beat { return "Listen for four beats…" }
  if dance.solo_lesson() is some(lesson) {
    return "Your chick is dancing your steps from {lesson.lagoon.title}."
  }

  if dance.wishes.any(wish => wish >= dance.beat) { return "Leave the blue note for your chick." }
  if not dance.can_stamp() { return "Rest your feet, and catch what's still rising." }
  last = dance.water.stamps.last_where(stamp => stamp.dancer == :you)
    else return "Stamp with the flock's calls, or make up a step of your own."
  if beat_at(last.time) is none {
    return "That stamp fell between two beats, and stirred nothing."
  }

  if game.meal.tally().eaten == 0 { "Dip your beak just as a morsel rings." } else { "" }
}

pub fn lateness(ms: Int) -> Text {
  "Your stamps are running {ms.abs()} milliseconds {if ms > 0 { "late" } else { "early" }}."
}

pub fn unsaved(what: Str) -> Text {
  "Your {what} couldn't be saved, and will last only while this page is open."
}
