// What the voice says on each screen: what it shows, and which keys work there.
import ./briefing
import ./lagoon { Lagoon }
import ./menu
import ./progress
import ./session
import ./timing
import ./words

// A dance has none.
pub live for_screen: Text? = match session.screen {
  :playing => none
  :title => "Stamp now, eat later. {words.tagline}. {words.premise} Press Space to begin. "
    + words.settings_key
  :briefing => match session.place {
    :lagoon(lagoon) => lagoon_briefing(lagoon)
    :pool(drill) => briefing.current_words(drill)
  }
  :paused => with_timing(words.pause_spoken(menu.key_for(:finish_early)))
  :summary => with_timing(summary())
}

fn lagoon_briefing(lagoon: Lagoon) -> Text {
  (practicing, choosers) = if lagoon == :first_light {
    (words.first_keys, "J chooses")
  } else {
    ("P opens the practice pool.", "F and J choose")
  }

  choosing = if menu.has_other_lagoons { " {choosers} another lagoon." } else { "" }
  "{lagoon.title}. {words.briefing(lagoon, session.game.dance)} {practicing} "
    + "Press Space to wade in. {words.settings_key}{choosing}"
}

fn summary() -> Text {
  tally = session.game.meal.tally()
  advice = words.advice(session.game).map(it => "{it} ") else ""
  news = if progress.is_out_of_season { "{words.new_season} " } else { "" }
  "{words.farewell(session.game)} You ate {tally.eaten}, fed {tally.fed} and missed {tally.missed}. "
    + "{advice}{news}{summary_keys()}"
}

fn summary_keys() -> Text {
  onward = words.onward(menu.onward, menu.is_homeward)
  purpose = if session.place is :pool(_) { "hear the sounds again" } else { "stay" }
  staying = offering(:stay, key => ", or press {key} to {purpose}")
  if menu.is_main(:go_on) {
    return offering(:go_on, key => "{onward} with {key}{staying}.")
  }

  offering(:try_again, key => "Try again with {key}{staying}.")
    + offering(:go_on, key => " {onward} with {key}.")
}

fn with_timing(usual: Str) -> Text {
  if timing.is_matched { return "Your timing is matched. {usual}" }
  ms = timing.lateness else return usual
  matching = offering(:match_timing, key => " Press {key} to match your timing.")
  "{usual} {words.lateness(ms)}{matching}"
}

// A choice is spoken of only if a key makes it.
fn offering(choice: menu.Choice, wording: fn(Str) -> Text) -> Text {
  if menu.key_for(choice) is some(key) { wording(key) } else { "" }
}
