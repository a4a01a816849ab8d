// Says aloud what each screen shows and which keys work there, or hands that to a screen reader.
import ./drill { Drill }
import ./failures
import ./goal
import ./lagoon { Lagoon }
import ./preferences
import ./session
import ./speaker { Speaker }
import ./words

const settings_key = "S opens Settings."

// The words of a dialog that's over the screen.
var dialog_script: Text? = none

pub fn read_instead(sentences: Text?) { @dialog_script = sentences }

live script = @dialog_script else @screen_script

live screen_script = match session.screen {
  :playing => ""
  :title =>
    "Stamp now, eat later. {words.tagline}. {words.premise} Press Space to begin. {settings_key}"
  :briefing => match session.place {
    :lagoon(lagoon) => briefing(lagoon)
    :pool(drill) => "{drill.title}. {words.goal_of(drill)} {words.drill_keys(drill)} {settings_key}"
  }
  :paused => with_timing("Paused. Press Space to carry on, or Q to leave. {settings_key}")
  :summary => with_timing(summary())
}

fn briefing(lagoon: Lagoon) -> Text {
  (practicing, choosers) = if lagoon == :first_light {
    (words.first_keys, "J chooses")
  } else {
    ("P opens the practice pool.", "F and J choose")
  }

  choosing = if session.season.is_open(:nursery) { " {choosers} another lagoon." } else { "" }
  "{lagoon.title}. {words.briefing(lagoon, session.game.dance)} {practicing} "
    + "Press Space to wade in. {settings_key}{choosing}"
}

fn summary() -> Text {
  tally = session.game.meal.tally()
  advice = words.advice(session.game).map(it => "{it} ") else ""
  keys = if session.place is :pool(drill) { keys_after_try(drill) } else { keys_after_lagoon() }
  "{words.farewell(session.game)} You ate {tally.eaten}, fed {tally.fed} and missed {tally.missed}. "
    + "{advice}{keys}"
}

fn keys_after_lagoon() -> Text {
  news = if session.is_out_of_season { "{words.new_season} " } else { "" }
  staying = if session.is_open(session.place) { ", or press F to stay" } else { "" }
  "{news}{words.onward(session.onward)} with Space{staying}."
}

fn keys_after_try(drill: Drill) -> Text {
  (onward, back) = (words.onward(session.onward), "or press F to hear the sounds again.")
  if goal.passes(drill, session.game) { return "{onward} with Space, {back}" }

  // While there's an offer to match your timing, J takes that.
  skipping = if session.lateness is none { " {onward} with J." } else { "" }
  "Try again with Space, {back}{skipping}"
}

fn with_timing(usual: Str) -> Text {
  if session.is_timing_matched { return "Your timing is matched. {usual}" }
  ms = session.lateness else return usual
  "{usual} {words.lateness(ms)} Press J to match your timing."
}

// The failures that stood when the voice last spoke.
var reported: List<Text> = []

// Failures go in the same breath as the rest, because each thing that's said cuts off the last.
fn say(sentences: Str) {
  @reported = failures.all
  Speaker.say(([Text(sentences)] + @reported).join(" "))
}

// A browser allows no speech before the first press, so the title isn't read as the page opens.
var has_opened = false

// Another tab can change the script too, but this one mustn't talk over it.
task speak {
  restart on session.screen, session.place, session.is_timing_matched, @dialog_script

  if @has_opened and preferences.is_spoken and @script != "" {
    say(@script)
  } else {
    Speaker.say("")
  }

  @has_opened = true
}

task report_failures {
  restart on failures.all

  if preferences.is_spoken and failures.all.any(it => not @reported.has(it)) { say(@script) }
}

// V is next to a foot, so someone who isn't looking may not have meant this.
pub fn toggle() {
  preferences.toggle_speech()
  if preferences.is_spoken {
    say("The voice is on. {@script}")
  } else {
    say("The voice is off. Press V to bring it back.")
  }
}

pub fn repeat() { say(@script) }

pub view Transcript() {
  <p class="sr-only" role="status">
    if not preferences.is_spoken { {@script} }
  </p>
}
