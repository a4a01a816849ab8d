// Says aloud what each screen shows and which keys work there, or hands that to a screen reader.
import ./failures
import ./preferences
import ./session
import ./speaker { Speaker }
import ./words

const settings_key = "S opens Settings."

// The words of a dialog that's over the screen.
var dialog_script: Text? = none

pub fn read_instead(sentences: Text?) { @dialog_script = sentences }

live script = @dialog_script else @screen_script

live screen_script = match session.screen {
  :playing => ""
  :title =>
    "Stamp now, eat later. {words.tagline}. {words.premise} Press Space to begin. {settings_key}"
  :briefing => briefing()
  :paused => with_timing("Paused. Press Space to carry on, or Q to leave. {settings_key}")
  :summary => with_timing(summary())
}

fn briefing() -> Text {
  choosing = if session.season.is_open(:nursery) { " F and J choose another lagoon." } else { "" }
  "{session.lagoon.title}. {words.briefing(session.game.dance)} "
    + "Press Space to wade in. {settings_key}{choosing}"
}

fn summary() -> Text {
  tally = session.game.meal.tally()
  news = if session.is_out_of_season { "{words.new_season} " } else { "" }
  staying = if session.season.is_open(session.lagoon) { ", or press F to stay" } else { "" }
  "{words.farewell(session.game)} You ate {tally.eaten}, fed {tally.fed} and missed {tally.missed}. "
    + "{news}{words.onward(session.onward)} with Space{staying}."
}

fn with_timing(usual: Str) -> Text {
  if session.is_timing_matched { return "Your timing is matched. {usual}" }
  ms = session.lateness else return usual
  "{usual} {words.lateness(ms)} Press J to match your timing."
}

// The failures that stood when the voice last spoke.
var reported: List<Text> = []

// Failures go in the same breath as the rest, because each thing that's said cuts off the last.
fn say(sentences: Str) {
  @reported = failures.all
  Speaker.say(([Text(sentences)] + @reported).join(" "))
}

// A browser allows no speech before the first press, so the title isn't read as the page opens.
var has_opened = false

// Another tab can change the script too, but this one mustn't talk over it.
task speak {
  restart on session.screen, session.lagoon, session.is_timing_matched, @dialog_script

  if @has_opened and preferences.is_spoken and @script != "" {
    say(@script)
  } else {
    Speaker.say("")
  }

  @has_opened = true
}

task report_failures {
  restart on failures.all

  if preferences.is_spoken and failures.all.any(it => not @reported.has(it)) { say(@script) }
}

// V is next to a foot, so someone who isn't looking may not have meant this.
pub fn toggle() {
  preferences.toggle_speech()
  if preferences.is_spoken {
    say("The voice is on. {@script}")
  } else {
    say("The voice is off. Press V to bring it back.")
  }
}

pub fn repeat() { say(@script) }

pub view Transcript() {
  <p class="sr-only" role="status">
    if not preferences.is_spoken { {@script} }
  </p>
}
