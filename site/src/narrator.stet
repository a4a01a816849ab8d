// Says aloud what each screen shows and which keys work there, or hands that to a screen reader.
import browser
import ./drill { Drill }
import ./examples { examples_for }
import ./failures
import ./goal
import ./lagoon { Lagoon }
import ./menu
import ./preferences
import ./progress
import ./saves
import ./session
import ./speaker { Speaker }
import ./timing
import ./words

const settings_key = "S opens Settings."

// The words of a dialog that's over the screen.
var dialog_script: Text? = none

pub fn read_instead(sentences: Text?) { @dialog_script = sentences }

live script = @dialog_script else @screen_script

live screen_script = match session.screen {
  :playing => ""
  :title =>
    "Stamp now, eat later. {words.tagline}. {words.premise} Press Space to begin. {settings_key}"
  :briefing => match session.place {
    :lagoon(lagoon) => briefing(lagoon)
    :pool(drill) => drill_briefing(drill)
  }
  :paused => with_timing(pause())
  :summary => with_timing(summary())
}

fn briefing(lagoon: Lagoon) -> Text {
  (practicing, choosers) = if lagoon == :first_light {
    (words.first_keys, "J chooses")
  } else {
    ("P opens the practice pool.", "F and J choose")
  }

  choosing = if menu.has_other_lagoons { " {choosers} another lagoon." } else { "" }
  "{lagoon.title}. {words.briefing(lagoon, session.game.dance)} {practicing} "
    + "Press Space to wade in. {settings_key}{choosing}"
}

// Which of a drill's examples is being explained. After the last come the goal and the keys.
pub var example_number = 0

fn drill_briefing(drill: Drill) -> Text {
  example = examples_for(drill).get(@example_number)
    else return "{words.goal_of(drill)} {words.drill_keys(drill)} {settings_key}"
  if @example_number > 0 {
    example.words
  } else {
    "{drill.title}, in the practice pool. {example.words}"
  }
}

fn pause() -> Text {
  finishing = offering(:finish_early, key => "{key} to finish early, ")
  "Paused. Press Space to carry on, {finishing}or Q to leave. {settings_key}"
}

fn summary() -> Text {
  tally = session.game.meal.tally()
  advice = words.advice(session.game).map(it => "{it} ") else ""
  news = if progress.is_out_of_season { "{words.new_season} " } else { "" }
  "{words.farewell(session.game)} You ate {tally.eaten}, fed {tally.fed} and missed {tally.missed}. "
    + "{advice}{news}{summary_keys()}"
}

fn summary_keys() -> Text {
  onward = words.onward(menu.onward, menu.is_homeward)
  purpose = if session.place is :pool(_) { "hear the sounds again" } else { "stay" }
  staying = offering(:stay, key => ", or press {key} to {purpose}")
  if menu.is_main(:go_on) {
    return offering(:go_on, key => "{onward} with {key}{staying}.")
  }

  offering(:try_again, key => "Try again with {key}{staying}.")
    + offering(:go_on, key => " {onward} with {key}.")
}

fn with_timing(usual: Str) -> Text {
  if timing.is_matched { return "Your timing is matched. {usual}" }
  ms = timing.lateness else return usual
  matching = offering(:match_timing, key => " Press {key} to match your timing.")
  "{usual} {words.lateness(ms)}{matching}"
}

// A choice is spoken of only if a key makes it.
fn offering(choice: menu.Choice, wording: fn(Str) -> Text) -> Text {
  if menu.key_for(choice) is some(key) { wording(key) } else { "" }
}

// The failures that stood when the voice last spoke.
var reported: List<Text> = []

// Failures go in the same breath as the rest, because each thing that's said cuts off the last.
fn say(sentences: Str) {
  @reported = failures.all
  all_of_it = ([Text(sentences)] + @reported).filter(it => it != "")
  if all_of_it.is_empty() { Speaker.stop_speaking() } else { Speaker.say(all_of_it.join(" ")) }
}

// The drill whose briefing is open, with no dialog over it.
live explained: Drill? = match (session.screen, session.place, @dialog_script) {
  (:briefing, :pool(drill), none) => drill
  else => none
}

// An example's words get at least this long, and so does its sound. So with no voice to wait for,
// the sounds come three seconds apart.
const turn = 1.5s

// Says any news, with the failures that stand, and then goes through a drill's sounds from the
// first.
action explain(drill: Drill, news: Text? = none) {
  restart if running

  @example_number = 0
  Speaker.hush()
  Speaker.stop_speaking()
  if news is some(sentences) {
    say(sentences)
    await hear_out(([sentences] + @reported).join(" "))
  }

  for number, example in examples_for(drill) {
    @example_number = number
    sentences = @script
    if preferences.is_spoken { Speaker.say(sentences) }
    _ = await all(() => hear_out(sentences), () => sleep(turn))
    Speaker.play_in_rhythm(example.cues, window.performance.now())
    await sleep(turn)
  }

  // The last sound may be a long one, such as the gong.
  await sleep(turn)
  Speaker.hush()
  @example_number += 1
  if preferences.is_spoken { say(@script) }
}

// Waits for the voice to end. One that takes about twice as long as it should is cut off.
fn hear_out(sentences: Str) {
  deadline = Clock.monotonic() + 3s + 120ms * sentences.size
  while Speaker.is_speaking() and Clock.monotonic() < deadline { await sleep(100ms) }
  Speaker.stop_speaking()
}

// A browser allows no speech before the first press, so the title isn't read as the page opens.
var has_opened = false

// Another tab can change the script too, but this one mustn't talk over it.
task speak {
  restart on session.screen, session.place, timing.is_matched, @dialog_script

  explain.stop()
  if @explained is some(drill) {
    explain(drill)
  } else if @has_opened and preferences.is_spoken and @script != "" {
    say(@script)
  } else {
    Speaker.stop_speaking()
  }

  @has_opened = true
}

task report_failures {
  restart on failures.all

  if not preferences.is_spoken or failures.all.all(it => @reported.has(it)) { return }
  if explain.running and @explained is some(drill) {
    explain(drill, news: "")
  } else {
    say(@script)
  }
}

// V is next to a foot, so someone who isn't looking may not have meant this.
pub fn toggle() {
  preferences.toggle_speech()
  news = if preferences.is_spoken {
    "The voice is on."
  } else {
    "The voice is off. Press V to bring it back."
  }

  if @explained is some(drill) { return explain(drill, news: news) }
  say(if preferences.is_spoken { "{news} {@script}" } else { news })
}

pub fn repeat() {
  if @explained is some(drill) { explain(drill) } else { say(@script) }
}

pub view Transcript() {
  <p class="sr-only" role="status">
    if not preferences.is_spoken { {@script} }
  </p>
}
