// Decides when to read a screen's script aloud, or hands it to a screen reader.
import ./briefing
import ./drill { Drill }
import ./failures
import ./preferences
import ./script
import ./session
import ./speaker { Speaker }
import ./speech { Prompt }
import ./timing

// The words of a dialog that's over the screen.
var dialog_script: Text? = none

pub fn read_instead(sentences: Text?) { @dialog_script = sentences }

live current_script: Text? = if @dialog_script is none { script.for_screen } else { @dialog_script }

// The drill whose briefing is open, with no dialog over it.
live open_drill: Drill? = match (session.screen, session.place, @dialog_script) {
  (:briefing, :pool(drill), none) => drill
  else => none
}

// A drill's briefing has sounds between its words, so it speaks for itself.
fn respond(prompt: Prompt) {
  if @open_drill is some(drill) { return briefing.respond(drill, prompt) }
  briefing.stop()
  match prompt {
    :new_screen if not preferences.is_spoken or @current_script is none => Speaker.stop_speaking()
    :new_screen | :repeat | :new_failure => speech.say(@current_script)
    :news(news) if preferences.is_spoken => speech.say("{news} {@current_script else ""}")
    :news(news) => speech.say(news)
  }
}

// A browser allows no speech before the first press, so the title isn't read as the page opens.
var has_opened = false

// Another tab can change the script too, but this one mustn't talk over it.
task speak {
  restart on session.screen, session.place, timing.is_matched, @dialog_script

  if @has_opened { respond(:new_screen) } else { Speaker.stop_speaking() }
  @has_opened = true
}

task report_failures {
  restart on failures.all

  if preferences.is_spoken and speech.has_new_failure() { respond(:new_failure) }
}

// V is next to a foot, so someone who isn't looking may not have meant this.
pub fn toggle() {
  preferences.toggle_speech()
  news = if preferences.is_spoken {
    "The voice is on."
  } else {
    "The voice is off. Press V to bring it back."
  }

  respond(:news(news))
}

pub fn repeat() { respond(:repeat) }

pub view Transcript() {
  <p class="sr-only" role="status">
    if not preferences.is_spoken and @current_script is some(sentences) { {sentences} }
  </p>
}
