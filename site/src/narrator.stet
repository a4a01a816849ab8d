// Says aloud what each screen shows and which keys work there, or hands that to a screen reader.
import ./preferences
import ./session
import ./speaker { Speaker }
import ./words

live script = match session.screen {
  :title | :playing => ""
  :briefing => briefing()
  :paused => "Paused. Press Space to carry on, or Q to leave." + timing_offer()
  :summary => summary() + timing_offer()
}

fn briefing() -> Text {
  choosing = if session.season.is_open(:nursery) { " F and J choose another lagoon." } else { "" }
  "{session.lagoon.title}. {words.briefing(session.game.dance)} Press Space to wade in.{choosing}"
}

fn summary() -> Text {
  tally = session.game.meal.tally()
  "{words.farewell(session.game)} You ate {tally.eaten}, fed {tally.fed} and missed {tally.missed}. "
    + "{words.onward(session.lagoon)} with Space, or press F to stay."
}

fn timing_offer() -> Text {
  ms = session.lateness else return ""
  " {words.lateness(ms)} Press T to match your timing."
}

task speak {
  restart on @script

  Speaker.say(if preferences.is_spoken { @script } else { "" })
}

// V is next to a foot, so someone who isn't looking may not have meant this.
pub fn toggle() {
  preferences.toggle_speech()
  if preferences.is_spoken {
    Speaker.say("The voice is on. {@script}")
  } else {
    Speaker.say("The voice is off. Press V to bring it back.")
  }
}

pub fn repeat() { Speaker.say(@script) }

pub view Transcript() {
  <p class="sr-only" role="status">
    if not preferences.is_spoken { {@script} }
  </p>
}
