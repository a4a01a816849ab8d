// Stamp Now, Eat Later: a rhythm game played by ear.
import widgets/dialog
import ./controls
import ./dance
import ./demo
import ./game
import ./narrator
import ./panels
import ./preferences
import ./progress
import ./scene/scene { Scene }
import ./score
import ./season
import ./session
import ./settings
import ./speaker { BrowserSpeaker, Speaker }
import ./top_bar { TopBar }
import ./water
import ./words

with Speaker = BrowserSpeaker {}

// A season is forgotten only once you've said yes, and only these four functions save anything.
claim before session.forget_season() { dialog.confirm returned true }

claim never uses Storage.set except [
  session.forget_season,
  progress.save_dance,
  preferences.toggle_speech,
  preferences.set_delay,
]

// The chick learns only as the session finishes a lagoon, and never from the title's demo.
claim never uses season.Season.finish except [progress.save_dance]
claim never uses progress.save_dance except [session.finish]

// A stamp comes only from a move or from the chick, and a move only from `press` or the demo.
claim never uses water.Water.land except [game.Game.play, game.Game.advance]
claim never uses game.Game.play except [controls.press, demo.play]

// A dance is cut short only by taking a pause's offer.
claim never uses dance.Dance.finish_early except [session.finish_early]

// A sound that's sent too late for its moment is played late, which bends a rhythm. So only the
// session, which keeps a head start, may time sounds one by one, or answer a press.
claim never uses Speaker.play except [session.schedule, session.play]

// It takes the focus, because a key keeps its own time only if the focus is somewhere inside.
view Page() {
  <main
    class="dark stage in-{session.place.backdrop().name} is-{session.screen.name}"
    class.eyes-shut={preferences.are_eyes_shut}
    tabindex="-1"
    autofocus
    on.keydown={controls.press_key(event)}
    on.keyup={controls.release_key(event)}
  >
    if session.screen == :title {
      <Scene game={demo.game} now={demo.now} dipped_at={demo.dipped_at}/>
    } else {
      <Scene game={session.game} now={session.now} dipped_at={session.dipped_at}/>
    }
    <TopBar/>
    if session.screen != :playing { <panels.Panel/> }
    if session.screen == :playing and preferences.are_eyes_shut {
      <p class="listening">"Just listen."</p>
    }
    <footer class="deck">
      <p class="caption">
        if session.screen == :playing { {words.caption(session.game, session.now)} }
      </p>
      if session.screen == :title {
        <score.Ribbon game={demo.game} now={demo.now}/>
      } else {
        <score.Ribbon game={session.game} now={session.now}/>
      }
      <controls.Pads/>
    </footer>
    <narrator.Transcript/>
    if session.shows_settings { <settings.Settings/> }
    <settings.Question/>
  </main>
}
