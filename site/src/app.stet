// Stamp Now, Eat Later: a rhythm game played by ear.
import widgets/dialog
import ./controls
import ./demo
import ./narrator
import ./panels
import ./preferences
import ./scene/scene { Scene }
import ./score
import ./session
import ./speaker { BrowserSpeaker, Speaker }
import ./top_bar { TopBar }
import ./words

with Speaker = BrowserSpeaker {}

claim before session.forget_season() { dialog.confirm returned true }

view Page() {
  <main
    class="dark stage in-{session.lagoon.name} is-{session.screen.name}"
    class.eyes-shut={preferences.are_eyes_shut}
    tabindex="-1"
    on.keydown={controls.press_key(event)}
    on.keyup={controls.release_key(event)}
  >
    if session.screen == :title {
      <Scene game={demo.game} now={demo.now} dipped_at={demo.dipped_at}/>
    } else {
      <Scene game={session.game} now={session.now} dipped_at={session.dipped_at}/>
    }
    <TopBar/>
    if session.screen != :playing { <panels.Panel/> }
    if session.screen == :playing and preferences.are_eyes_shut {
      <p class="listening">"Just listen."</p>
    }
    <footer class="deck">
      <p class="caption">
        if session.screen == :playing { {words.caption(session.game, session.now)} }
      </p>
      if session.screen == :title {
        <score.Ribbon game={demo.game} now={demo.now}/>
      } else {
        <score.Ribbon game={session.game} now={session.now}/>
      }
      <controls.Pads/>
    </footer>
    <narrator.Transcript/>
    <dialog.ConfirmDialog/>
  </main>
}
