// Stamp Now, Eat Later: a rhythm game played by ear.
import widgets/shortcuts
import ./controls
import ./narrator
import ./panels
import ./preferences
import ./scene/scene { Scene }
import ./score
import ./session
import ./speaker { BrowserSpeaker, Speaker }
import ./top_bar { TopBar }
import ./words

with Speaker = BrowserSpeaker {}

type Shortcut = pause | leave | eyes | voice | repeat

const commands = [
  shortcuts.Command { id: Shortcut.pause, label: "Pause", keys: "escape" },
  shortcuts.Command { id: Shortcut.leave, label: "Leave a paused lagoon", keys: "q" },
  shortcuts.Command { id: Shortcut.eyes, label: "Shut or open your eyes", keys: "e" },
  shortcuts.Command { id: Shortcut.voice, label: "Turn the voice on or off", keys: "v" },
  shortcuts.Command { id: Shortcut.repeat, label: "Say that again", keys: "r" },
]

var listener = shortcuts.Listener()

fn press_key(event: KeyEvent) {
  controls.press_key(event)
  if event.repeat { return }
  shortcut = @listener.press(event, commands) else return
  match shortcut {
    :pause => session.pause()
    :leave => if session.screen == :paused { session.visit(session.lagoon) }
    :eyes => preferences.toggle_eyes()
    :voice => preferences.toggle_speech()
    :repeat => narrator.repeat()
  }
}

view Page() {
  <main
    class="dark stage in-{session.lagoon.name} is-{session.screen.name}"
    class.eyes-shut={preferences.are_eyes_shut}
    tabindex="-1"
    on.keydown={press_key(event)}
    // Space is always the beak, so it mustn't also click whichever button has the focus.
    on.keyup={if event.code == "Space" { event.prevent_default() }}
  >
    <Scene game={session.game} now={session.now} dipped_at={session.dipped_at}/>
    <TopBar/>
    if session.screen != :playing { <panels.Panel/> }
    if session.screen == :playing and preferences.are_eyes_shut {
      <p class="listening">"Just listen."</p>
    }
    <footer class="deck">
      <p class="caption">
        if session.screen == :playing { {words.caption(session.game, session.now)} }
      </p>
      <score.Ribbon game={session.game} now={session.now}/>
      <controls.Pads/>
    </footer>
    <narrator.Transcript/>
  </main>
}
