// Stamp Now, Eat Later: a rhythm game played by ear.
import icons { Icon }
import widgets/shortcuts
import ./band
import ./controls
import ./panels
import ./scene/scene { Scene }
import ./score
import ./session
import ./speaker { BrowserSpeaker, Speaker }
import ./words

with Speaker = BrowserSpeaker {}

type Shortcut = pause | leave

const commands = [
  shortcuts.Command { id: Shortcut.pause, label: "Pause", keys: "escape" },
  shortcuts.Command { id: Shortcut.leave, label: "Leave a paused lagoon", keys: "q" },
]

var listener = shortcuts.Listener()

fn press_key(event: KeyEvent) {
  controls.press_key(event)
  if event.repeat { return }
  shortcut = @listener.press(event, commands) else return
  match shortcut {
    :pause => session.pause()
    :leave => if session.screen == :paused { session.visit(session.lagoon) }
  }
}

view Page() {
  <main
    class="dark stage in-{session.lagoon.name} is-{session.screen.name}"
    tabindex="-1"
    on.keydown={press_key(event)}
    // Space is always the beak, so it mustn't also click whichever button has the focus.
    on.keyup={if event.code == "Space" { event.prevent_default() }}
  >
    <Scene game={session.game} now={session.now} dipped_at={session.dipped_at}/>
    <TopBar/>
    if session.screen != :playing { <panels.Panel/> }
    <footer class="deck">
      <p class="caption">
        if session.screen == :playing { {words.caption(session.game, session.now)} }
      </p>
      <score.Ribbon game={session.game} now={session.now}/>
      <controls.Pads/>
    </footer>
  </main>
}

view TopBar() {
  <header class="top-bar">
    if session.screen == :playing {
      <h1>{session.lagoon.title}</h1>
      <panels.Counts/>
      <BandLights/>
    }
    <div class="tools">
      if session.screen == :playing {
        <button class="ghost" aria-label="Pause" on.click={session.pause()}>
          <Icon name={icons.pause}/>
          <span>"Pause"</span>
        </button>
      }
    </div>
  </header>
}

view BandLights() {
  live playing = band.playing(session.game.meal.fullness)

  <p class="band" role="img" aria-label="{@playing.size} of {band.Part.all.size} parts are playing">
    <Icon name={icons.music}/>
    for part in band.Part.all { <span class.lit={@playing.has(part)}>{part.name}</span> }
  </p>
}
