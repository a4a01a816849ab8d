// The bar along the top: how the lagoon is going, and the switches.
import icons { Icon }
import ./band
import ./narrator
import ./panels
import ./preferences
import ./session

pub view TopBar() {
  <header class="top-bar">
    if session.screen == :playing and not preferences.are_eyes_shut {
      <h1>{session.place.title()}</h1>
      <panels.Counts/>
      <BandLights/>
    }
    <div class="tools">
      <button
        class="ghost"
        aria-label="Eyes shut"
        aria-pressed={preferences.are_eyes_shut}
        on.click={preferences.toggle_eyes()}
      >
        <Icon name={icons.eye_closed}/>
        <span>"Eyes shut"</span>
      </button>
      if session.screen == :playing {
        <button class="ghost" aria-label="Pause" on.click={session.pause()}>
          <Icon name={icons.pause}/>
          <span>"Pause"</span>
        </button>
      } else {
        <button
          class="ghost"
          aria-label="Voice"
          aria-pressed={preferences.is_spoken}
          on.click={narrator.toggle()}
        >
          <Icon name={icons.speech}/>
          <span>"Voice"</span>
        </button>
        <button class="ghost" aria-label="Settings" on.click={session.open_settings()}>
          <Icon name={icons.settings}/>
          <span>"Settings"</span>
        </button>
      }
    </div>
  </header>
}

view BandLights() {
  live playing = band.playing(session.game.meal.fullness)

  <p class="band" role="img" aria-label="{@playing.size} of {band.Part.all.size} parts are playing">
    <Icon name={icons.music}/>
    for part in band.Part.all { <span class.lit={@playing.has(part)}>{part.name}</span> }
  </p>
}
