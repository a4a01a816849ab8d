// The picture of the lagoon. It shows nothing that can't also be heard.
import ../beats { beat_ms }
import ../game { Game }
import ./birds
import ./landscape
import ./layout { bed, catch_point, fading, height, left, waterline, width }
import ./morsels

pub view Scene(game: Game, now: Int, dipped_at: Int?) {
  live place = game.dance.water.place
  live beats = F64(max(now, 0)) / F64(beat_ms)
  live throb = fading(now.floor_mod(beat_ms), 260)

  <svg
    class="scene"
    viewBox="{left} 0 {width} {height}"
    preserveAspectRatio="xMidYMax slice"
    role="img"
    aria-label="A flamingo and its chick, wading at {@place.title()}"
  >
    <Gradients/>
    <landscape.Distance beats={@beats}/>
    <landscape.Depths place={@place} beats={@beats}/>
    <birds.Flamingo dance={game.dance} now={now} dipped_at={dipped_at}/>
    <birds.Chick dance={game.dance} now={now}/>
    <rect
      x={left}
      y={waterline}
      width={width}
      height={bed - waterline - 12.0}
      fill="url(#depths)"
      opacity="0.3"
    />
    <path class="waterline" d="M{left} {waterline}h{width}"/>
    <circle
      class="catch-ring"
      cx={catch_point.x}
      cy={catch_point.y}
      r={33.0 + 5.0 * @throb}
      opacity={0.45 + 0.55 * @throb}
    />
    <morsels.Morsels game={game} now={now} chick_beak={birds.chick_beak(@place.backdrop())}/>
  </svg>
}

view Gradients() {
  <defs>
    <linearGradient id="sky" x2="0" y2="1">
      <stop class="zenith"/>
      <stop class="mid-sky" offset="0.6"/>
      <stop class="haze" offset="1"/>
    </linearGradient>
    <linearGradient id="surface" x2="0" y2="1">
      <stop class="haze"/>
      <stop class="mid-sky" offset="1"/>
    </linearGradient>
    <linearGradient id="depths" x2="0" y2="1">
      <stop class="shallow"/>
      <stop class="deep" offset="0.85"/>
    </linearGradient>
    <radialGradient id="glow">
      <stop class="sunlight" stop-opacity="0.6"/>
      <stop class="sunlight" offset="0.4" stop-opacity="0.16"/>
      <stop class="sunlight" offset="1" stop-opacity="0"/>
    </radialGradient>
  </defs>
}
