// The dance written down, with a line from each stamp to the note that it became.
import math { tau }
import ./beats { beat_ms, phrase_beats }
import ./flock
import ./game { Game }
import ./mud { Foot }
import ./phrase { moves }
import ./scene/layout { Point }
import ./scene/morsels { Shape }
import ./water { Morsel }

const beat_width = 52
const beats_shown = 13

table key_for(foot: Foot) -> Str {
  :left  => "F"
  :right => "J"
}

type Fate = coming | wanted | eaten | fed | missed

fn fate_of(game: Game, morsel: Morsel) -> Fate {
  match game.meal.outcome_at(morsel.arrives) {
    none => if game.dance.wishes.has(morsel.arrives) { :wanted } else { :coming }
    some(:eaten) => :eaten
    some(:fed) => :fed
    some(_) => :missed
  }
}

// Stamps slide along the bottom and notes along the top, past a line that marks the present.
pub view Ribbon(game: Game, now: Int) {
  live middle = now.floor_div(beat_ms)

  <svg
    class="ribbon"
    viewBox="-540 0 1200 84"
    preserveAspectRatio="xMidYMid slice"
    aria-hidden="true"
  >
    <rect class="present" x="-20" y="1" width="40" height="82" rx="14"/>
    <g transform="translate({-F64(now * beat_width) / F64(beat_ms)} 0)">
      for beat in @middle - beats_shown..=@middle + beats_shown {
        <BeatMark game={game} beat={beat}/>
      }
      for i, morsel in game.dance.water.morsels key i {
        if morsel.arrives > @middle - beats_shown {
          <Tie morsel={morsel} fate={fate_of(game, morsel)}/>
        }
      }
    </g>
  </svg>
}

// A beat that's still to come shows the flock's step, as a suggestion.
view BeatMark(game: Game, beat: Int) {
  <g transform="translate({beat * beat_width} 0)">
    <circle class="tick" cy="22" r={if beat.floor_mod(4) == 0 { 4 } else { 2 }}/>
    if suggested_foot(game, beat) is some(foot) {
      <g class="suggested"><circle cy="64" r="13"/><text y="69">{key_for(foot)}</text></g>
    }
    if beat == game.dance.resting_beat() { <path class="last-bar" d="M-3 52v24M3 52v24"/> }
  </g>
}

fn suggested_foot(game: Game, beat: Int) -> Foot? {
  if beat < game.dance.beat or beat >= game.dance.resting_beat() { return none }
  step = try flock.step_for(game.dance.water.place)
  Foot.all.first_where(foot => moves(step[beat % phrase_beats], foot))
}

view Tie(morsel: Morsel, fate: Fate) {
  live span = (morsel.arrives - morsel.stirred) * beat_width

  <g
    class="tie kind-{morsel.kind.name} by-{morsel.stamp.dancer.name} fate-{fate.name}"
    transform="translate({morsel.stirred * beat_width} 0)"
  >
    <path class="thread" d="M0 64C{@span / 2} 64 {@span / 2} 22 {@span} 22"/>
    <circle class="footprint" cy="64" r="13"/>
    if morsel.stamp.dancer == :you { <text y="69">{key_for(morsel.stamp.foot)}</text> }
    <g class="note" transform="translate({@span} 22) scale(0.65)">
      <circle r="26"/>
      <Shape kind={morsel.kind}/>
    </g>
  </g>
}

// A whole lagoon, going clockwise from the top. The slower a morsel, the further out it lands.
pub view Wreath(game: Game) {
  live length = F64(game.dance.length())

  <svg
    class="wreath"
    viewBox="-100 -100 200 200"
    role="img"
    aria-label="The whole dance, as a wreath of notes"
  >
    <circle class="hub" r="34"/>
    for i, morsel in game.dance.water.morsels key i {
      reach = 54.0 + 6.0 * F64(morsel.kind.rise_beats + Int(morsel.stamp.foot))
      (from, to) = (F64(morsel.stirred) / @length, F64(morsel.arrives) / @length)
      tip = around(to, reach)
      <g class="kind-{morsel.kind.name} fate-{fate_of(game, morsel).name}">
        <path
          class="thread"
          d="M{around(from, 34.0).pair()}Q{around(from, reach).pair()} {tip.pair()}"
        />
        <circle class="berry" cx={tip.x} cy={tip.y} r="2.6"/>
      </g>
    }
  </svg>
}

fn around(turns: F64, radius: F64) -> Point {
  Point((tau * turns).sin(), -(tau * turns).cos()) * radius
}
