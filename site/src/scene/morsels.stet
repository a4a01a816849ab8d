// Morsels on their way up, and what becomes of them at the surface.
import ../beats { beat_ms, time_of }
import ../game { Game }
import ../mud { Kind }
import ../water { Morsel }
import ./layout { Point, bed, catch_point, chick_x, fading, your_x }

const lingering_ms = 520

pub view Morsels(game: Game, now: Int, chick_beak: Point) {
  for i, morsel in game.dance.water.morsels key i {
    age = now - time_of(morsel.arrives)

    // A count-in winds the picture back, but mustn't bring back a morsel that's gone.
    if age >= lingering_ms or (age < 0 and morsel.arrives < game.dance.beat) { continue }
    is_wanted = game.dance.wishes.has(morsel.arrives)
    gone = 1.0 - fading(max(age, 0), lingering_ms)
    if game.meal.dips.has(morsel.arrives) {
      if age > -beat_ms / 2 { <Burst kind={morsel.kind} spread={gone}/> }
    } else if age < 0 {
      <Rising morsel={morsel} now={now} is_wanted={is_wanted}/>
    } else {
      goal = if is_wanted { chick_beak } else { catch_point + Point(-90.0, 14.0) }
      <g
        transform="translate({catch_point.toward(goal, gone).pair()})"
        opacity={1.0 - gone.powi(3)}
      >
        <Shape kind={morsel.kind}/>
      </g>
    }
  }
}

// It climbs steadily, and each kind swings out along its own curve so that they don't overlap.
fn place_of(morsel: Morsel, now: Int) -> Point {
  risen =
    (F64(now - time_of(morsel.stirred)) / F64(time_of(morsel.kind.rise_beats))).clamp(0.0, 1.0)
  start = Point(if morsel.stamp.dancer == :you { your_x } else { chick_x }, bed)
  swing = 55.0 * F64(morsel.kind.rise_beats - 3) + 26.0 * F64(Int(morsel.stamp.foot))
  start.toward(catch_point, risen) + Point(swing * 4.0 * risen * (1.0 - risen), 0.0)
}

view Rising(morsel: Morsel, now: Int, is_wanted: Bool) {
  live nearness = fading(time_of(morsel.arrives) - now, beat_ms)

  <g class="rising kind-{morsel.kind.name}" class.wanted={is_wanted}>
    for behind in 1..=3 {
      place = place_of(morsel, now - (20 + behind * 45) * morsel.kind.rise_beats)
      <circle class="wake" cx={place.x} cy={place.y} r={8 - 2 * behind}/>
    }
    <g class="morsel" transform="translate({place_of(morsel, now).pair()})">
      <circle class="bubble" r="27"/>
      <Shape kind={morsel.kind}/>
    </g>
    <circle
      class="closing"
      cx={catch_point.x}
      cy={catch_point.y}
      r={100.0 - 66.0 * @nearness}
      opacity={@nearness}
    />
  </g>
}

view Burst(kind: Kind, spread: F64) {
  <g
    class="burst kind-{kind.name}"
    transform="translate({catch_point.pair()})"
    opacity={1.0 - spread}
  >
    for ray in 0..10 {
      <path
        transform="rotate({ray * 36})"
        d="M{36.0 + 70.0 * spread.sqrt()} 0h{26.0 * (1.0 - spread)}"
      />
    }
  </g>
}

pub view Shape(kind: Kind) {
  <g class="shape kind-{kind.name}">
    match kind {
      :shrimp => {
        <path d="M15 -7C4 -19 -17 -12 -15 3C-14 12 -5 15 2 13L9 17L8 6L1 9C-7 8 -7 -1 0 -1C6 0 12 -2 15 -7Z"/>
        <path class="feelers" d="M13 -8q4 -9 -4 -11M14 -7q8 2 5 9"/>
        <path class="marks" d="M7 -8h0.1M-5 -11l2 7M-13 -2l6 2"/>
      }
      :seed => {
        <path d="M9 -16C17 0 10 16 -4 15C-17 11 -13 -8 9 -16Z"/>
        <path class="marks" d="M5 -8Q1 3 -4 9"/>
      }
      :snail => {
        <path d="M-15 0a14 14 0 1 1 27 5l6 8H-2A14 14 0 0 1 -15 0Z"/>
        <path class="marks" d="M-1 0a2.5 2.5 0 1 1 3 3a6 6 0 1 1 3 -10"/>
      }
    }
  </g>
}
