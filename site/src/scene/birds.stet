// You and your chick.
import math { pi }
import ../beats { beat_ms, time_of }
import ../dance { Dance }
import ../lagoon { Lagoon }
import ../mud { Foot }
import ../water { Dancer }
import ./layout { Point, bed, chick_x, fading, waterline, your_x }

const long_ago = 10_000

// How long it is since each foot last landed.
data Footing { left: Int, right: Int }

fn footing_of(dance: Dance, dancer: Dancer, now: Int) -> Footing {
  ages = Foot.all.map(foot => {
    latest = dance.water.stamps.last_where(stamp => stamp.dancer == dancer and stamp.foot == foot)
    latest.map(stamp => now - stamp.time) else long_ago
  })

  Footing { left: ages[0], right: ages[1] }
}

fn Footing.jolt(self) -> F64 { fading(min(@left, @right), 260).powi(2) }

pub view Flamingo(dance: Dance, now: Int, dipped_at: Int?) {
  live footing = footing_of(dance, :you, now)
  live bow = (fading(dipped_at.map(time => now - time) else long_ago, 380) * pi / 2.0).sin().powi(2)
  live sway = (pi * F64(now) / F64(beat_ms)).sin()

  <g class="flamingo">
    <Legs
      hips={Point(your_x, 405.0)}
      stance={22.0}
      footing={@footing}
      is_resting={not dance.can_stamp()}
    />
    <g transform="translate({your_x} {370.0 + 12.0 * @footing.jolt()})">
      <g transform="rotate({1.5 * @sway + 9.0 * @bow})">
        <path class="flight-feathers" d="M-60 -10L-172 44L-128 40L-150 62L-60 40Z"/>
        <path
          class="plumage"
          d="M104 -4C96 -62 10 -82 -52 -54C-96 -34 -122 4 -150 28C-100 30 -70 66 8 62C66 59 108 36 104 -4Z"
        />
        <path
          class="wing"
          d="M58 -18C30 -58 -60 -52 -132 24L-88 16L-102 36L-56 28L-62 44C0 46 74 26 58 -18Z"
        />
        <path class="quills" d="M20 -20Q-30 -22 -74 4M26 2Q-10 4 -44 20"/>
      </g>
      <Neck bow={@bow} sway={@sway}/>
    </g>
  </g>
}

// The neck is two curves, whose points move between these poses.
const upright = [
  Point(165.0, 12.0), Point(176.0, -62.0), Point(132.0, -118.0), Point(88.0, -174.0),
  Point(92.0, -250.0), Point(156.0, -240.0),
]

const bowed = [
  Point(110.0, -30.0), Point(170.0, -84.0), Point(214.0, -28.0), Point(252.0, 20.0),
  Point(232.0, 110.0), Point(236.0, 178.0),
]

view Neck(bow: F64, sway: F64) {
  live points = List.filled_by(
    upright.size,
    i => (upright[i] + Point(F64(i) * sway, 0.0)).toward(bowed[i], bow).pair(),
  )

  <path class="neck" d="M78 4C{@points.join(" ")}"/>
  <g transform="translate({@points[5]}) rotate({12.0 + 58.0 * bow})">
    <ellipse class="plumage" rx="28" ry="22"/>
    <path class="bill" d="M18 -16L50 -8Q74 4 62 50Q50 18 16 17Q24 0 18 -16Z"/>
    <path class="bill-tip" d="M62 2Q70 18 62 50Q56 32 42 23Q48 8 62 2Z"/>
    <circle class="eye" cx="7" cy="-5" r="4"/>
  </g>
}

view Legs(hips: Point, stance: F64, footing: Footing, is_resting: Bool = false) {
  <Leg
    hip={hips - Point(stance / 2.0, 0.0)}
    x={hips.x - stance}
    age={footing.left}
    is_tucked={is_resting}
  />
  <Leg hip={hips + Point(stance / 2.0, 0.0)} x={hips.x + stance} age={footing.right}/>
}

// A flamingo's leg bends backward.
view Leg(hip: Point, x: F64, age: Int, is_tucked: Bool = false) {
  live length = bed - hip.y
  live lift = if is_tucked { 2.0 } else { fading(age, 150) }
  live wash = fading(age, 700)
  live foot = Point(x, bed - 8.0 - 0.16 * @length * @lift.powi(2))
  live joint = hip.toward(@foot, 0.42) - Point(@length * (0.025 + 0.17 * @lift), 0.0)

  <path class="leg" d="M{hip.pair()}L{@joint.pair()}L{@foot.pair()}h{0.07 * @length}"/>
  <circle class="leg" cx={@joint.x} cy={@joint.y} r="3"/>
  if @wash > 0.0 {
    reach = @length * 0.3 * (1.1 - @wash.powi(2))
    <ellipse class="ripple" cx={x} cy={waterline} rx={reach} ry={reach / 7.0} opacity={@wash}/>
    <ellipse class="silt" cx={x} cy={bed - 14.0} rx={reach * 0.6} ry={reach / 4.0} opacity={@wash}/>
  }
}

// The chick grows with each lagoon, and stands higher out of the water.
fn chick_size(lagoon: Lagoon) -> F64 { 0.85 + 0.11 * F64(Int(lagoon)) }

fn chick_body(lagoon: Lagoon) -> Point {
  Point(chick_x, waterline - 14.0 - 17.0 * F64(Int(lagoon)))
}

fn chick_head(lagoon: Lagoon) -> Point { Point(-26.0, -26.0 - 13.0 * F64(Int(lagoon))) }

pub fn chick_beak(lagoon: Lagoon) -> Point {
  chick_body(lagoon) + (chick_head(lagoon) - Point(28.0, 0.0)) * chick_size(lagoon)
}

pub view Chick(dance: Dance, now: Int) {
  live lagoon = dance.water.place.backdrop()
  live footing = footing_of(dance, :chick, now)
  live is_peeping = dance.wishes.any(wish => time_of(wish - 1) <= now < time_of(wish))
  live is_asleep =
    dance.water.place is :lagoon(:first_light) | :pool(:feet | :beak | :slow_mud | :round)
  live tilt = 14.0 * (fading(@footing.right, 400) - fading(@footing.left, 400))

  <g class="chick">
    // It floats until its legs are long enough to reach the mud.
    if @lagoon is not (:first_light | :nursery) {
      <Legs hips={chick_body(@lagoon)} stance={13.0} footing={@footing}/>
    }
    <g transform="translate({chick_body(@lagoon).pair()}) scale({chick_size(@lagoon)}) rotate({@tilt})">
      <path
        class="plumage"
        d="M-38 0C-36 -30 12 -36 32 -16L48 -20L42 -9L50 -6C40 34 -38 38 -38 0Z"
      />
      <path class="wing" d="M-12 -4C0 -18 22 -10 30 0C16 18 -10 14 -12 -4Z"/>
      <path class="neck" d="M-22 0Q-40 -20 {chick_head(@lagoon).pair()}"/>
      <g transform="translate({chick_head(@lagoon).pair()})">
        <ChickHead is_peeping={@is_peeping} is_asleep={@is_asleep}/>
      </g>
    </g>
  </g>
}

view ChickHead(is_peeping: Bool, is_asleep: Bool) {
  <path
    class="bill-tip"
    d={
      if is_peeping {
        "M-14 -5L-36 -11L-20 2L-34 13L-13 8Z"
      } else {
        "M-14 -4Q-32 -3 -34 10L-13 8Z"
      }
    }
  />
  <circle class="plumage" r="19"/>
  <path class="tuft" d="M0 -17l-3 -8M4 -17l4 -9"/>
  if is_asleep {
    <path class="eyelid" d="M-11 -2q4 5 9 0"/>
    <text class="snore" x="26" y="-30">"z z"</text>
  } else {
    <circle class="eye" cx="-6" cy="-3" r="3.2"/>
  }
  if is_peeping { <text class="peeping" y="-38">"peep peep!"</text> }
}
