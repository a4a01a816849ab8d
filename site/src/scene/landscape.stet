// The sky, the far shore and the mud, which all slide by as you turn.
import math { tau }
import random
import ../beats { phrase_beats }
import ../flock { bearing_at }
import ../mud { Mud }
import ../place { Place }
import ./layout { Point, bed, height, horizon, left, waterline, width }
import ./morsels { Shape }

const bed_width = 560.0

fn scattered(count: Size, seed: Int, across: F64, down: F64) -> List<Point> {
  var luck = random.new(seed)
  List.filled_by(
    count,
    i => Point(across * (F64(i) + luck.float()) / F64(count), down * luck.float()),
  )
}

// A skyline that repeats after one turn. It's two turns long, so that it can slide.
fn ridge(rise: F64, phase: F64) -> Text {
  points = List.filled_by(321, i => {
    angle = tau * F64(i) / 160.0
    waves = (3.0 * angle + phase).sin()
      + 0.6 * (8.0 * angle + 2.0 * phase).sin()
      + 0.2 * (21.0 * angle).sin()
    Point(left + width * F64(i) / 160.0, horizon - rise * max(0.1, 1.0 + 0.6 * waves)).pair()
  })

  "M {left} {horizon} L {points.join(" ")} V {horizon} Z"
}

const stars = scattered(110, 1, width, horizon - 90.0)
const neighbors = scattered(30, 2, 1700.0, 62.0).sorted_by(place => place.y)
const buried = scattered(10, 3, bed_width - 30.0, 18.0)

// Where something that stands at `x` appears, once the world has slid by `shift`.
fn wheeled(x: F64, shift: F64) -> F64 { (x + shift - left).floor_mod(width) + left }

pub view Distance(beats: F64) {
  live shift = bearing_at(beats) / tau * width

  <rect x={left} width={width} height={horizon + 1.0} fill="url(#sky)"/>
  <g class="stars">
    for i, star in stars key i {
      <circle cx={left + star.x} cy={star.y} r={1.0 + F64(i % 3) * 0.6}/>
    }
  </g>
  <g transform="translate({wheeled(430.0, @shift)} 0)">
    <g class="sun"><circle r="330" fill="url(#glow)"/><circle class="disc" r="62"/></g>
  </g>
  <g transform="translate({@shift.floor_mod(width) - width} 0)"><Hills/></g>
  <rect x={left} y={horizon} width={width} height={waterline - horizon + 1.0} fill="url(#surface)"/>
  <g transform="translate({wheeled(430.0, @shift)} {horizon})">
    <path class="glitter" d="M-40 10h80M-70 27h110M-30 46h115M-105 68h150M-50 94h170"/>
  </g>
  for i, place in neighbors key i {
    <g transform="translate({wheeled(place.x - 600.0, @shift)} {horizon + 8.0 + place.y})">
      <Neighbor number={i} size={0.42 + place.y / 130.0}/>
    </g>
  }
}

view Hills() {
  <path class="far-hills" d={ridge(85.0, 1.0)}/>
  <path class="near-hills" d={ridge(32.0, 4.0)}/>
}

view Neighbor(number: Int, size: F64) {
  <g class="neighbor" transform="scale({if number % 2 == 0 { size } else { -size }} {size})">
    <path class="shanks" d="M-3 0V-42M5 0V-42M-16 1h34"/>
    <path class="back" d="M-30 -44Q-12 -72 14 -62Q28 -50 12 -40Q-6 -36 -30 -44"/>
    if number % 3 == 0 {
      <path class="throat" d="M16 -55q26 -16 22 22q-2 18 -6 28"/>
    } else {
      <path class="throat" d="M16 -52q18 -4 6 -26q-10 -22 4 -25q8 0 9 10"/>
    }
  </g>
}

// A bed drifts under both birds for a phrase, and then gives way to the next between two beats.
fn beds_crossed(beats: F64) -> F64 {
  phrases = beats / F64(phrase_beats)
  into_last_beat = max(0.0, beats.floor_mod(F64(phrase_beats)) - F64(phrase_beats - 1))
  strides = phrases.floor() + (1.0 - (into_last_beat * tau / 2.0).cos()) / 2.0
  0.2 * phrases + 0.8 * strides
}

pub view Depths(place: Place, beats: F64) {
  live crossed = beds_crossed(beats)
  live underfoot = @crossed.round().to_int_clamped()

  <rect x={left} y={waterline} width={width} height={height - waterline} fill="url(#depths)"/>
  <g transform="translate({layout.your_x - 50.0 - @crossed * bed_width} {bed})">
    for index in @underfoot - 4..=@underfoot + 4 {
      <g transform="translate({F64(index) * bed_width} 0)" class.underfoot={index == @underfoot}>
        <Bed mud={place.mud_at(index * phrase_beats)}/>
      </g>
    }
  </g>
}

view Bed(mud: Mud) {
  <g class="bed kind-{mud.left.name}">
    <path
      class="weed"
      d="M330 0q-22 -35 -4 -66t-6 -60M346 0q18 -26 6 -48t10 -40M316 0q-20 -18 -18 -48"
    />
    <path class="mud" d="M0 0q70 -16 140 -4t140 0t140 -2t141 6V90H0Z"/>
    for i, place in buried key i {
      <g
        class="buried"
        transform="translate({15.0 + place.x} {14.0 + place.y}) rotate({i * 67}) scale(0.55)"
      >
        <Shape kind={if i % 2 == 0 { mud.left } else { mud.right }}/>
      </g>
    }
    <text x={bed_width / 2.0} y="68">{caption(mud)}</text>
  </g>
}

fn caption(mud: Mud) -> Text {
  if mud.left == mud.right { return "{mud.left.plural} · {mud.left.rise_beats} beats" }
  "left: {mud.left.plural} {mud.left.rise_beats} · right: {mud.right.plural} {mud.right.rise_beats}"
}
