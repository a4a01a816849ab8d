// Sounds take time to reach you, and presses to reach the page. Wireless headphones can be later
// than the browser knows, which makes every stamp late, so the page offers to send the sound
// sooner.
import ./beats { beat_ms, leeway_ms, open_beat, time_of }
import ./water { Stamp }

// A beat's sounds are known about 420 ms ahead, so they can't be sent much sooner than this.
pub const longest_delay = 350
pub const shortest_delay = -100

pub type Delay = Int where shortest_delay <= it <= longest_delay

pub const slowest_press_ms = 60

// How far a frame at `time` may take the game. It holds a beat open for a press that's still on its
// way, unless that would hold up sounds that need to be sent `head_start` before their moment.
pub fn patient_time(time: Int, head_start: Int) -> Int {
  claim time - 60 <= result <= time

  // No press from the last 60 ms finds its beat settled.
  claim if head_start <= 290 { open_beat(result) <= open_beat(time - 60) }

  // While it waits, the next beat's sounds have 70 ms or more in hand.
  claim result == time or time + 70 + head_start <= (open_beat(result) + 1) * beat_ms

  patience = (longest_delay - head_start).clamp(0, slowest_press_ms)
  min(time, time_of(open_beat(time - patience)) + leeway_ms)
}

const stamps_judged = 8
const noticeable_ms = 70

// People are seldom this early, so an earlier stamp is taken to be late for the beat before.
const earliest_ms = 180

// Your lag, unless the delay has already gone as far as it can that way.
pub fn correctable_lag(stamps: [Stamp], delay: Int) -> Int? {
  lag = try steady_lag(stamps)
  limit = if lag > 0 { longest_delay } else { shortest_delay }
  if delay == limit { none } else { lag }
}

// How late your latest stamps have been, if they've been noticeably and steadily off.
fn steady_lag(stamps: [Stamp]) -> Int? {
  yours = stamps.filter(stamp => stamp.dancer == :you)
  if yours.size < stamps_judged { return none }
  lags = yours[yours.size - stamps_judged..].map(lag_of).sorted()
  typical = lags[stamps_judged / 2]
  strays = lags.count(lag => (lag - typical).abs() > noticeable_ms)
  if typical.abs() >= noticeable_ms and strays <= 1 { typical } else { none }
}

fn lag_of(stamp: Stamp) -> Int { (stamp.time + earliest_ms).floor_mod(beat_ms) - earliest_ms }

// Each of your last eight stamps was within `wobble` of a knock that was heard `late` after its
// beat.
spec fn are_on_knocks(stamps: [Stamp], late: Int, wobble: Int) -> Bool {
  yours = stamps.filter(stamp => stamp.dancer == :you)
  yours.size >= 8 and every stamp in yours[yours.size - 8..] {
    (stamp.time - late + wobble).floor_mod(560) <= 2 * wobble
  }
}

// Stamp on the knocks that you hear, through headphones that are `lag` later than the browser
// knows. Whatever the delay was, an offer leaves you less than 70 ms off, and there's one unless
// you're about that close already.
pub proof fn offer_suits_your_headphones(stamps: [Stamp], delay: Delay, lag: Int, wobble: Int) {
  require 0 <= wobble <= 35 and -140 <= lag - wobble and lag + wobble <= 419
  require are_on_knocks(stamps, lag - delay, wobble)
  claim if correctable_lag(stamps, delay) is some(ms) {
    -70 < (delay + ms).clamp(-100, 350) - lag < 70
  } else {
    -70 - wobble < delay - lag < 70 + wobble
  }
}
