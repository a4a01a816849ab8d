// Wireless headphones can be later than the browser knows, which makes every stamp late. This
// notices that, so that the page can offer to send the sound sooner.
import ./beats { beat_ms }
import ./water { Stamp }

// A beat's sounds are known about 420 ms ahead, so they can't be sent much sooner than this.
pub const longest_delay = 350
pub const shortest_delay = -100

pub type Delay = Int where shortest_delay <= it <= longest_delay

const stamps_judged = 8
const noticeable_ms = 70

// People are seldom this early, so an earlier stamp is taken to be late for the beat before.
const earliest_ms = 180

// How late your latest stamps have been, if they've been noticeably and steadily off.
pub fn steady_lag(stamps: [Stamp]) -> Int? {
  yours = stamps.filter(stamp => stamp.dancer == :you)
  if yours.size < stamps_judged { return none }
  lags = yours[yours.size - stamps_judged..].map(lag_of).sorted()
  typical = lags[stamps_judged / 2]
  strays = lags.count(lag => (lag - typical).abs() > noticeable_ms)
  if typical.abs() >= noticeable_ms and strays <= 1 { typical } else { none }
}

fn lag_of(stamp: Stamp) -> Int { (stamp.time + earliest_ms).floor_mod(beat_ms) - earliest_ms }
