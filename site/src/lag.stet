// Sounds take time to reach you. Wireless headphones can lag by more than the browser knows, which
// makes every stamp late, so the page offers to send the sound sooner, by what it calls the delay.
import ./beats { beat_ms, leeway_ms }
import ./water { Stamp }

// A beat's sounds are known about 420 ms ahead, so they can't be sent much sooner than this.
pub const longest_delay = 350
pub const shortest_delay = -100

pub type Delay = Int where shortest_delay <= it <= longest_delay

const stamps_judged = 8
const noticeable_ms = 70

// Stamps can't show which beat you meant, so they're read as calling for a delay that's no shorter
// than this, and less than a beat longer.
const shortest_wanted = -140

// How late your stamps have been, and the delay that would match them.
pub data Offer { lateness: Int, delay: Delay }

// There's an offer if your latest stamps have been noticeably and steadily off, and the delay can
// move that way. `latency` is the lag that the browser reported as you made them.
pub fn offer_for(stamps: [Stamp], delay: Delay, latency: Int) -> Offer? {
  claim if result is some(offer) {
    (offer.lateness >= 70 and offer.delay > delay)
      or (offer.lateness <= -70 and offer.delay < delay)
  }

  claim if result is some(offer) and latency + delay <= 420 {
    -140 <= delay + offer.lateness <= 419
      and offer.delay == (delay + offer.lateness).clamp(-100, 350)
  }

  // A knock can't be sent until the beat before it has closed, so some of a delay may go unused.
  used = min(delay, beat_ms - leeway_ms - latency)
  lateness = try steady_lateness(stamps, shortest_wanted - used)
  matched = (used + lateness).clamp(shortest_delay, longest_delay)
  can_move = if lateness > 0 { matched > delay } else { matched < delay }
  if lateness.abs() >= noticeable_ms and can_move {
    Offer { lateness, delay: matched }
  } else {
    none
  }
}

fn steady_lateness(stamps: [Stamp], earliest: Int) -> Int? {
  yours = stamps.filter(stamp => stamp.dancer == :you)
  if yours.size < stamps_judged { return none }
  latest = yours[yours.size - stamps_judged..]
  if typical_lateness(latest, earliest) is some(lateness) { return lateness }

  // Steady stamps on either side of `earliest` seem a beat apart, until they're read from
  // elsewhere.
  lateness_of(try typical_lateness(latest, earliest + beat_ms / 2), earliest)
}

// It's none if more than one stamp strays from the rest.
fn typical_lateness(stamps: [Stamp], earliest: Int) -> Int? {
  require not stamps.is_empty()
  claim every low: Int, high: Int {
    if high - low <= 70
        and every stamp in stamps { low <= lateness_of(stamp.time, earliest) <= high } {
      result is some(lateness) and low <= lateness <= high
    }
  }

  latenesses = stamps.map(stamp => lateness_of(stamp.time, earliest)).sorted()
  typical = latenesses[latenesses.size / 2]
  strays = latenesses.count(lateness => (lateness - typical).abs() > noticeable_ms)
  if strays <= 1 { typical } else { none }
}

// How late a time is for the last beat that makes it no earlier than `earliest`.
fn lateness_of(time: Int, earliest: Int) -> Int { (time - earliest).floor_mod(beat_ms) + earliest }

// Each of your last eight stamps was within `wobble` of a knock that was heard `late` after its
// beat.
spec fn are_on_knocks(stamps: [Stamp], late: Int, wobble: Int) -> Bool {
  yours = stamps.filter(stamp => stamp.dancer == :you)
  yours.size >= 8 and every stamp in yours[yours.size - 8..] {
    (stamp.time - late + wobble).floor_mod(560) <= 2 * wobble
  }
}

// Stamp on the knocks that you hear, through headphones that are `lag` later than the `latency`
// that the browser reports. Whatever the delay was, an offer leaves you less than 70 ms off, and
// there's one unless you're about that close already.
pub proof fn offer_suits_your_headphones(
  stamps: [Stamp],
  delay: Delay,
  latency: Int,
  lag: Int,
  wobble: Int,
) {
  // A knock can't leave the page more than 420 ms before its beat.
  spec late = max(-delay, latency - 420) + lag

  require 0 <= latency and latency + lag <= 419
  require 0 <= wobble <= 35 and -140 <= lag - wobble and lag + wobble <= 419
  require are_on_knocks(stamps, late, wobble)

  claim if offer_for(stamps, delay, latency) is some(offer) {
    -70 < offer.delay - lag < 70
  } else {
    -70 - wobble < late < 70 + wobble
  }

  yours = stamps.filter(stamp => stamp.dancer == :you)
  (low, high, earliest) = (late - wobble, late + wobble, late - lag - 140)
  prove every stamp in yours[yours.size - 8..] { low <= lateness_of(stamp.time, earliest) <= high }
  prove typical_lateness(yours[yours.size - 8..], earliest) is some(ms) and low <= ms <= high
}
