// A press takes time to reach the page, so a beat is judged a little after it has closed.
import ./beats { beat_ms, leeway_ms, open_beat, time_of }

pub const slowest_press_ms = 60

// A beat's sounds are known once the beat before it has closed, which is 420 ms ahead. Some of that
// is kept for a frame that comes late, and the rest is shared by the head start and the wait.
const spare_ms = 70
const longest_head_start = beat_ms - leeway_ms - spare_ms

// How far a frame at `time` may take the game. It holds a beat open for a press that's still on its
// way, unless that would hold up sounds that need to be sent `head_start` before their moment.
pub fn patient_time(time: Int, head_start: Int) -> Int {
  claim time - 60 <= result <= time

  // No press from the last 60 ms finds its beat settled.
  claim if head_start <= 290 { open_beat(result) <= open_beat(time - 60) }

  // While it waits, the next beat's sounds have 70 ms or more in hand.
  claim result == time or time + 70 + head_start <= (open_beat(result) + 1) * beat_ms

  patience = (longest_head_start - head_start).clamp(0, slowest_press_ms)
  min(time, time_of(open_beat(time - patience)) + leeway_ms)
}
