// Plays the page, and listens to it, by the game's time. Beats keep their numbers through a pause.
import test_tabs { BrowserTab, wait }
import ./beats { time_of }
import ./game { Move }
import ./page_helpers { controls_for }
import ./sounds { Cue }
import ./speaker { Speaker }

// The first beat to be sounded from call number `from` on, and the page's time for it. A murmur
// names its beat, and is sent for that beat's moment.
fn first_beat_since(from: Size) -> (Int, F64) {
  for call in Speaker.play.calls[from..] {
    if call.args.sound is :murmur(_, beat) { return (beat, call.args.page_time) }
  }

  panic("no beat was sounded")
}

// The sounds that were sent from call number `from` on. A pause moves the game's clock, so there
// mustn't be one among them.
pub fn sent_since(from: Size) -> List<Cue> {
  (beat, page_time) = first_beat_since(from)
  Speaker.play.calls[from..].map(call => Cue {
    time: time_of(beat) + (call.args.page_time - page_time).round().to_int_clamped(),
    sound: call.args.sound,
  })
}

pub type Player {
  pub readonly tab: BrowserTab,
  // The game's time, by the player's own count.
  pub readonly time: Int = 0,
  // The beat that the latest count-in led to, and how many sounds had been sent before it.
  pub readonly first_beat: Int = 0,
  sounds_before: Size = 0,
}

// Wades in from a briefing, or carries on from a pause.
pub fn Player.new(tab: BrowserTab) -> Player {
  var player = Player { tab }
  player.count_in("space")
  player
}

// `control` is a key, or else the label of a button or a pad.
pub fn Player.count_in(edit self, control: Str) {
  @sounds_before = Speaker.play.calls.size
  if control is "space" | "f" | "left" { @tab.press(control) } else { @tab.click(control) }
  @first_beat = first_beat_since(@sounds_before).0
  @time = time_of(@first_beat - 5)
}

// The sounds that have been sent since the latest count-in began.
pub fn Player.sent(self) -> List<Cue> { sent_since(@sounds_before) }

pub fn Player.wait_until(edit self, time: Int) {
  if time <= @time { return }
  wait(Duration.from_ms(time - @time))
  @time = time
}

// Frames are slow to simulate, so here they come often only as the moment nears.
pub fn Player.hurry_to(edit self, time: Int) {
  for (until, frames_a_second) in [(time - 700, 2), (time, 25)] {
    if until <= @time { continue }
    @tab.set_frame_rate(frames_a_second)
    @wait_until(until)
  }
}

pub fn Player.press(self, move: Move) { @tab.press(controls_for(move).0) }

pub fn Player.perform(edit self, presses: [(Move, Int)]) {
  for (move, time) in presses.sorted_by(it => it.1) {
    @hurry_to(time)
    @press(move)
  }
}

pub fn Player.pause_at(edit self, time: Int) {
  @hurry_to(time)
  @tab.press("escape")
}

pub fn Player.finish_early_from(edit self, time: Int, control: Str = "f") {
  @pause_at(time)
  wait(2s)
  @count_in(control)
}
