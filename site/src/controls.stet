// The three keys, the pads that stand in for them on a touch screen, and a few shortcuts.
import widgets/shortcuts
import ./game { Move }
import ./menu
import ./narrator
import ./preferences
import ./session
import ./timing

// F and J are found by their place, since those are the keys with bumps that fingers can feel.
table move_for(code: Str) -> Move? {
  "KeyF" or "ArrowLeft"  => :stamp(:left)
  "KeyJ" or "ArrowRight" => :stamp(:right)
  "Space" or "ArrowDown" => :dip
  else                   => none
}

fn press(move: Move, page_time: F64) {
  if session.screen == :playing { session.play(move, page_time) } else { menu.press(move) }
}

var is_beak_down = false

pub fn press_key(event: KeyEvent) {
  if event.ctrl or event.meta or event.alt { return }
  move = move_for(event.code) else return press_shortcut(event)
  if event.code == "Space" { @is_beak_down = true }
  event.prevent_default()
  if not event.repeat { press(move, event.time_stamp) }
}

// Some browsers click the focused button when Space is let go, even if it was pressed as the beak.
pub fn release_key(event: KeyEvent) {
  if event.code != "Space" { return }
  if @is_beak_down { event.prevent_default() }
  @is_beak_down = false
}

pub table Shortcut | keys: Str | label: Str {
  pause            | "escape"  | "Pause"
  leave            | "q"       | "Leave a pause, or the pool"
  eyes             | "e"       | "Shut or open your eyes"
  voice            | "v"       | "Turn the voice on or off"
  repeat           | "r"       | "Say that again"
  timing           | "t"       | "Match my timing, when offered"
  practice         | "p"       | "Open the practice pool"
  settings         | "s"       | "Open Settings"
}

pub fn commands() -> List<shortcuts.Command<Shortcut>> { Shortcut.all.map(command_for) }

fn command_for(id: Shortcut) -> shortcuts.Command<Shortcut> {
  keys = shortcuts.Keys.of(id.keys) else panic("a shortcut's key is misspelled")
  shortcuts.Command { id, keys, label: id.label }
}

// A key that types anything but a letter from A to Z stands for the one in its place on a US
// keyboard.
fn shortcut_key(key: Str, code: Str) -> Text {
  // A key that types nothing has a name, such as Escape. These three names stand for typing.
  is_letter_or_name = key.bytes.first() is some('a'..='z' | 'A'..='Z')
    and key is not ("Dead" | "Process" | "Unidentified")
  if is_letter_or_name { key } else { code.strip_prefix("Key")?.lower_ascii() else key }
}

var listener = shortcuts.Listener()

fn press_shortcut(event: KeyEvent) {
  if event.repeat { return }
  pressed = KeyEvent { ..event, key: shortcut_key(event.key, event.code) }
  shortcut = @listener.press(pressed, commands()) else return
  match shortcut {
    :pause => session.pause()
    :leave => menu.leave()
    :eyes => preferences.toggle_eyes()
    :voice => narrator.toggle()
    :repeat => narrator.repeat()
    :timing => timing.take_offer()
    :practice => menu.practice()
    :settings => session.open_settings()
  }
}

pub view Pads() {
  <div class="pads">
    <Pad move={:stamp(:left)} label="Left foot" cap="F"/>
    <Pad move={:dip} label="Beak" cap="Space"/>
    <Pad move={:stamp(:right)} label="Right foot" cap="J"/>
  </div>
}

// A click comes too late for a rhythm, so it usually counts only when no pointer made it.
view Pad(move: Move, label: Str, cap: Str) {
  // A browser allows no sound until the first finger has been lifted.
  live waits_for_click = session.screen == :title

  <button
    class="plain pad"
    aria-label={label}
    on.pointerdown.prevent={if not @waits_for_click { press(move, event.time_stamp) }}
    on.click={if @waits_for_click or event.click_count == 0 { press(move, event.time_stamp) }}
  >
    <kbd>{cap}</kbd>
    {label}
  </button>
}
