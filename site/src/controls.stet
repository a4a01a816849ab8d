// The three keys, and the pads that stand in for them on a touch screen.
import ./game { Move }
import ./session

// F and J are found by their place, since those are the keys with bumps that fingers can feel.
pub table move_for(code: Str) -> Move? {
  "KeyF" or "ArrowLeft"  => :stamp(:left)
  "KeyJ" or "ArrowRight" => :stamp(:right)
  "Space" or "ArrowDown" => :dip
  else                   => none
}

pub fn press_key(event: KeyEvent) {
  if event.ctrl or event.meta or event.alt { return }
  move = move_for(event.code) else return
  event.prevent_default()
  if not event.repeat { session.press(move, event.time_stamp) }
}

pub view Pads() {
  <div class="pads">
    <Pad move={:stamp(:left)} label="Left foot" cap="F"/>
    <Pad move={:dip} label="Beak" cap="Space"/>
    <Pad move={:stamp(:right)} label="Right foot" cap="J"/>
  </div>
}

// A click comes too late for a rhythm, so it only counts when no pointer made it.
view Pad(move: Move, label: Str, cap: Str) {
  <button
    class="plain pad"
    aria-label={label}
    on.pointerdown.prevent={session.press(move, event.time_stamp)}
    on.click={if event.click_count == 0 { session.press(move, event.time_stamp) }}
  >
    <kbd>{cap}</kbd>
    {label}
  </button>
}
