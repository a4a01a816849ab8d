// The dialog with the sound's timing, the list of keys, and the way to start again.
import browser
import widgets/dialog
import widgets/shortcuts
import ./controls { Shortcut }
import ./failures
import ./lag { longest_delay, shortest_delay }
import ./narrator
import ./preferences
import ./saves
import ./session

const new_season = "Start a new season"
const question = "{new_season}?"
const warning = "You'll have a new chick, which knows none of your steps."

// The controls of Settings, or those of its question while that's being asked.
const tab_stops = "dialog:focus-within :is(input, button):enabled"

// What the voice is talking about.
type Topic = opening | slider | new_delay | asking | button(label: Text)

var topic = Topic.opening

fn words_for(about: Topic, delay: Int) -> Text {
  amount = delay.with_noun("millisecond", "milliseconds")
  slider = "Headphone delay, {amount}. The arrow keys change it."
  keys = Shortcut.all.map(it => "{it.label}: {it.keys}.").join(" ")
  match about {
    :opening =>
      "Settings. Tab moves between the controls, Enter presses a button, and Escape leaves. "
        + "{slider} These keys work outside Settings. {keys}"
    :slider => slider
    :new_delay => "{amount}."
    :asking => "{question} {warning} You're on Cancel, and Tab moves to Start again."
    :button(label) => "{label}."
  }
}

// A dialog's first words name the control that it starts on, so that focus mustn't cut them off.
fn follow_focus() {
  (label, _) = Window.find("dialog button:focus", "").first() else return
  if @topic != :asking or label != "Cancel" { @topic = :button(label) }
}

// Tab would otherwise go on into the browser's own controls, where nothing is spoken.
fn keep_tab_inside(event: KeyboardEvent) {
  if event.key != "Tab" or event.ctrl_key or event.alt_key or event.meta_key { return }
  stops = Window.find(tab_stops, "")
  place = stops.find_where(((_, has_focus)) => has_focus) else return
  event.prevent_default()
  Window.focus_match(
    tab_stops,
    (place + if event.shift_key { -1 } else { 1 }).floor_mod(stops.size),
  )
}

pub view Settings() {
  task speak {
    restart on @topic, preferences.delay

    narrator.read_instead(words_for(@topic, preferences.delay))
  }

  <dialog.Dialog
    class="settings"
    aria-label="Settings"
    on.close={close()}
    on.focusin={follow_focus()}
  >
    <div class="stack" on.mount={document.on_keydown(key => keep_tab_inside(key), capture: true)}>
      <h2>"Settings"</h2>
      <failures.Unsaved/>
      <label>
        "Headphone delay: {preferences.delay} ms"
        <input
          type="range"
          min={shortest_delay}
          max={longest_delay}
          value={preferences.delay}
          on.focus={if @topic != :opening { @topic = :slider }}
          on.input={
            preferences.set_delay(value)
            @topic = :new_delay
          }
        />
        <small>
          "Raise this if stamps that feel right only slosh. Or stamp eight times and pause, and if you were steadily off, the game will offer to set it."
        </small>
      </label>
      <shortcuts.Sheet commands={controls.commands()}/>
      <div class="row">
        <button disabled={saves.season.finished.is_empty()} on.click={await start_again()}>
          {new_season}
        </button>
        <button class="primary end" on.click={close()}>"Done"</button>
      </div>
    </div>
  </dialog.Dialog>
}

pub view Question() {
  <div on.focusin={follow_focus()}><dialog.ConfirmDialog/></div>
}

fn close() {
  session.close_settings()
  narrator.read_instead(none)
  @topic = :opening
}

fn start_again() {
  @topic = :asking
  if await dialog.confirm(question, detail: warning, accept: "Start again", is_destructive: true) {
    session.forget_season()
    close()
  } else {
    @topic = :button(new_season)
  }
}
