// The dialog with the sound's timing, the list of keys, and the way to start again.
import widgets/dialog
import widgets/shortcuts
import ./controls
import ./failures
import ./lag { longest_delay, shortest_delay }
import ./preferences
import ./session

pub view Settings(on.close) {
  <dialog.Dialog class="settings" aria-label="Settings" on.close={on.close()}>
    <div class="stack">
      <h2>"Settings"</h2>
      <failures.Unsaved/>
      <label>
        "Headphone delay: {preferences.delay} ms"
        <input
          type="range"
          min={shortest_delay}
          max={longest_delay}
          value={preferences.delay}
          on.input={preferences.set_delay(value)}
        />
        <small>
          "Raise this if stamps that feel right only slosh. Or stamp eight times and pause, and if you were steadily off, the game will offer to set it."
        </small>
      </label>
      <shortcuts.Sheet commands={controls.commands()}/>
      <div class="row">
        <button
          disabled={session.season.finished.is_empty()}
          on.click={if await start_again() { await on.close() }}
        >
          "Start a new season"
        </button>
        <button class="primary end" on.click={on.close()}>"Done"</button>
      </div>
    </div>
  </dialog.Dialog>
}

fn start_again() -> Bool {
  is_sure = await dialog.confirm(
    "Start a new season?",
    detail: "You'll have a new chick, which knows none of your steps.",
    accept: "Start again",
    is_destructive: true,
  )
  if is_sure { session.forget_season() }
  is_sure
}
