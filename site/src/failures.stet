// What has gone wrong, to be shown and spoken. A failed save stands until a later one works.
import notices
import ./preferences
import ./saves
import ./words

live unsaved = [("season", saves.is_unsaved), ("settings", preferences.are_unsaved)]
  .filter(((_, has_failed)) => has_failed)
  .map(((what, _)) => words.unsaved(what))

// Stet shows its own notices, such as the one for a panic.
pub live all = @unsaved + notices.all.map(notice => notice.text)

pub view Unsaved() {
  for sentence in @unsaved { <p class="unsaved" role="alert">{sentence}</p> }
}
