// Which season counts in this tab. It's the one in the browser's storage, unless a save has failed.
// Then it's the one that couldn't be saved, until a new season takes its place.
import page
import storage
import ./season { Season }

// This follows other tabs until one of its own saves fails, and then keeps what it couldn't save.
live in_this_tab = storage.slot("season", Season(), shows_notice: false)

// This never saves, so it never stops following them.
live in_storage = storage.slot("season", Season())

// The season in storage that this tab last tried to save over.
var saved_over = Season()

task follow_storage {
  restart on @in_storage.value

  @saved_over.keep_up_with(@in_storage.value)
}

live is_replaced = @in_this_tab.has_failed and not @in_storage.value.continues(@saved_over)

pub live season = if @is_replaced { @in_storage.value } else { @in_this_tab.value }
pub live is_unsaved = @in_this_tab.has_failed and not @is_replaced

// A tab that was frozen may have missed another's save.
pub fn read_again() {
  @in_this_tab.read_again()
  @in_storage.read_again()
}

pub fn change(make_change: pure fn(edit Season)) {
  if @is_replaced { @in_this_tab.set(@in_storage.value) }
  @saved_over = @in_storage.value
  @in_this_tab.change(make_change)
}

pub fn start_new_season() {
  @saved_over = @in_storage.value
  @in_this_tab.set(Season(id: page.uuid()))
}
