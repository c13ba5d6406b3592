// The notebook in the browser's storage. The claims in app.stet let no change be saved before
// `other_tabs.catch_up` has run.
import storage
import ./notebook { Notebook }
import ./other_tabs

pub const key = "notebook"

live store = storage.slot(
  key,
  Notebook(),
  from_text: notebook.read,
  area: :unsent,
  on.outside_change: other_tabs.hear_save(),
)

// What was in the browser's storage when the latest save failed.
var text_at_failure: Text? = none

pub live book = @store.value
pub live is_unreadable = @store.is_unreadable
pub live has_failed = @store.has_failed

// This changes nothing once a save has failed.
pub fn read_again() { @store.read_again() }

// If another tab has saved since this one failed to, this takes its notebook and returns true.
pub fn give_up_unsaved() -> Bool {
  if not @store.has_failed { return false }
  text = Storage.get(:unsent, key) else return false
  if @text_at_failure == text { return false }
  @store.set(notebook.read(text) else return false)
  note_failure()
  true
}

pub fn save(make_change: pure fn(edit Notebook)) {
  @store.change(make_change)
  note_failure()
}

pub fn replace_with(whole: Notebook) {
  @store.set(whole)
  note_failure()
}

fn note_failure() {
  @text_at_failure = if @store.has_failed { Storage.get(:unsent, key) } else { none }
}
