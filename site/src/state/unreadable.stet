// The saved texts that the page can't read, which someone may be able to repair.
//
// Such a text stays under the notebook's key until the next save. The slot then copies it to
// "notebook.unread", or "notebook.unread.2" and so on, and refuses to save if it can't.
import storage
import ./other_tabs
import ./saved

pub var texts: List<Text> = []

live watcher = storage.watch(saved.key, on.outside_change: look())

task look_after_each_save {
  restart on saved.book, saved.is_unreadable

  look()
}

fn look() {
  @texts = Set.of(keys().filter_map(key => Storage.get(:unsent, key))).keys()
}

fn keys() -> List<Text> {
  copies = Storage.keys(:unsent).filter(key => key.starts_with("{saved.key}.unread"))
  if saved.is_unreadable { copies + [saved.key] } else { copies }
}

// It goes by the text and not by a key, since another tab's save may have moved it.
pub fn discard(text: Str) {
  for key in keys() {
    if Storage.get(:unsent, key) == text { _ = Storage.set(:unsent, key, none) }
  }

  // Work that had no room beside the text may fit now.
  other_tabs.catch_up()
  if saved.has_failed { saved.replace_with(copy saved.book) }
  look()
}
