// The rule on tabs, which is that a tab never erases saved work that it hasn't shown. So it catches
// up before every save, and refuses a change that clashes with what it finds.
import storage
import widgets/toasts
import ../rules/study { Study }
import ./desk
import ./history
import ./notebook { Notebook }
import ./saved

// Once a save has failed, the slot no longer hears other tabs.
live watcher = storage.watch(saved.key, on.outside_change: catch_up())

// Undo goes back to a whole earlier notebook, and so it would erase the other tab's work.
pub fn hear_save() {
  history.clear()
  desk.forget_outcome()
}

// Takes in whatever another tab has saved. A tab that was frozen may not have heard of it.
pub fn catch_up() {
  saved.read_again()
  if not saved.give_up_unsaved() { return }
  hear_save()
  toasts.show(
    "Another tab has saved newer work, so this one has given up the changes that it couldn't save.",
    kind: :warning,
    duration: 0s,
  )
}

// Catches up, and gives the notebook to which the change may then be made. It gives none, and says
// so, if the change clashes with work that this tab hadn't shown.
pub fn catch_up_for(make_change: pure fn(edit Notebook)) -> Notebook? {
  shown = copy saved.book
  catch_up()
  if saved.book == shown { return shown }
  var changed = copy saved.book
  make_change(edit changed)
  if may_save(shown, saved.book, changed) { return saved.book }
  toasts.show(
    "That wasn't done, since another tab had saved newer work. It's shown here now.",
    kind: :warning,
  )
  none
}

// A tab was showing `shown`, and then found that another had saved `newest`. It may make that into
// `changed` only if its ids still name the same words, and all that it hadn't shown stays.
fn may_save(shown: Notebook, newest: Notebook, changed: Notebook) -> Bool {
  shown.is_practising == newest.is_practising
    and shown.study().words.all((id, word) => newest.study().words.get(id) == word)
    and spares(shown.own, newest.own, changed.own)
    and spares(shown.practice.study, newest.practice.study, changed.practice.study)
}

// Each thing that `newest` has is either one that was shown, or is still there after the change.
fn spares(shown: Study, newest: Study, changed: Study) -> Bool {
  newest.languages.all((id, it) => shown.languages.get(id) == it or changed.languages.get(id) == it)
    and newest.words.all((id, it) => shown.words.get(id) == it or changed.words.get(id) == it)
    and newest.rulings.all((id, it) => shown.rulings.get(id) == it or changed.rulings.get(id) == it)
    and newest.kept_loans.all(id => shown.kept_loans.has(id) or changed.kept_loans.has(id))
}
