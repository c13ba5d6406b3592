// The notebook in the browser's storage.
import storage
import extra/undo { History }
import widgets/toasts
import ../invented/family
import ../rules/study { Language, Loan, Pair, Ruling, Study }
import ../rules/word_lists { WordList }
import ./conflicts
import ./current
import ./desk
import ./notebook { Notebook, Sides }
import ./screens

pub const key = "notebook"

live store = storage.slot(
  key,
  Notebook(),
  from_text: notebook.read,
  area: :unsent,
  on.outside_change: hear_other_tab(),
)

// Once a save has failed, the slot no longer hears other tabs.
live other_tabs = storage.watch(key, on.outside_change: catch_up())

// What was in the browser's storage when the latest save failed.
var text_at_failure: Text? = none

var history = History<Notebook>.new(max_steps: 100)

pub live can_undo = @history.can_undo()
pub live can_redo = @history.can_redo()

pub live is_unreadable = @store.is_unreadable
pub live book = @store.value

// Takes in whatever another tab has saved. This comes before every save, since a tab that was
// frozen may not have heard of it.
fn catch_up() {
  @store.read_again()
  if not @store.has_failed { return }
  text = Storage.get(:unsent, key) else return
  if @text_at_failure == text { return }
  @store.set(notebook.read(text) else return)
  note_failure()
  hear_other_tab()
  toasts.show(
    "Another tab has saved newer work, so this one has given up the changes that it couldn't save.",
    kind: :warning,
    duration: 0s,
  )
}

fn replace_with(whole: Notebook) {
  @store.set(whole)
  note_failure()
}

fn save(make_change: pure fn(edit Notebook)) {
  @store.change(make_change)
  note_failure()
}

fn note_failure() {
  @text_at_failure = if @store.has_failed { Storage.get(:unsent, key) } else { none }
}

pub fn save_again() {
  catch_up()
  if @store.has_failed { replace_with(copy @book) }
}

// Each change is one step for Undo. It's refused, with a notice, if it clashes with work that this
// tab hadn't shown.
fn change(make_change: pure fn(edit Notebook)) -> ignorable Bool {
  var before = copy @book
  catch_up()
  if @book != before {
    var changed = copy @book
    make_change(edit changed)
    if not notebook.may_save(before, @book, changed) {
      toasts.show(
        "That wasn't done, since another tab had saved newer work. It's shown here now.",
        kind: :warning,
      )
      return false
    }

    before = @book
  }

  save(make_change)
  if @book != before { @history.record(before) }
  true
}

// Withdrawing a verdict can cause a conflict too, since a chain may pass through what was a loan.
fn change_verdicts(make_change: pure fn(edit Study)) -> ignorable Bool {
  known = Set.of(current.cognates.conflicts)
  if not change(it => make_change(edit it.study())) { return false }
  conflicts.announce(current.cognates.conflicts.filter(pair => not known.has(pair)))
  true
}

pub fn rule(pair: Pair, ruling: Ruling) -> Bool { change_verdicts(it => it.rule(pair, ruling)) }

pub fn rule_all(rulings: Map<Pair, Ruling>) -> Bool {
  change_verdicts(it => for pair, ruling in rulings { it.rule(pair, ruling) })
}

pub fn withdraw(pair: Pair) {
  change_verdicts(it => it.withdraw(pair))
  desk.clear()
}

pub fn compare(chosen: Sides) {
  catch_up()
  save(it => it.sides = chosen)
  desk.clear()
}

pub fn turn_to(is_practising: Bool) {
  catch_up()
  save(it => it.turn_to(is_practising))
  desk.clear()
}

pub fn invent(seed: Int) {
  change(it => it.practice = family.invent(seed))
  desk.clear()
  screens.go_to(:judging)
}

pub fn add_lists(lists: [WordList]) -> Bool {
  if not change(it => it.add_lists(lists)) { return false }
  desk.clear()
  screens.go_to(:judging)
  true
}

pub fn replace_own(backup: Study) -> Bool {
  is_done = change(it => it = Notebook { ..it, own: backup, is_practising: false, sides: none })
  desk.clear()
  is_done
}

pub fn change_word(id: Int, form: Str, meanings: List<Text>) {
  change(it => it.study().change_word(id, form, meanings))
}

pub fn change_language(id: Int, language: Language) {
  change(it => it.study().change_language(id, language))
}

pub fn remove_word(id: Int) -> Bool {
  is_done = change(it => it.study().remove_word(id))
  desk.clear()
  is_done
}

pub fn remove_language(id: Int) -> Bool {
  is_done = change(it => it.study().remove_language(id))
  desk.clear()
  is_done
}

pub fn clear_kept_loan(id: Int) { change(it => it.study().clear_kept_loan(id)) }

pub fn name_loan(pair: Pair, loan: Loan) {
  ruling = copy current.study.rulings.get(pair) else return
  if ruling.loan != loan { _ = rule(pair, Ruling { ..ruling, loan }) }
}

// The pair whose verdict was taken back is put on the desk, to be judged again.
pub fn undo() {
  catch_up()
  var restored = copy @book
  if not @history.undo(edit restored) { return }
  latest = current.study.rulings.keys().last()
  is_taken_back =
    latest is some(pair) and restored.study().rulings.get(pair) != current.study.rulings.get(pair)
  restore(restored)
  if is_taken_back and latest is some(pair) { desk.choose(pair) }
}

pub fn redo() {
  catch_up()
  var restored = copy @book
  if @history.redo(edit restored) { restore(restored) }
}

fn restore(restored: Notebook) {
  replace_with(restored)
  desk.clear()
}

// Undo goes back to a whole earlier notebook, and so it would erase the other tab's work.
fn hear_other_tab() {
  @history.clear()
  desk.forget_outcome()
}
