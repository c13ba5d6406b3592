// The notebook in the browser's storage, and what's worked out from it.
import storage
import extra/undo { History }
import ../invented/family
import ../rules/cognates { Cognates }
import ../rules/comparison { Comparison }
import ../rules/lexicon { Lexicon }
import ../rules/proposals
import ../rules/senses
import ../rules/study { Language, Loan, Pair, Ruling, Study, Word }
import ../rules/tallies
import ../rules/vocabulary
import ../rules/word_lists { WordList }
import ./conflicts
import ./desk
import ./notebook { Notebook, Sides }
import ./screens

pub const key = "notebook"

live store = storage.slot(
  key,
  Notebook(),
  from_text: notebook.read,
  area: :unsent,
  on.outside_change: hear_other_tab(),
)

var history = History<Notebook>.new(max_steps: 100)

pub live can_undo = @history.can_undo()
pub live can_redo = @history.can_redo()

pub live is_unreadable = @store.is_unreadable
pub live book = @store.value
pub live unsaved: Notebook? = if @store.has_failed { @book } else { none }
pub live current = @book.study()
pub live sides = @book.compared()

// These stand between the study and the lexicon, so that a verdict doesn't take every word apart
// again.
pub live languages = @current.languages
pub live all_words = @current.words

pub live words = if @sides is some(both) {
  Lexicon(@all_words, @languages, both.left, both.right)
} else {
  Lexicon.empty()
}

live listed_forms = senses.listed_forms(@all_words, @languages)
pub live gathered = Cognates(@current, @listed_forms)
pub live grid = vocabulary.grid(@current, @gathered)

live meanings = proposals.by_meaning(@words)
pub live compared = Comparison(@current, @words, @meanings, @gathered)
pub live counts = tallies.of(@compared.table)

pub live left_name = name_of(@sides?.left)
pub live right_name = name_of(@sides?.right)

pub fn name_of(language: Int?) -> Text { @languages.get(language else return "")?.name else "" }

pub fn save_again(unsaved_book: Notebook) { @store.set(unsaved_book) }

// Each change is one step for Undo.
fn change(make_change: pure fn(edit Notebook)) {
  before = copy @book
  @store.change(make_change)
  if @book != before { @history.record(before) }
}

// Withdrawing a verdict can cause a conflict too, since a chain may pass through what was a loan.
fn change_verdicts(make_change: pure fn(edit Study)) {
  known = Set.of(@gathered.conflicts)
  change(it => make_change(edit it.study()))
  conflicts.announce(@gathered.conflicts.filter(pair => not known.has(pair)))
}

pub fn rule(pair: Pair, ruling: Ruling) { change_verdicts(it => it.rule(pair, ruling)) }

pub fn rule_all(rulings: Map<Pair, Ruling>) {
  change_verdicts(it => for pair, ruling in rulings { it.rule(pair, ruling) })
}

pub fn withdraw(pair: Pair) {
  change_verdicts(it => it.withdraw(pair))
  desk.clear()
}

pub fn compare(chosen: Sides) {
  @store.change(it => it.sides = chosen)
  desk.clear()
}

pub fn turn_to(is_practising: Bool) {
  @store.change(it => it.turn_to(is_practising))
  desk.clear()
}

pub fn invent(seed: Int) {
  change(it => it.practice = family.invent(seed))
  desk.clear()
  screens.go_to(:judging)
}

pub fn add_lists(lists: [WordList]) {
  change(it => it.add_lists(lists))
  desk.clear()
  screens.go_to(:judging)
}

pub fn replace_own(backup: Study) {
  change(it => it = Notebook { ..it, own: backup, is_practising: false, sides: none })
  desk.clear()
}

pub fn change_word(id: Int, form: Str, meanings: List<Text>) {
  change(it => it.study().change_word(id, form, meanings))
}

pub fn change_language(id: Int, language: Language) {
  change(it => it.study().change_language(id, language))
}

pub fn remove_word(id: Int) {
  change(it => it.study().remove_word(id))
  desk.clear()
}

pub fn remove_language(id: Int) {
  change(it => it.study().remove_language(id))
  desk.clear()
}

pub fn clear_kept_loan(id: Int) { change(it => it.study().clear_kept_loan(id)) }

pub fn name_loan(pair: Pair, loan: Loan) {
  ruling = copy @current.rulings.get(pair) else return
  if ruling.loan != loan { rule(pair, Ruling { ..ruling, loan }) }
}

// The pair whose verdict was taken back is put on the desk, to be judged again.
pub fn undo() {
  var restored = copy @book
  if not @history.undo(edit restored) { return }
  latest = @current.rulings.keys().last()
  is_taken_back =
    latest is some(pair) and restored.study().rulings.get(pair) != @current.rulings.get(pair)
  restore(restored)
  if is_taken_back and latest is some(pair) { desk.choose(pair) }
}

pub fn redo() {
  var restored = copy @book
  if @history.redo(edit restored) { restore(restored) }
}

fn restore(restored: Notebook) {
  @store.set(restored)
  desk.clear()
}

// Undo goes back to a whole earlier notebook, and so it would erase the other tab's work.
fn hear_other_tab() {
  @history.clear()
  desk.forget_outcome()
}
