// Each change that the linguist can make to the notebook, and where it leaves the desk.
import ../invented/family
import ../rules/study { Language, Loan, Pair, Ruling, Study }
import ../rules/word_lists { WordList }
import ./conflicts
import ./current
import ./desk
import ./history
import ./notebook { Notebook, Sides }
import ./other_tabs
import ./saved
import ./screens

// Withdrawing a verdict can cause a conflict too, since a chain may pass through what was a loan.
fn change_verdicts(make_change: pure fn(edit Study)) -> ignorable Bool {
  known = Set.of(current.cognates.conflicts)
  if not history.change(it => make_change(edit it.study())) { return false }
  conflicts.announce(current.cognates.conflicts.filter(pair => not known.has(pair)))
  true
}

pub fn rule(pair: Pair, ruling: Ruling) -> Bool { change_verdicts(it => it.rule(pair, ruling)) }

pub fn rule_all(rulings: Map<Pair, Ruling>) -> Bool {
  change_verdicts(it => for pair, ruling in rulings { it.rule(pair, ruling) })
}

pub fn withdraw(pair: Pair) {
  change_verdicts(it => it.withdraw(pair))
  desk.clear()
}

pub fn compare(chosen: Sides) { look_elsewhere(it => it.sides = chosen) }

pub fn turn_to(is_practising: Bool) { look_elsewhere(it => it.turn_to(is_practising)) }

// What's being looked at is saved too. But it's no step for Undo, and it can erase no work.
fn look_elsewhere(make_change: pure fn(edit Notebook)) {
  other_tabs.catch_up()
  saved.save(make_change)
  desk.clear()
}

pub fn invent(seed: Int) {
  history.change(it => it.practice = family.invent(seed))
  desk.clear()
  screens.go_to(:judging)
}

pub fn add_lists(lists: [WordList]) -> Bool {
  if not history.change(it => it.add_lists(lists)) { return false }
  desk.clear()
  screens.go_to(:judging)
  true
}

pub fn replace_own(backup: Study) -> Bool {
  is_done =
    history.change(it => it = Notebook { ..it, own: backup, is_practising: false, sides: none })
  desk.clear()
  is_done
}

pub fn change_word(id: Int, form: Str, meanings: List<Text>) {
  history.change(it => it.study().change_word(id, form, meanings))
}

pub fn change_language(id: Int, language: Language) {
  history.change(it => it.study().change_language(id, language))
}

pub fn remove_word(id: Int) -> Bool {
  is_done = history.change(it => it.study().remove_word(id))
  desk.clear()
  is_done
}

pub fn remove_language(id: Int) -> Bool {
  is_done = history.change(it => it.study().remove_language(id))
  desk.clear()
  is_done
}

pub fn clear_kept_loan(id: Int) { history.change(it => it.study().clear_kept_loan(id)) }

pub fn name_loan(pair: Pair, loan: Loan) {
  ruling = copy current.study.rulings.get(pair) else return
  if ruling.loan != loan { _ = rule(pair, Ruling { ..ruling, loan }) }
}

// The pair whose verdict was taken back is put on the desk, to be judged again.
pub fn undo() {
  latest = current.study.rulings.keys().last().map(pair => (pair, current.study.rulings[pair]))
  if not history.undo() { return }
  desk.clear()
  if latest is some((pair, ruling)) and current.study.rulings.get(pair) != ruling {
    desk.choose(pair)
  }
}

pub fn redo() {
  if history.redo() { desk.clear() }
}
