// A tab never erases saved work that it hasn't shown, whatever is done in it.
import json
import test_tabs { BrowserTab, css, open_tab, wait }
import ../driving {
  go_to, heading, judge, open_backup, open_pasted, open_with, paste_lists, queue, rows_of,
}
import ../rules/examples { row }
import ../rules/study { Ruling }
import ./notebook { Notebook }

with test_tabs

const given_up =
  "Another tab has saved newer work, so this one has given up the changes that it couldn't save."

const refused = "That wasn't done, since another tab had saved newer work. It's shown here now."

test "two tabs share their verdicts, and neither can undo the other's" {
  first = open_with(["ash tam lam", "bow tak lag", "sky bi mu"])
  second = open_tab("/")
  first.click("Related")
  expect heading(second) == "‘bow’"
  second.click("Related")
  expect queue(first) == ["sky"] and first.is_disabled("Undo")
  expect first.texts(css(".tally"))[0] == "t : l 2"
}

type Errand =
  | undo
  | redo
  | judge_that_pair
  | judge_another_pair
  | correct_word
  | remove_word
  | remove_language
  | paste
  | open_backup
  | visit_practice
  | discard_unreadable

fn run(errand: Errand, tab: BrowserTab) {
  match errand {
    :undo => tab.press("ctrl+z")
    :redo => tab.press("ctrl+shift+z")
    :judge_that_pair => judge(tab, "ash", "Unrelated")
    :judge_another_pair => judge(tab, "sky", "Unrelated")
    :correct_word | :remove_word => {
      go_to(tab, "Words")
      tab.click("Edit tam in Ama")
      tab.type("Word", "dam")
      tab.click(if errand == :correct_word { "Save" } else { "Remove" })
    }
    :remove_language => {
      go_to(tab, "Words")
      for button in ["Settings of Bele", "Remove"] { tab.click(button) }
    }
    :paste => paste_lists(tab, "meaning,Ama,Bele\nfat,pi,nu")
    :open_backup => {
      open_backup(tab, json.encode(examples.from_spaced_rows(["ear tu lu"])))
      tab.click("Replace")
    }
    :visit_practice => tab.click("Practice family")
    :discard_unreadable => for button in ["Discard the old text", "Discard for good"] {
      tab.click(button)
    }
  }
}

fn stored_in(tab: BrowserTab) -> Notebook {
  json.decode<Notebook>(tab.stored(:unsent, "notebook") else panic("nothing is saved"))
}

// It has something to undo, something to redo, and an unreadable text to discard.
fn open_busy_tab(has_failed: Bool) -> BrowserTab {
  tab = open_with(["ash tam lam", "bow tak lag", "oil ma ma", "sky bi mu"])
  tab.store(:unsent, "notebook.unread", "damaged")
  tab.set_storage_full(has_failed)
  for meaning in ["bow", "oil"] { judge(tab, meaning, "Related") }
  tab.click("Undo")
  tab.set_storage_full(false)
  tab
}

// Another tab accepts "ash", and may correct its first word. A frozen tab doesn't hear of that.
fn save_unheard(tab: BrowserTab, form: Str) {
  var newer = stored_in(tab)
  newer.own.rule(row(0), Ruling { verdict: :related })
  newer.own.change_word(row(0).left, form, ["ash"])
  tab.store(:unsent, "notebook", json.encode(newer), is_heard: false)
}

test "nothing that's done in a tab erases work that it hasn't shown" {
  set_time_limit(10m)
  (errand, has_failed) = (each(Errand.all), each(true, false))
  tab = open_busy_tab(has_failed)
  form = if errand == :correct_word { "tom" } else { "tam" }
  save_unheard(tab, form)
  run(errand, tab)
  own = stored_in(tab).own
  expect own.rulings.get(row(0))?.verdict == some(:related)
  expect own.words.get(row(0).left)?.form == form
  expect tab.is_visible(given_up) == has_failed

  // A change that's refused says so, and isn't reported as done.
  is_refused =
    errand is :judge_that_pair | :correct_word | :remove_word | :remove_language | :open_backup
  expect tab.is_visible(refused) == is_refused
  expect not ["Removed", "Opened", "tam ~ lam ruled"].any(it => tab.screen().contains(it))
  expect own.rulings.has(row(3)) == (errand == :judge_another_pair)
  expect own.words.size == if errand == :paste { 10 } else { 8 }
}

test "a tab keeps what it couldn't save until another saves, and then catches up and says so" {
  set_time_limit(2m)
  first = open_busy_tab(true)
  second = open_tab("/")
  expect queue(first).sorted() == ["ash", "oil", "sky"] and not first.is_visible(given_up)
  judge(second, "ash", "Related")
  wait(1m)
  expect queue(first).sorted() == ["bow", "oil", "sky"] and first.is_visible(given_up)
  expect first.is_disabled("Undo") and first.is_disabled("Redo")
  expect not first.is_visible("Your changes couldn't be saved on this device.")
}

test "what a tab couldn't save is saved with its next change, if no other tab has saved" {
  tab = open_busy_tab(true)
  judge(tab, "sky", "Unrelated")
  expect stored_in(tab).own.rulings.keys() == [row(1), row(3)] and not tab.is_visible(given_up)
}

test "a verdict doesn't land on other words that a tab hasn't shown" {
  set_time_limit(2m)
  tab = open_with(["ash tam lam"])
  newer = each(
    Notebook { ..stored_in(tab), own: examples.from_spaced_rows(["ear tu lu"]) },
    Notebook { ..stored_in(tab), is_practising: true },
  )
  tab.store(:unsent, "notebook", json.encode(newer), is_heard: false)
  tab.click("Related")
  expect stored_in(tab) == newer and tab.is_visible(refused)
}

fn related_in(tab: BrowserTab) -> List<Text> {
  go_to(tab, "Verdicts")
  rows_of(tab, 4).filter(row => row.ends_with("|Related")).map(row => Text(row.cut('|').0))
}

test "a tab that couldn't save doesn't save over another tab's newer verdicts" {
  set_time_limit(2m)
  first = open_pasted(["ear,-tom,-lom", "bow,-tak,-lak", "egg,-kim,-kim", "net,-sak,-sak"])
  second = open_tab("/")
  first.set_storage_full(true)
  judge(first, "ear", "Related")
  expect first.is_visible("Your changes couldn't be saved on this device.")
  first.set_storage_full(false)
  for meaning in ["bow", "egg"] { judge(second, meaning, "Related") }

  accepts_net = each(false, true)
  if accepts_net { judge(first, "net", "Related") } else { first.press("ctrl+z") }
  for tab in [first, second] {
    tab.reload()
    expect related_in(tab).sorted().join(" ") == if accepts_net { "bow egg net" } else { "bow egg" }
  }
}
