// A tab never erases saved work that it hasn't shown, whatever is done in it.
import json
import test_tabs { BrowserTab, css }
import ../driving { go_to, judge, open_with, paste_lists }
import ../rules/examples { row }
import ../rules/study { Ruling }
import ./notebook { Notebook }

with test_tabs

type Errand =
  | undo
  | redo
  | judge_that_pair
  | judge_another_pair
  | correct_word
  | remove_word
  | remove_language
  | paste
  | open_backup
  | visit_practice
  | discard_unreadable

fn run(errand: Errand, tab: BrowserTab) {
  match errand {
    :undo => tab.press("ctrl+z")
    :redo => tab.press("ctrl+shift+z")
    :judge_that_pair => judge(tab, "ash", "Unrelated")
    :judge_another_pair => judge(tab, "sky", "Unrelated")
    :correct_word | :remove_word => {
      go_to(tab, "Words")
      tab.click("Edit tam in Ama")
      tab.type("Word", "dam")
      tab.click(if errand == :correct_word { "Save" } else { "Remove" })
    }
    :remove_language => {
      go_to(tab, "Words")
      for button in ["Settings of Bele", "Remove"] { tab.click(button) }
    }
    :paste => paste_lists(tab, "meaning,Ama,Bele\nfat,pi,nu")
    :open_backup => {
      backup = json.encode(examples.study_of(["ear tu lu"]))
      tab.add_file("backup.json", "application/json", backup.bytes)
      tab.click("Files")
      tab.type("Open a backup", "backup.json")
      tab.click("Replace")
    }
    :visit_practice => tab.click("Practice family")
    :discard_unreadable => for button in ["Discard the old text", "Discard for good"] {
      tab.click(button)
    }
  }
}

fn stored_in(tab: BrowserTab) -> Notebook {
  json.decode<Notebook>(tab.stored(:unsent, "notebook") else panic("nothing is saved"))
}

// It has something to undo, something to redo, and an unreadable text to discard.
fn open_busy_tab(has_failed: Bool) -> BrowserTab {
  tab = open_with(["ash tam lam", "bow tak lag", "oil ma ma", "sky bi mu"])
  tab.store(:unsent, "notebook.unread", "damaged")
  tab.set_storage_full(has_failed)
  for meaning in ["bow", "oil"] { judge(tab, meaning, "Related") }
  tab.click("Undo")
  tab.set_storage_full(false)
  tab
}

// Another tab accepts "ash" and corrects its first word. A frozen tab doesn't hear of that.
fn save_unheard(tab: BrowserTab) {
  var newer = stored_in(tab)
  newer.own.rule(row(0), Ruling { verdict: :related })
  newer.own.change_word(row(0).left, "tom", ["ash"])
  tab.store(:unsent, "notebook", json.encode(newer), is_heard: false)
}

test "nothing that's done in a tab erases work that it hasn't shown" {
  set_time_limit(10m)
  (errand, has_failed) = (each(Errand.all), each(true, false))
  tab = open_busy_tab(has_failed)
  save_unheard(tab)
  run(errand, tab)
  own = stored_in(tab).own
  expect own.rulings.get(row(0))?.verdict == some(:related)
  expect own.words.get(row(0).left)?.form == "tom"
}
