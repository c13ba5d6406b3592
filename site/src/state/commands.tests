import test_tabs { css, open_tab }
import ../driving { go_to, heading, judge, open_pasted, open_with, paste_lists, queue }

with test_tabs

const rows: List<Text> = ["ash tam lam", "bow tak lag", "sky bi mu"]

test "undo takes back a verdict and shows its pair, and redo gives it again" {
  tab = open_with(rows)
  expect tab.is_disabled("Undo")
  judge(tab, "sky", "Related")
  tab.click("Undo")
  expect heading(tab) == "‘sky’" and queue(tab) == ["ash", "bow", "sky"]
  expect tab.count(css(".tally")) == 0 and not tab.has_text(css(".outcome"), "ruled")
  tab.click("Redo")
  expect queue(tab) == ["ash", "bow"] and tab.texts(css(".tally")) == ["b : m 1", "i : u 1"]
}

test "undo and redo bring back the languages that were being compared" {
  set_time_limit(2m)
  tab = open_pasted(["ear,-tom,-lom,-rum"], languages: "Ama,Bele,Cuma")
  tab.click("Related")
  driving.compare(tab, "Bele and Cuma")
  tab.click("Undo")
  expect tab.texts(css(".word strong")) == ["Ama", "Bele"] and heading(tab) == "‘ear’"
  expect tab.texts(css(".sounds .tile")) == ["t", "l", "o", "o", "m", "m"]
  expect tab.texts(css("[role=tab]")).has("Verdicts 0")
  tab.click("Redo")
  expect tab.texts(css(".word strong")) == ["Bele", "Cuma"]
  expect tab.texts(css("[role=tab]")).has("Sets 1")
}

test "undo goes back 100 steps, and no further" {
  set_time_limit(5m)
  consonants = "bdfghjklmnprstvwz".chars.map(c => "{c}")
  forms = consonants.flat_map(onset => "aeiouɛ".chars.map(vowel => "-{onset}{vowel}"))
  tab = open_pasted(List.filled_by(102, i => "thing {i},{forms[i]},{forms[i]}"))
  for _ in 0..102 { tab.press("u") }
  expect tab.texts(css("[role=tab]")).has("Verdicts 102")
  for _ in 0..100 { tab.press("ctrl+z") }
  expect tab.is_disabled("Undo") and tab.texts(css("[role=tab]")).has("Verdicts 2")
}

test "the keys give verdicts, but not while they're held down" {
  tab = open_with(rows)
  tab.key_down("r")
  tab.key_repeat("r")
  tab.key_up("r")
  expect queue(tab) == ["bow", "sky"] and tab.is_visible("tam ~ lam ruled related.")
  tab.press("l")
  tab.press("u")
  expect tab.is_visible("bi ~ mu ruled unrelated.")
  tab.press("b")
  expect tab.is_visible("tak ~ lag ruled borrowed.")
  tab.press("ctrl+z")
  expect queue(tab) == ["bow"]
}

test "no key gives a verdict behind a dialog" {
  tab = open_with(rows)
  tab.click("Related")
  tab.click("t : l (C1), 1 pair")
  tab.press("r")
  tab.press("escape")
  expect queue(tab) == ["bow", "sky"]
}

test "a pair that was put off stays put off when a verdict is undone" {
  tab = open_with(rows)
  tab.click("Later")
  tab.click("Unrelated")
  tab.click("Undo")
  expect queue(tab) == ["bow", "sky", "ash"]
}

type Errand =
  | undo_and_redo
  | withdraw
  | remove_word
  | paste_more
  | visit_practice
  | compare_others
  | judge_in_other_tab

test "a pair that was put off stays last, whatever else is done" {
  set_time_limit(3m)
  tab = open_with(rows + ["oil ma ma related", "egg bo nu"])
  tab.click("Later")
  expect queue(tab).last() == some("ash")
  match each(Errand.all) {
    :undo_and_redo => for button in ["Unrelated", "Undo", "Redo"] { tab.click(button) }
    :withdraw => {
      go_to(tab, "Verdicts")
      tab.click("Withdraw the verdict on ma and ma")
    }
    :remove_word => {
      go_to(tab, "Words")
      tab.click("Edit bo in Ama")
      tab.click("Remove")
    }
    :paste_more => paste_lists(tab, "meaning,Ama,Bele\nfat,pi,nu")
    :visit_practice => for button in ["Practice family", "My word lists"] { tab.click(button) }
    :compare_others => {
      paste_lists(tab, "meaning,Bele,Cho\nash,lam,ram")
      tab.type("Comparing", "0 1")
    }
    :judge_in_other_tab => {
      other = open_tab("/")
      judge(other, "sky", "Unrelated")
    }
  }

  go_to(tab, "Queue")
  expect queue(tab).last() == some("ash")
}
