import test_tabs { css, open_tab }
import ../driving { go_to, heading, judge, open_study, open_with, queue, rows_of }
import ../rules/examples { from_spaced_rows, row }

with test_tabs

test "moving a prefix keeps the pair on the desk, and corrects the table" {
  tab = open_with(["ear matu lu", "oil ma ma"])
  judge(tab, "ear", "Related")
  tab.click("u : u (V2), 1 pair")
  tab.click(css(".witness"))
  tab.click("Edit matu in Ama")
  tab.type("Word", "ma-tu")
  expect tab.texts(css("dialog .pieces > *")) == ["ma-", "t", "u"]
  tab.click("Save")
  expect heading(tab) == "‘ear’" and tab.texts(css(".tally")) == ["t : l 1", "u : u 1"]
}

test "a word can't be left blank, or made a copy of another" {
  tab = open_with(["ear tu lu", "bow mu-ta la"])
  go_to(tab, "Words")
  mistakes = [
    ("Word", "-", "Write one word."),
    ("Word", "ta, to", "Write one word."),
    ("Meanings", " ; ", "Give it a meaning."),
    (
      "Word",
      "Muta",
      "That word is already listed. To keep two words apart, number one, as in Muta2.",
    ),
  ]
  for (field, text, problem) in mistakes {
    tab.click("Edit tu in Ama")
    tab.type(field, text)
    tab.press("enter")
    expect tab.texts(css("dialog [role=alert]")) == [problem] and tab.is_disabled("Save")
    tab.click("Cancel")
  }

  expect rows_of(tab, 3) == ["bow|Ama|mu-ta", "bow|Bele|la", "ear|Ama|tu", "ear|Bele|lu"]
}

test "a language's own sounds and prefixes change how its words are counted" {
  tab = open_with(["ear ditlu lu related"])
  go_to(tab, "Words")
  tab.click("Settings of Ama")
  tab.type("Name", "bele")
  expect tab.is_visible("Another language has that name.")
  tab.type("Name", "Amba")
  tab.type("Prefixes", "di")
  tab.type("Sounds written with several letters", "tl")
  expect tab.texts(css(".samples .pieces > *")) == ["di-", "tl", "u"]
  tab.click("Save")
  expect tab.texts(css(".language small"))
    == ["1 word · prefixes guessed", "1 word · prefixes marked by hyphens"]
  go_to(tab, "Queue")
  expect tab.texts(css(".tally")) == ["tl : l 1", "u : u 1"] and tab.is_visible("Amba : Bele")
}

test "a new prefix that makes a word another's plural stops it from counting twice" {
  tab = open_with(["bow mutak lag related", "bow mitak e-lag related"])
  expect tab.texts(css(".tally")).has("k : g 2")
  go_to(tab, "Words")
  tab.click("Settings of Ama")
  tab.type("Prefixes", "mu mi")
  tab.click("Save")
  go_to(tab, "Verdicts")
  expect tab.is_visible("Not counted: another form is")
  tab.click(css("tbody tr:first-child .link"))
  expect tab.texts(css(".tally")) == ["t : l 1", "a : a 1", "k : g 1"]
  expect tab.has_text(css(".pair p.warning"), "Other forms of these two words are already counted")
}

test "a removed word or language takes its verdicts, and undo brings them back" {
  tab = open_with(["ear tu lu related", "bow ta la"])
  go_to(tab, "Words")
  tab.click("Edit tu in Ama")
  tab.click("Remove")
  expect tab.texts(css("[role=tab]"))
    == ["Queue 1", "Correspondences 0", "Verdicts 0", "Sets 0", "Words 3"]
  tab.click("Settings of Bele")
  tab.click("Remove")
  expect tab.is_visible("Ama needs a partner") and rows_of(tab, 3) == ["bow|Ama|ta"]
  for _ in 0..2 { tab.click("Undo") }
  go_to(tab, "Queue")
  expect tab.texts(css(".tally")) == ["t : l 1", "u : u 1"]
}

test "a corrected pair stays on the desk, though it drops down the queue" {
  tab = open_with(["ear tu tu", "bow ta da"])
  tab.click("Edit tu in Bele")
  tab.type("Word", "mi")
  tab.click("Save")
  expect heading(tab) == "‘ear’" and tab.texts(css(".queue small")) == ["bow", "ear"]
}

test "what's typed in an editor outlasts a verdict in another tab" {
  tab = open_with(["ear tu lu"])
  go_to(tab, "Words")
  tab.click("Settings of Ama")
  tab.type("Prefixes", "mu mi")
  open_tab("/").click("Related")
  expect tab.count(css("dialog[open]")) == 1 and tab.value("Prefixes") == "mu mi"
}

type Slip = other_tab | click_outside | escape

test "no slip loses what's typed in either editor, and a yes discards it" {
  set_time_limit(3m)
  (opener, field) = each(("Settings of Ama", "Prefixes"), ("Edit tu in Ama", "Meanings"))
  tab = open_with(["ear tu lu"])
  go_to(tab, "Words")
  tab.click(opener)
  tab.press("escape")
  expect tab.count(css("dialog[open]")) == 0

  tab.click(opener)
  tab.type(field, "mu")
  match each(Slip.all) {
    :other_tab => open_tab("/").click("Related")
    :click_outside => {
      tab.point_at(css("dialog[open]"), -20.0, 20.0)
      tab.pointer_down()
      tab.pointer_up()
    }
    :escape => tab.press("escape")
  }

  if tab.is_visible("Keep editing") { tab.click("Keep editing") }
  expect tab.count(css("dialog[open]")) == 1 and tab.value(field) == "mu"
  tab.press("escape")
  tab.click("Discard")
  tab.click(opener)
  expect tab.value(field) != "mu"
}

test "an editor doesn't write over what another tab has done to its word" {
  tab = open_with(["ear tu lu"])
  tab.click("Edit tu in Ama")
  other = open_tab("/")
  other.click("Edit tu in Ama")
  other.type("Meanings", "ear; leaf")
  other.click("Save")
  expect tab.value("Meanings") == "ear; leaf"
  other.click("Edit tu in Ama")
  other.click("Remove")
  expect tab.count(css("dialog[open]")) == 0
}

test "a semicolon inside parentheses parts nothing in the editor" {
  tab = open_with(["ear tu lu"])
  go_to(tab, "Words")
  for (word, meanings) in [
    ("tu in Ama", "ear (left; outer)"), ("lu in Bele", "lip (left; outer)"),
  ] {
    tab.click("Edit {word}")
    tab.type("Meanings", "hear; {meanings}")
    tab.click("Save")
  }

  go_to(tab, "Queue")
  expect heading(tab) == "‘hear’"
}

test "a meaning that was saved in two parts still pairs a word whose form is corrected" {
  var older = from_spaced_rows(["brother tam lam"])
  older.change_word(row(0).left, "tam", ["brother (older", "of a man)"])
  older.change_word(row(0).right, "lam", ["brother (older", "of a man)"])
  tab = open_study(older)
  tab.click("Edit tam in Ama")
  tab.type("Word", "dam")
  tab.click("Save")
  expect queue(tab) == ["brother (older; of a man)"] and tab.is_visible("Edit dam in Ama")
}
