import test_tabs { BrowserTab, css }
import ../driving { compare, go_to, judge, open_pasted, open_with, paste_rows, rows_of }

with test_tabs

test "a borrowed word takes its other pairs out of the table, until it's named as the lender" {
  // The queue pairs each of Ama's words for an ear with each of Bele's.
  tab = open_with(["ear tu lu related", "ear mi tu"])
  expect tab.texts(css(".tally")) == ["t : l 1", "u : u 1"]
  tab.click("Borrowed")
  expect tab.is_visible("tu ~ tu ruled borrowed.") and tab.count(css(".tally")) == 0
  tab.click("Ama’s")
  expect tab.count(css(".tally")) == 0
  tab.click("Bele’s")
  expect tab.texts(css(".tally")) == ["t : l 1", "u : u 1"]
}

test "accepting a pair that has a loan says that it won't count" {
  tab = open_with(["ear tu tu borrowed", "ear mi lu"])
  warning = "tu was ruled borrowed in another pair, so this one supports no correspondence."
  expect tab.texts(css(".pair p.warning")) == [warning]
  expect tab.texts(css(".word .badge")) == ["loan"]
  tab.click("Related")
  expect tab.texts(css(".outcome p.warning")) == [warning] and tab.count(css(".tally")) == 0
}

test "ruling a pair borrowed again keeps which word is the loan" {
  tab = open_with(["ear tu tu"])
  tab.click("Borrowed")
  tab.click("Bele’s")
  go_to(tab, "Verdicts")
  expect tab.is_visible("The loan is Bele’s")
  tab.click("ear")
  tab.click("Borrowed")
  expect tab.attribute("Bele’s", "aria-pressed") == "true"
}

test "a word that's corrected into a loan's plural is a loan too" {
  tab = open_with(["book e-kalat kalad borrowed", "book bikalat gara related"])
  expect tab.count(css(".tally")) > 0
  go_to(tab, "Words")
  tab.click("Edit bikalat in Ama")
  tab.type("Word", "bi-kalat")
  tab.click("Save")
  go_to(tab, "Verdicts")
  expect tab.is_visible("Not counted: has a loan")
  tab.click(css("tbody tr:first-child .link"))
  expect tab.count(css(".tally")) == 0
  expect tab.texts(css(".pair p.warning"))
    == ["bi-kalat was ruled borrowed in another pair, so this one supports no correspondence."]
}

test "a loan stays out of the table when the language that lent it is removed" {
  tab = open_pasted(["book,buk,bug,buk"], languages: "Ama,Bele,Pidgin")
  tab.click("Related")
  expect tab.count(css(".tally")) == 3
  tab.type("Comparing", "0 4")
  tab.click("Borrowed")
  tab.click("Ama’s")
  go_to(tab, "Words")
  tab.click("Settings of Pidgin")
  tab.click("Remove")
  expect tab.texts(css("[role=tab]"))
    == ["Queue 0", "Correspondences 0", "Verdicts 1", "Sets 0", "Words 2"]
}

test "a loan whose partner was removed can be cleared where it's corrected" {
  tab = open_with(["ear tu du borrowed", "ear mi lu"])
  tab.click("Related")
  go_to(tab, "Words")
  tab.click("Edit du in Bele")
  expect not tab.is_visible("It isn't a loan")
  tab.click("Remove")
  tab.reload()
  expect tab.count(css(".tally")) == 0
  go_to(tab, "Words")
  tab.click("Edit tu in Ama")
  tab.click("It isn't a loan")
  tab.click("Cancel")
  go_to(tab, "Queue")
  expect tab.texts(css(".tally")) == ["t : l 1", "u : u 1"]
}

// e-kalat is ruled a loan, and its plural bi-kalat is in an accepted pair.
fn open_with_borrowed_singular() -> BrowserTab {
  tab = open_pasted([
    "letter,e-kalat,-kalata",
    "paper,bi-kalat,ma-karad",
    "book,e-kalat / bi-kalat,",
  ])
  judge(tab, "paper", "Related")
  judge(tab, "letter", "Borrowed")
  go_to(tab, "Words")
  tab
}

fn correct(tab: BrowserTab, form: Str, field: Str, text: Str) {
  tab.click("Edit {form} in Ama")
  tab.type(field, text)
  tab.click("Save")
}

fn table_size(tab: BrowserTab) -> Text { tab.texts(css("[role=tab]"))[1] }

const partings: List<(Text, Text, Text)> = [
  ("e-kalat", "Meanings", "letter; books"),
  ("bi-kalat", "Meanings", "paper"),
  ("e-kalat", "Word", "e-kalaat"),
  ("bi-kalat", "Word", "bi-kalaat"),
]

test "a plural stays a loan when a correction parts it from its singular, until it's cleared" {
  set_time_limit(3m)
  (form, field, text) = each(partings)
  tab = open_with_borrowed_singular()
  expect table_size(tab) == "Correspondences 0"
  correct(tab, form, field, text)
  expect table_size(tab) == "Correspondences 0"
  tab.reload()
  go_to(tab, "Verdicts")
  expect table_size(tab) == "Correspondences 0"
  expect tab.is_visible("Not counted: has a loan")
  go_to(tab, "Words")
  tab.click("Edit {if text == "bi-kalaat" { "bi-kalaat" } else { "bi-kalat" }} in Ama")
  tab.click("It isn't a loan")
  expect table_size(tab) == "Correspondences 5"
}

test "once such a correction is undone, withdrawing the verdict clears the plural too" {
  set_time_limit(3m)
  (form, field, text) = each(partings)
  tab = open_with_borrowed_singular()
  correct(tab, form, field, text)
  tab.click("Undo")
  expect tab.texts(css("tbody .badge")) == ["loan", "loan", "loan"]
  go_to(tab, "Verdicts")
  tab.click("Withdraw the verdict on e-kalat and -kalata")
  go_to(tab, "Words")
  expect tab.count(css("tbody .badge")) == 0 and table_size(tab) == "Correspondences 5"
}

fn reasons_for(tab: BrowserTab, form: Str) -> List<Text> {
  tab.click("Edit {form} in Ama")
  reasons = tab.texts(css("dialog p.warning"))
  tab.click("Cancel")
  reasons
}

test "a word's editor gives each reason that it's a loan" {
  set_time_limit(2m)
  by_singular = "This is a loan, since its singular or plural e-kalat is one."
  by_parting = "This is a loan, since it was a loan's singular or plural until one of them was corrected or read another way. It isn't a loan"
  tab = open_with_borrowed_singular()
  expect reasons_for(tab, "e-kalat") == ["This is a loan, since you ruled it borrowed."]
  expect reasons_for(tab, "bi-kalat") == [by_singular]
  correct(tab, "bi-kalat", "Meanings", "paper")
  expect reasons_for(tab, "bi-kalat") == [by_parting]
  correct(tab, "bi-kalat", "Meanings", "paper; book")
  expect reasons_for(tab, "bi-kalat") == [by_parting, by_singular]
  tab.click("Edit bi-kalat in Ama")
  tab.click("It isn't a loan")
  expect tab.texts(css("dialog p.warning")) == [by_singular]
  tab.click("Cancel")
  tab.click("Edit e-kalat in Ama")
  tab.click("Remove")
  expect reasons_for(tab, "bi-kalat")
    == ["This is a loan, by a verdict on a word that has since been removed. It isn't a loan"]
}

test "a parted plural outlasts its singular's verdict, and its pair says why it isn't counted" {
  tab = open_with_borrowed_singular()
  correct(tab, "e-kalat", "Word", "e-kalaat")
  go_to(tab, "Verdicts")
  tab.click("Withdraw the verdict on e-kalaat and -kalata")
  tab.click("paper")
  expect table_size(tab) == "Correspondences 0"
  expect tab.texts(css(".pair p.warning")) == [
    "bi-kalat was a loan's singular or plural and is still a loan, so this pair supports no correspondence.",
  ]
}

test "a loan's plural is in no set, grid or table, whichever languages are compared" {
  set_time_limit(2m)
  tab = open_pasted(["book,-pen,-pen,e-tak", "letter,-sak,-lum,bi-tak"], languages: "Ama,Bele,Cuma")
  paste_rows(tab, ["book,bi-tak"], languages: "Cuma")
  compare(tab, "Bele and Cuma")
  judge(tab, "letter", "Related")
  go_to(tab, "Sets")
  expect tab.texts(css(".sets tbody td")) == ["book; letter", "", "-lum", "e-tak, bi-tak"]

  compare(tab, "Ama and Cuma")
  go_to(tab, "Queue")
  tab.click(css(".queue .forms", text: "pen ~ e-tak"))
  tab.click("Borrowed")
  compare(tab, "Ama and Bele")
  go_to(tab, "Sets")
  expect tab.texts(css("[role=tab]")).has("Sets 0")
  for names in ["Ama and Cuma", "Bele and Cuma"] {
    for sharing in ["shared", "different", "open"] { expect tab.is_visible("{names}: 0 {sharing}") }
  }

  compare(tab, "Bele and Cuma")
  go_to(tab, "Verdicts")
  expect table_size(tab) == "Correspondences 0"
  expect rows_of(tab, 4) == ["letter|lum|bi-tak|Related"]
    and tab.is_visible("Not counted: has a loan")
}
