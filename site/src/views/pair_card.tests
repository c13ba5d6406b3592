import test_tabs { BrowserTab, css }
import ../driving { compare, go_to, heading, open_study, queue }
import ../rules/examples { from_csv_rows }

with test_tabs

fn kind(tab: BrowserTab) -> Text { tab.texts(css(".kind")).join("") }

fn chain(tab: BrowserTab) -> Text { tab.texts(css(".chain li")).join(" ") }

const implied = "Implied by your other verdicts"

test "a pair is implied by way of a third word, supports nothing, and goes with the chain" {
  tab = open_study(
    from_csv_rows(["ear,-tom,-lom,-rum"], ["-tom -lom related", "-lom -rum related"])
  )
  compare(tab, "Ama and Cuma")
  expect kind(tab) == implied and chain(tab) == "tom Ama ~ lom Bele ~ rum Cuma"
  expect tab.texts(css(".queue .news")) == ["implied"] and tab.count(css(".tally")) == 0

  compare(tab, "Bele and Cuma")
  go_to(tab, "Verdicts")
  tab.click("Withdraw the verdict on -lom and -rum")
  compare(tab, "Ama and Cuma")
  go_to(tab, "Queue")
  expect kind(tab) == "Same meaning" and chain(tab) == ""
}

test "an implied pair comes first though its meanings differ" {
  tab = open_study(
    from_csv_rows(
      ["tree,mu-ti,e-di,", "medicine,,e-di,o-ri", "ear,-tom,,-tom"],
      ["mu-ti e-di related", "e-di o-ri related"],
    )
  )
  compare(tab, "Ama and Cuma")
  expect queue(tab) == ["tree / medicine", "ear"] and kind(tab) == implied
}

test "nothing is implied through a loan, until the loan is said to be the other word" {
  tab = open_study(
    from_csv_rows(
      ["book,-kalat,-karat,-kalad,-karati"],
      verdicts: ["-kalat -karat related", "-karat -kalad related", "-karat -karati borrowed"],
      languages: "Ama,Bele,Cuma,Duma",
    )
  )
  compare(tab, "Ama and Cuma")
  expect kind(tab) == "Same meaning"
  compare(tab, "Bele and Duma")
  go_to(tab, "Verdicts")
  for button in ["book", "Duma’s"] { tab.click(button) }
  compare(tab, "Ama and Cuma")
  expect kind(tab) == implied
}

test "a chain goes through a singular and its plural, until a correction parts them" {
  tab = open_study(
    from_csv_rows(
      ["letter,e-kalat,-kalata,", "paper,bi-kalat,,ma-karad", "book,e-kalat / bi-kalat,,"],
      ["e-kalat -kalata related", "bi-kalat ma-karad related"],
    )
  )
  compare(tab, "Bele and Cuma")
  expect heading(tab) == "‘letter / paper’"
  expect chain(tab) == "kalata Bele ~ e-kalat Ama sg./pl. bi-kalat Ama ~ ma-karad Cuma"
  go_to(tab, "Words")
  tab.click("Edit bi-kalat in Ama")
  tab.type("Meanings", "paper")
  tab.click("Save")
  go_to(tab, "Queue")
  expect queue(tab).is_empty() and tab.texts(css("[role=tab]")).has("Sets 2")
}
