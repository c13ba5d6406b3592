import test_tabs { BrowserTab, css, open_tab }
import ../driving { go_to, heading, open_study }
import ../rules/examples { from_csv_rows }

with test_tabs

fn sets(tab: BrowserTab) -> List<Text> {
  cells = tab.texts(css(".sets tbody td"))
  cells.chunks(4).map(row => row.join("|"))
}

const pasted: List<Text> = [
  "tree,mu-ti,e-di,", "medicine,,e-di,o-ri", "ear,-tom,-lom,-rum", "Bow,-tak,-lak,",
]

const verdicts: List<Text> = [
  "mu-ti e-di related", "e-di o-ri related", "-tak -lak related",
  "-tom -lom related", "-lom -rum related", "-tom -rum unrelated",
]

test "the sets are sorted by their meanings, and can be searched or cut down to the conflicts" {
  tab = open_study(from_csv_rows(pasted, verdicts))
  go_to(tab, "Sets")
  expect tab.texts(css("[role=tab]")).has("Sets 3")
  expect tab.texts(css(".sets th")) == ["Meanings", "Ama", "Bele", "Cuma"]
  all: List<Text> = [
    "Bow|-tak|-lak|",
    "ear conflict|-tom|-lom|-rum",
    "medicine; tree|mu-ti|e-di|o-ri",
  ]
  expect sets(tab) == all
  tab.type("Search", each("o-ri", "tree"))
  expect sets(tab) == [all[2]]
  tab.type("Search", "")
  tab.click("Only conflicts")
  expect sets(tab) == [all[1]]
}

test "a set lists its verdicts with any conflict first, and each leads to its pair" {
  tab = open_study(from_csv_rows(pasted, verdicts))
  go_to(tab, "Sets")
  tab.click("ear")
  expect tab.texts(css(".ruled .what > span")) == ["tom ~ rum", "tom ~ lom", "lom ~ rum"]
  expect tab.texts(css(".ruled .badge")) == ["Unrelated", "Related", "Related"]
  tab.click(css(".ruled small", text: "Ama and Cuma"))
  expect heading(tab) == "‘ear’" and tab.texts(css(".word strong")) == ["Ama", "Cuma"]
  expect tab.attribute("Unrelated", "aria-pressed") == "true"
  tab.click("Related")
  go_to(tab, "Sets")
  expect sets(tab)[1] == "ear|-tom|-lom|-rum"
}

test "the practice family has sets too, which follow a verdict and its Undo" {
  tab = open_tab("/")
  tab.click("Related")
  go_to(tab, "Sets")
  expect sets(tab).size == 1
  tab.click("Undo")
  go_to(tab, "Sets")
  expect tab.is_visible("No sets yet. Rule a pair related, and its words are gathered here.")
}

test "a set that's open follows another tab's change" {
  tab = open_study(from_csv_rows(pasted, verdicts))
  other = open_tab("/")
  go_to(tab, "Sets")
  tab.click("Bow")
  go_to(other, "Words")
  other.click("Edit -tak in Ama")
  other.click("Remove")
  expect tab.is_visible("These words are no longer a set.")
}
