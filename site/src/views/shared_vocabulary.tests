import test_tabs { BrowserTab, css, open_tab }
import ../driving { go_to, judge, open_pasted, open_study, paste_lists, queue }
import ../rules/examples { five_meanings, from_csv_rows }

with test_tabs

fn figures(tab: BrowserTab) -> List<Text> {
  tab.texts(css(".figures > *")).chunks(4).map(cell => cell.join(", "))
}

fn meanings(tab: BrowserTab) -> List<Text> {
  tab.texts(css("dialog tbody td")).chunks(3).map(row => row.join("|"))
}

const five_figures: List<Text> = [
  "80%, 4 shared, 1 different, 0 open",
  "50%, 2 shared, 2 different, 0 open",
  "67%, 2 shared, 1 different, 1 open",
]

test "each cell has its counts and its percentage, and each count opens its meanings" {
  tab = open_study(five_meanings())
  go_to(tab, "Sets")
  expect tab.texts(css(".vocabulary th")) == ["Language", "Ama", "Bele"]
  expect tab.texts(css(".vocabulary td:first-child")) == ["Bele", "Cuma"]
  expect figures(tab) == five_figures
  for (count, behind) in [
    ("Bele and Cuma: 2 shared", "ear|-lom|-rum egg|-ge|-ki"),
    ("Bele and Cuma: 1 different", "bow|-lak|-sin"),
    ("Bele and Cuma: 1 open", "dog|-pen|-mus"),
    ("Ama and Cuma: 2 different", "bow|-tak|-sin dog|-bwa|-mus"),
  ] {
    tab.click(count)
    expect meanings(tab).join(" ") == behind
    tab.click("Close")
  }

  tab.click("Ama and Bele: 0 open")
  expect tab.is_visible("There are none.")
}

test "the sets and the grid follow a language's removal, and its Undo" {
  tab = open_study(five_meanings())
  go_to(tab, "Words")
  for button in ["Settings of Ama", "Remove"] { tab.click(button) }
  go_to(tab, "Sets")
  expect tab.texts(css("[role=tab]")).has("Sets 0")
  expect figures(tab) == ["–, 0 shared, 0 different, 4 open"]
  tab.click("Undo")
  expect tab.texts(css("[role=tab]")).has("Sets 4") and figures(tab) == five_figures
  expect tab.texts(css(".sets tbody td"))[..4] == ["bow", "-tak", "-lak", ""]
}

test "a count's meanings follow what another tab removes" {
  set_time_limit(2m)
  tab = open_study(five_meanings())
  other = open_tab("/")
  go_to(tab, "Sets")
  tab.click("Bele and Cuma: 2 shared")
  go_to(other, "Words")
  for button in ["Edit -rum in Cuma", "Remove"] { other.click(button) }
  expect meanings(tab) == ["egg|-ge|-ki"]
  for button in ["Settings of Cuma", "Remove"] { other.click(button) }
  expect tab.is_visible("One of these languages has been removed.")
}

fn is_on_screen(tab: BrowserTab, target: Str) -> Bool {
  box = tab.bounding_box(target)
  0.0 <= box.x and box.x + box.width <= 375.0 and 0.0 <= box.y and box.y + box.height <= 700.0
}

test "eight languages fit a phone, with every count in reach" {
  set_time_limit(2m)
  tab = open_study(
    from_csv_rows(
      ["ear,mu-tom,-lom,-rum,-rom,a-lom,-lɔm,gi-tomo,-tum"],
      verdicts: ["-lom", "-rum", "-rom", "a-lom", "-lɔm", "gi-tomo", "-tum"].map(
        form => "mu-tom {form} related"
      ),
      languages: "Ama,Bele,Cuma,Duma,Ewondo,Fang,Gunu,Nyavu",
    )
  )
  tab.resize(375, 700)
  go_to(tab, "Sets")
  expect not tab.overflows_horizontally(css("html"))
  expect is_on_screen(tab, css(".sets td", text: "-tum"))

  // In the grid's far corner, the two languages' names are still in view.
  tab.click("Go to shared vocabulary")
  tab.scroll_by("Ama and Bele: 1 shared", 2000.0, 2000.0)
  expect is_on_screen(tab, css("[aria-label='Gunu and Nyavu: 0 different']"))
  expect is_on_screen(tab, css(".vocabulary th", text: "Gunu"))
  expect is_on_screen(tab, css(".vocabulary td", text: "Nyavu"))
  tab.click("Gunu and Nyavu: 1 shared")
  expect meanings(tab) == ["ear|gi-tomo|-tum"] and not tab.overflows_horizontally(css("dialog"))
}

test "meanings that differ in their spaces or apostrophes are paired, and shown as they were typed" {
  tab = open_tab("/")
  paste_lists(tab, "meaning,Ama\nto go,-ka\nto eat,-li\ns'asseoir,-tam\ndog,-bwa")
  paste_lists(tab, "meaning,Bele\nto\u{a0}go,-ga\nto  eat,-ri\ns’asseoir,-lam\ndog,-pen")
  expect queue(tab).sorted() == ["dog", "s'asseoir", "to eat", "to go"]
  judge(tab, "dog", "Unrelated")
  go_to(tab, "Sets")
  expect figures(tab) == ["0%, 0 shared, 1 different, 3 open"]
  tab.click("Ama and Bele: 3 open")
  expect meanings(tab).sorted() == ["s'asseoir|-tam|-lam", "to eat|-li|-ri", "to go|-ka|-ga"]
  tab.click("Close")
  go_to(tab, "Words")
  tab.click("Edit -lam in Bele")
  expect tab.value("Meanings") == "s’asseoir"
}

test "a meaning with a semicolon in its parentheses is counted once" {
  tab = open_pasted([
    "brother (older; of a man),-tam,-lam",
    "sister (older; of a man),-kis,-kis",
    "dog,-bwa,-pen",
    "tree; wood (dry; cut),-ti,-ri",
  ])
  expect queue(tab).size == 4
  judge(tab, "brother (older; of a man)", "Related")
  judge(tab, "dog", "Unrelated")
  go_to(tab, "Sets")
  expect figures(tab) == ["50%, 1 shared, 1 different, 3 open"]
}
