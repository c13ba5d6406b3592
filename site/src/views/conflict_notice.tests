import test_tabs { BrowserTab, css, wait }
import ../driving { compare, go_to, open_study }
import ../rules/examples { from_csv_rows }

with test_tabs

const told = "Conflict in ‘ear’: a chain connects words that you ruled unrelated."

const ear: List<Text> = ["ear,-tom,-lom,-rum"]

fn give(tab: BrowserTab, step: Int) {
  (names, verdict) =
    [("Ama and Bele", "Related"), ("Bele and Cuma", "Related"), ("Ama and Cuma", "Unrelated")][step]
  compare(tab, names)
  tab.click(verdict)
}

test "the third verdict brings word of a conflict, in any order, and the mark outlasts a reload" {
  set_time_limit(3m)
  order = each([0, 1, 2], [0, 2, 1], [1, 0, 2], [1, 2, 0], [2, 0, 1], [2, 1, 0])
  tab = open_study(from_csv_rows(ear))
  for step in order {
    expect not tab.is_visible(told)
    give(tab, step)
  }

  wait(1m)
  expect tab.is_visible(told)
  tab.click("Open the set")
  expect tab.count(css(".ruled")) == 3
  tab.click("Close")
  expect not tab.is_visible(told)

  tab.reload()
  compare(tab, "Ama and Bele")
  expect tab.texts(css(".tally")) == ["t : l 1", "o : o 1", "m : m 1"]
  go_to(tab, "Sets")
  expect tab.texts(css(".sets .badge")) == ["conflict"]
  tab.click("ear")
  expect tab.texts(css(".ruled .badge")).sorted() == ["Related", "Related", "Unrelated"]
}

test "the notice waits behind an editor, and goes when the verdict is undone" {
  tab = open_study(from_csv_rows(ear, ["-lom -rum related", "-tom -rum unrelated"]))
  tab.click("Related")
  go_to(tab, "Words")
  tab.click("Edit -tom in Ama")
  expect not tab.is_visible(told)
  tab.click("Cancel")
  expect tab.is_visible(told)
  tab.click("Undo")
  expect not tab.is_visible(told)
}

test "clearing a loan that a chain passes through brings word of a conflict too" {
  tab = open_study(
    from_csv_rows(
      ["ear,-tom,-lom,-rum,-lomi"],
      verdicts: [
        "-tom -lom related",
        "-lom -rum related",
        "-lom -lomi borrowed",
        "-tom -rum unrelated",
      ],
      languages: "Ama,Bele,Cuma,Duma",
    )
  )
  compare(tab, "Bele and Duma")
  go_to(tab, "Verdicts")
  expect not tab.is_visible(told)
  ways: List<List<Text>> = [["ear", "Duma’s"], ["Withdraw the verdict on -lom and -lomi"]]
  for button in each(ways) { tab.click(button) }
  expect tab.is_visible(told)
}
