import test_tabs { BrowserTab, css, open_tab }
import ../driving { downloaded, open_backup, open_study, open_with, queue }
import ../rules/examples { five_meanings, from_csv_rows }

with test_tabs

const judged: List<Text> = [
  "bow mu-ta la related",
  "ear tu lu related",
  "tea ti ti borrowed",
  "sky bi mu",
]

test "the downloads have the verdicts, and each count with its pairs" {
  tab = open_with(judged)
  expect downloaded(tab, "Download these verdicts (CSV)").trim().split_text("\r\n").list() == [
    "\u{feff}Meaning,Ama,Bele,Verdict,Fit,Note",
    "bow,mu-ta,la,Related,69,",
    "ear,tu,lu,Related,69,",
    "tea,ti,ti,Borrowed,60,",
  ]
  expect downloaded(tab, "Download this table (CSV)").trim().split_text("\r\n").list() == [
    "\u{feff}Place,Ama,Bele,Count,Accepted pairs",
    `"C1","t","l","2","mu-ta ~ la; tu ~ lu"`,
    "V1,a,a,1,mu-ta ~ la",
    "V1,u,u,1,tu ~ lu",
  ]
}

fn lines_of(tab: BrowserTab, button: Str) -> List<Text> {
  downloaded(tab, button).trim().split_text("\r\n").list().map(line => Text(line))
}

test "the sets and the grid are downloaded as they are shown" {
  tab = open_study(five_meanings())

  // The ' keeps a spreadsheet from taking -tak for a formula.
  expect lines_of(tab, "Download the sets (CSV)") == [
    "\u{feff}Meanings,Ama,Bele,Cuma,Conflict",
    `"bow","'-tak","'-lak","",""`,
    `"ear","'-tom","'-lom","'-rum",""`,
    `"egg","'-ke","'-ge","'-ki",""`,
    `"sun","'-ban","'-van","",""`,
  ]
  expect lines_of(tab, "Download shared vocabulary (CSV)") == [
    "\u{feff}Language,Other language,Shared,Different,Open,Percentage",
    "Ama,Bele,4,1,0,80%",
    "Ama,Cuma,2,2,0,50%",
    "Bele,Cuma,2,1,1,67%",
  ]
}

test "a conflict is marked in the download, and leaves no percentage" {
  tab = open_study(
    from_csv_rows(["ear,tom,lom,rum"], ["tom lom related", "lom rum related", "tom rum unrelated"])
  )
  expect lines_of(tab, "Download the sets (CSV)")[1..] == ["ear,tom,lom,rum,conflict"]
  expect lines_of(tab, "Download shared vocabulary (CSV)")[1] == "Ama,Bele,0,0,1,–"
}

test "a backup opens in another browser" {
  backup = downloaded(open_with(judged), "Back up my lists and verdicts")
  other = open_tab("/", browser: "another")
  open_backup(other, backup)
  expect other.is_visible("Opened 8 words and 3 verdicts.")
  expect queue(other) == ["sky"] and other.texts(css(".tally"))[0] == "t : l 2"
}

test "a backup replaces present work only after a yes" {
  tab = open_with(judged)
  backup = downloaded(tab, "Back up my lists and verdicts")
  tab.click("Unrelated")
  open_backup(tab, backup)
  tab.click("Cancel")
  expect queue(tab).is_empty()
  open_backup(tab, backup)
  tab.click("Replace")
  expect queue(tab) == ["sky"]
}

test "a file that isn't a backup changes nothing" {
  tab = open_with(judged)
  open_backup(tab, each("meaning,Ama", "\{}"))
  expect tab.is_visible("That file isn't a backup from this page, so nothing was changed.")
  expect queue(tab) == ["sky"]
}

test "the page says so if what was saved can't be read" {
  tab = open_with(judged)
  expect tab.count(css(".unreadable")) == 0
  tab.store(:unsent, "notebook", "damaged")
  tab.reload()
  expect tab.count(css(".unreadable")) == 1
}
