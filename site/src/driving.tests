// What the page tests share.
import json
import test_tabs { BrowserTab, css, open_blank_tab, open_tab }
import ./rules/examples
import ./rules/study { Study }
import ./state/notebook { Notebook }

// Opens the page on a study of the linguist's own, with rows as for `examples.from_spaced_rows`.
pub fn open_with(rows: [Text]) -> BrowserTab { open_study(examples.from_spaced_rows(rows)) }

pub fn open_study(own: Study) -> BrowserTab {
  tab = open_blank_tab()
  tab.visit("/")
  tab.store(:unsent, "notebook", json.encode(Notebook { ..Notebook(), own, is_practising: false }))

  tab.reload()
  tab
}

pub fn heading(tab: BrowserTab) -> Text { tab.texts(css(".pair h2")).join("") }

pub fn pills(tab: BrowserTab) -> List<Text> { tab.texts(css(".pair .pill")) }

pub fn queue(tab: BrowserTab) -> List<Text> { tab.texts(css(".queue .what small")) }

pub fn go_to(tab: BrowserTab, screen: Str) {
  title = tab.texts(css("[role=tab]")).first_where(it => it.starts_with(screen))
    else panic("there's no such tab")
  tab.click(css("[role=tab]", text: title))
}

// Puts a pair from the queue on the card.
pub fn pick(tab: BrowserTab, meaning: Str) { tab.click(css(".queue small", text: meaning)) }

pub fn judge(tab: BrowserTab, meaning: Str, verdict: Str) {
  pick(tab, meaning)
  tab.click(verdict)
}

// The first `width` cells of each row of the table that's showing, with a bar between them.
pub fn rows_of(tab: BrowserTab, width: Int) -> List<Text> {
  cells = tab.texts(css("tbody td:nth-child(-n+{width})"))
  List.filled_by(cells.size / width, row => cells[row * width..(row + 1) * width].join("|"))
}

pub fn paste_lists(tab: BrowserTab, text: Str) {
  tab.click("Paste word lists")
  tab.type("Word lists", text)
  tab.click("Add to my lists")
}

// Each row is as in "ear,-tom,-lom".
pub fn paste_rows(tab: BrowserTab, rows: [Text], languages: Str = "Ama,Bele") {
  paste_lists(tab, "meaning,{languages}\n{rows.join("\n")}")
}

pub fn open_pasted(rows: [Text], languages: Str = "Ama,Bele") -> BrowserTab {
  tab = open_tab("/")
  paste_rows(tab, rows, languages: languages)
  tab
}

// `button` is one of those under Files.
pub fn downloaded(tab: BrowserTab, button: Str) -> Text {
  tab.click("Files")
  tab.click(button)
  (tab.downloads().last() else panic("nothing was downloaded")).body.utf8_lossy()
}

pub fn open_backup(tab: BrowserTab, text: Str) {
  tab.add_file("backup.json", "application/json", text.bytes)
  tab.click("Files")
  tab.type("Open a backup", "backup.json")
}

// Chooses two languages by their names, as in "Ama and Cuma".
pub fn compare(tab: BrowserTab, names: Str) {
  tab.type(
    "Comparing",
    tab.attribute(css("option", text: names), "value") else panic("no such choice"),
  )
}
