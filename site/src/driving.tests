// What the page tests share.
import json
import test_tabs { BrowserTab, css, open_blank_tab }
import ./rules/examples
import ./state/notebook { Notebook }

// Opens the page on a study of the linguist's own, with rows as for `examples.study_of`.
pub fn open_with(rows: [Text]) -> BrowserTab {
  tab = open_blank_tab()
  tab.visit("/")
  tab.store(:unsent, "notebook", json.encode(Notebook {
    ..Notebook(),
    own: examples.study_of(rows),
    is_practising: false,
  }))

  tab.reload()
  tab
}

pub fn heading(tab: BrowserTab) -> Text { tab.texts(css(".pair h2")).join("") }

pub fn pills(tab: BrowserTab) -> List<Text> { tab.texts(css(".pair .pill")) }

pub fn queue(tab: BrowserTab) -> List<Text> { tab.texts(css(".queue .what small")) }
