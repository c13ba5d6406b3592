import test_tabs { BrowserTab, css, open_tab }
import ../driving { heading, paste_lists }

with test_tabs

fn open_damaged(text: Str) -> BrowserTab {
  tab = open_tab("/")
  tab.store(:unsent, "notebook", text)
  tab.reload()
  tab
}

// What each of the warning's download buttons gives.
fn offered(tab: BrowserTab) -> List<Text> {
  var texts = List<Text>()
  for i in 0..tab.count(css(".unreadable li")) {
    tab.click(css(".unreadable li:nth-child({i + 1}) button", text: "Download the old text"))
    texts.push((tab.downloads().last() else panic("nothing was downloaded")).body.utf8_lossy())
  }

  texts
}

fn discard(tab: BrowserTab) {
  tab.click("Discard the old text")
  tab.click("Discard for good")
}

fn expect_the_new_work(tab: BrowserTab) {
  expect heading(tab) == "‘ear’"
  tab.click("Practice family")
  expect tab.texts(css("[role=tab]")).has("Verdicts 1")
  tab.click("My word lists")
}

test "an unreadable save is kept beside new work, until it's discarded" {
  set_time_limit(2m)
  tab = open_damaged("damaged")
  tab.click("Related")
  paste_lists(tab, "meaning,Ama,Bele\near,tu,lu")
  tab.reload()
  expect_the_new_work(tab)
  expect tab.count(css(".unreadable")) == 1 and offered(tab) == ["damaged"]
  discard(tab)
  expect tab.count(css(".unreadable")) == 0
  tab.reload()
  expect_the_new_work(tab)
  expect tab.count(css(".unreadable")) == 0
}
