import json
import test_tabs { BrowserTab, css, open_tab }
import ../driving { heading, open_backup, paste_lists }
import ../rules/examples

with test_tabs

fn open_damaged(text: Str) -> BrowserTab {
  tab = open_tab("/")
  tab.store(:unsent, "notebook", text)
  tab.reload()
  tab
}

// What each of the warning's download buttons gives.
fn offered(tab: BrowserTab) -> List<Text> {
  var texts = List<Text>()
  for i in 0..tab.count(css(".unreadable li")) {
    tab.click(css(".unreadable li:nth-child({i + 1}) button", text: "Download the old text"))
    texts.push((tab.downloads().last() else panic("nothing was downloaded")).body.utf8_lossy())
  }

  texts
}

fn discard(tab: BrowserTab) {
  tab.click("Discard the old text")
  tab.click("Discard for good")
}

fn expect_the_new_work(tab: BrowserTab) {
  expect heading(tab) == "‘ear’"
  tab.click("Practice family")
  expect tab.texts(css("[role=tab]")).has("Verdicts 1")
  tab.click("My word lists")
}

test "an unreadable save is kept beside new work, until it's discarded" {
  set_time_limit(2m)
  tab = open_damaged("damaged")
  tab.click("Related")
  paste_lists(tab, "meaning,Ama,Bele\near,tu,lu")
  tab.reload()
  expect_the_new_work(tab)
  expect tab.count(css(".unreadable")) == 1 and offered(tab) == ["damaged"]
  discard(tab)
  expect tab.count(css(".unreadable")) == 0
  tab.reload()
  expect_the_new_work(tab)
  expect tab.count(css(".unreadable")) == 0
}

// Nothing here would survive being trimmed, normalized or encoded again.
const odd_text = "\u{feff} \{\"own\":\r\n\t\"e\u{301} é 𝄞 \\u00e9\n"

type Errand =
  | nothing
  | undo_and_redo
  | invent
  | open_backup
  | judge_in_other_tab
  | judge_with_no_room
  | decline_to_discard
  | escape_from_discarding

test "whatever is done next, the warning stays and gives the text exactly" {
  set_time_limit(5m)
  tab = open_damaged(odd_text)
  match each(Errand.all) {
    :nothing => {}
    :undo_and_redo => for button in ["Related", "Undo", "Redo"] { tab.click(button) }
    :invent => tab.click("Invent another")
    :open_backup => open_backup(tab, json.encode(examples.from_spaced_rows(["ear tu lu"])))
    :judge_in_other_tab => open_tab("/").click("Related")
    :judge_with_no_room => {
      tab.set_storage_full(true)
      tab.click("Related")
    }
    :decline_to_discard => for button in ["Discard the old text", "Keep it"] { tab.click(button) }
    :escape_from_discarding => {
      tab.click("Discard the old text")
      tab.press("escape")
    }
  }

  expect offered(tab) == [odd_text]
  tab.reload()
  expect offered(tab) == [odd_text]
}

test "a second unreadable save doesn't replace the first, and each is discarded by itself" {
  set_time_limit(2m)
  tab = open_damaged("first")
  tab.click("Related")
  tab.store(:unsent, "notebook", "second", is_heard: each(true, false))
  tab.click("Related")
  expect offered(tab) == ["first", "second"]
  tab.click(css(".unreadable li:first-child button", text: "Discard the old text"))
  tab.click("Discard for good")
  tab.reload()
  expect offered(tab) == ["second"]
}

test "a text that's discarded before any new work goes for good, in every tab" {
  tab = open_damaged("damaged")
  other = open_tab("/")
  expect offered(other) == ["damaged"]
  discard(tab)
  expect other.count(css(".unreadable")) == 0
  tab.click("Related")
  tab.reload()
  expect tab.count(css(".unreadable")) == 0 and tab.stored_keys(:unsent) == ["notebook"]
}

test "discarding a text loses no work that another tab has done while the question was open" {
  tab = open_damaged("damaged")
  tab.click("Discard the old text")
  open_tab("/").click("Related")
  tab.click("Discard for good")
  tab.reload()
  expect tab.count(css(".unreadable")) == 0 and tab.texts(css("[role=tab]")).has("Verdicts 1")
}

test "work that had no room beside the old text is saved once that's discarded" {
  tab = open_damaged("damaged")
  tab.set_storage_full(true)
  tab.click("Related")
  expect tab.is_visible("Your changes couldn't be saved on this device.")
  tab.set_storage_full(false)
  discard(tab)
  tab.reload()
  expect tab.count(css(".unreadable")) == 0 and tab.texts(css("[role=tab]")).has("Verdicts 1")
}
