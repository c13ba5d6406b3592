import test_tabs { BrowserTab, css }
import ../driving { compare, heading, judge, open_study, paste_lists, pick, queue }
import ../rules/examples { from_csv_rows }
import ../rules/study { Pair, Ruling }

with test_tabs

const seven: List<Text> = [
  "ear,-tam,-tam,-dam", "bow,-tik,-tik,-dik", "dog,-sak,-sak,-sak", "egg,-sim,-sim,-sim",
  "sun,-tak,-tak,-dak", "net,-sam,-sam,-sam", "pot,-tum,-tum,-dum",
]

// Every meaning is accepted for Ama and Bele and for Bele and Cuma, and Ama and Cuma are compared.
fn open_implied(rows: [Text]) -> BrowserTab {
  var made = from_csv_rows(rows)
  ids = made.words.keys()
  for i in 0..2 * rows.size {
    made.rule(Pair { left: ids[i], right: ids[i + rows.size] }, Ruling { verdict: :related })
  }

  tab = open_study(made)
  compare(tab, "Ama and Cuma")
  tab
}

fn accept_four(tab: BrowserTab) {
  for meaning in ["ear", "bow", "dog", "egg"] { judge(tab, meaning, "Related") }
}

fn offer(tab: BrowserTab) -> Text { tab.texts(css(".implied button")).join("") }

test "the button accepts the regular implied pairs that weren't put off, as one step" {
  tab = open_implied(seven)
  expect tab.count(css(".queue .badge", text: "implied")) == 7
  expect tab.is_disabled("Accept 0 implied pairs")
  accept_four(tab)
  tab.click("Accept 2 implied pairs")
  expect tab.is_visible("2 implied pairs ruled related.") and tab.is_visible("t : d (C1), 3 pairs")
  expect queue(tab) == ["pot"] and tab.texts(css(".queue .badge")) == ["implied"]

  tab.click("Undo")
  expect queue(tab).sorted() == ["net", "pot", "sun"] and offer(tab) == "Accept 2 implied pairs"
  judge(tab, "net", "Later")
  tab.click("Accept 1 implied pair")
  expect queue(tab) == ["pot", "net"]
}

test "a pair that isn't implied is left, however regular it is" {
  tab = open_implied(seven)
  accept_four(tab)
  paste_lists(tab, "meaning,Ama,Cuma\nfat,-sik,-sik")
  tab.click("Accept 2 implied pairs")
  expect queue(tab) == ["pot", "fat"]
}

// "oil" has the stems of "ear", so it has one root for t : d until "sun" is accepted.
test "a double click accepts only what was regular at the first" {
  tab = open_implied(seven + ["oil,-tam2,-tam2,-dam2"])
  accept_four(tab)
  tab.double_click("Accept 2 implied pairs")
  expect queue(tab) == ["oil", "pot"] and offer(tab) == "Accept 1 implied pair"
}

test "the button keeps the page's alignments, and leaves a pair that's irregular as it's shown" {
  tab = open_implied(seven)
  accept_four(tab)
  pick(tab, "sun")
  for sound in ["t, sound 1 in Ama", "d, sound 1 in Cuma"] { tab.click(sound) }
  tab.click("Accept 1 implied pair")
  expect heading(tab) == "‘sun’" and tab.is_visible("Put it back")
  expect tab.texts(css(".tally"))
    == ["s : s 3", "t : d 2", "a : a 3", "i : i 2", "k : k 2", "m : m 3"]
}
