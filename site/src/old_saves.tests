// Studies that were saved when a colon was ignored.
import json
import test_tabs { BrowserTab, css, open_tab }
import ./driving { go_to }
import ./state/notebook { Notebook }

with test_tabs

// e-ka:lat is a loan, and bi-kalat was read as its plural. ka:ta ~ la: was lined up by hand.
const old_study = [
  `{"languages":[[0,{"name":"Ama","prefixes":"","sounds":"aa"}],`,
  `[1,{"name":"Bele","prefixes":"","sounds":"aa"}]],"words":[`,
  `[2,{"language":0,"form":"e-ka:lat","meanings":["letter","book"]}],`,
  `[3,{"language":1,"form":"kalata","meanings":["letter"]}],`,
  `[4,{"language":0,"form":"bi-kalat","meanings":["paper","book"]}],`,
  `[5,{"language":1,"form":"ma-karad","meanings":["paper"]}],`,
  `[6,{"language":0,"form":"ka:ta","meanings":["ear"]}],`,
  `[7,{"language":1,"form":"la:","meanings":["ear"]}]],"rulings":[`,
  `[{"left":2,"right":3},{"verdict":"borrowed"}],[{"left":4,"right":5},{"verdict":"related"}],`,
  `[{"left":6,"right":7},{"verdict":"related","seen":{"left_stem":"k a t a","right_stem":"l a",`,
  `"links":[{"left":2,"right":0},{"left":3,"right":1}]}}]],"next_id":8}`,
].join("")

type Source = browser | backup

fn open_old_study(source: Source) -> BrowserTab {
  tab = open_tab("/")
  if source == :browser {
    practice = json.encode(Notebook().practice)
    tab.store(
      :unsent,
      "notebook",
      "\{\"own\":{old_study},\"practice\":{practice},\"is_practising\":false}",
    )
    tab.reload()
  } else {
    tab.add_file("backup.json", "application/json", old_study.bytes)
    tab.click("Files")
    tab.type("Open a backup", "backup.json")
  }

  tab
}

test "words with colons keep their verdicts, their alignments and their loans" {
  set_time_limit(2m)
  tab = open_old_study(each(Source.all))
  expect tab.texts(css("[role=tab]")).has("Verdicts 3")
  expect tab.texts(css(".tally")) == ["k : ∅ 1", "aː : ∅ 1", "t : l 1", "a : aː 1"]

  // The plural is cleared for good, like any other that's been parted.
  go_to(tab, "Words")
  tab.click("Edit bi-kalat in Ama")
  tab.click("It isn't a loan")
  tab.reload()
  expect tab.texts(css(".tally")).has("l : r 1")
}

test "an old study's verdicts are gathered into sets, without its loans" {
  set_time_limit(2m)
  tab = open_old_study(each(Source.all))
  go_to(tab, "Sets")
  expect tab.texts(css(".sets tbody td")) == ["ear", "ka:ta", "la:"]
  expect tab.texts(css(".figures > *")) == ["100%", "1 shared", "0 different", "0 open"]
}
