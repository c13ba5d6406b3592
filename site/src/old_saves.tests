// Studies that were saved when words were read by earlier rules.
import json
import test_tabs { BrowserTab, css, open_tab }
import ./driving { downloaded, go_to, open_backup, rows_of }
import ./state/notebook { Notebook }

with test_tabs

// e-ka:lat is a loan, and bi-kalat was read as its plural. ka:ta ~ la: was lined up by hand.
const old_study = [
  `{"languages":[[0,{"name":"Ama","prefixes":"","sounds":"aa"}],`,
  `[1,{"name":"Bele","prefixes":"","sounds":"aa"}]],"words":[`,
  `[2,{"language":0,"form":"e-ka:lat","meanings":["letter","book"]}],`,
  `[3,{"language":1,"form":"kalata","meanings":["letter"]}],`,
  `[4,{"language":0,"form":"bi-kalat","meanings":["paper","book"]}],`,
  `[5,{"language":1,"form":"ma-karad","meanings":["paper"]}],`,
  `[6,{"language":0,"form":"ka:ta","meanings":["ear"]}],`,
  `[7,{"language":1,"form":"la:","meanings":["ear"]}]],"rulings":[`,
  `[{"left":2,"right":3},{"verdict":"borrowed"}],[{"left":4,"right":5},{"verdict":"related"}],`,
  `[{"left":6,"right":7},{"verdict":"related","seen":{"left_stem":"k a t a","right_stem":"l a",`,
  `"links":[{"left":2,"right":0},{"left":3,"right":1}]}}]],"next_id":8}`,
].join("")

type Source = browser | backup

fn open_old_study(source: Source, saved: Str = old_study) -> BrowserTab {
  tab = open_tab("/")
  if source == :browser {
    practice = json.encode(Notebook().practice)
    tab.store(
      :unsent,
      "notebook",
      "\{\"own\":{saved},\"practice\":{practice},\"is_practising\":false}",
    )
    tab.reload()
  } else {
    open_backup(tab, saved)
  }

  tab
}

test "words with colons keep their verdicts, their alignments and their loans" {
  set_time_limit(2m)
  tab = open_old_study(each(Source.all))
  expect tab.texts(css("[role=tab]")).has("Verdicts 3")
  expect tab.texts(css(".tally")) == ["k : ∅ 1", "aː : ∅ 1", "t : l 1", "a : aː 1"]

  // The plural is cleared for good, like any other that's been parted.
  go_to(tab, "Words")
  tab.click("Edit bi-kalat in Ama")
  tab.click("It isn't a loan")
  tab.reload()
  expect tab.texts(css(".tally")).has("l : r 1")
}

test "an old study's verdicts are gathered into sets, without its loans" {
  set_time_limit(2m)
  tab = open_old_study(each(Source.all))
  go_to(tab, "Sets")
  expect tab.texts(css(".sets tbody td")) == ["ear", "ka:ta", "la:"]
  expect tab.texts(css(".figures > *")) == ["100%", "1 shared", "0 different", "0 open"]
}

// ku-f-a and -p-a had the stem a. So had ku-l-a and ku-m-a, which made one the other's plural.
const cut_study = [
  `{"languages":[[0,{"name":"Ama","prefixes":"","sounds":"aa"}],`,
  `[1,{"name":"Bele","prefixes":"","sounds":"aa"}]],"words":[`,
  `[2,{"language":0,"form":"ku-f-a","meanings":["die"]}],`,
  `[3,{"language":1,"form":"-p-a","meanings":["die"]}],`,
  `[4,{"language":0,"form":"-taᵐba","meanings":["ear"]}],`,
  `[5,{"language":1,"form":"-tab","meanings":["ear"]}],`,
  `[6,{"language":0,"form":"ku-l-a","meanings":["buy"]}],`,
  `[7,{"language":1,"form":"-la","meanings":["buy"]}],`,
  `[8,{"language":0,"form":"ku-m-a","meanings":["pay","buy"]}],`,
  `[9,{"language":1,"form":"-ma","meanings":["pay"]}]],"rulings":[`,
  `[{"left":2,"right":3},{"verdict":"related","seen":{"left_stem":"a","right_stem":"a",`,
  `"links":[{"left":0,"right":0}]}}],`,
  `[{"left":4,"right":5},{"verdict":"related","seen":{"left_stem":"t aᵐ b a","right_stem":"t a b",`,
  `"links":[{"left":0,"right":0},{"left":1,"right":1},{"left":2,"right":2}]}}],`,
  `[{"left":6,"right":7},{"verdict":"borrowed"}],[{"left":8,"right":9},{"verdict":"related"}]],`,
  `"next_id":10,"reads_colons":true}`,
].join("")

test "words that were cut wrongly are read anew, and keep their verdicts and their loans" {
  set_time_limit(2m)
  tab = open_old_study(each(Source.all), saved: cut_study)
  go_to(tab, "Verdicts")
  expect rows_of(tab, 4).sorted() == [
    "buy|ku-la|la|Borrowed", "die|ku-fa|pa|Related", "ear|taᵐba|tab|Related",
    "pay|ku-ma|ma|Related",
  ]
  go_to(tab, "Correspondences")
  expect rows_of(tab, 4).sorted() == [
    "C1 First consonant|f|p|1 pair", "C1 First consonant|t|t|1 pair",
    "C2 Later consonants|ᵐb|b|1 pair", "V1 First vowel|a|a|2 pairs", "V2 Later vowels|a|∅|1 pair",
  ]
}

// -ta:ᵐba was read as t aᵐ b a, and its t and aᵐ were lined up by hand with the two sounds of -ba.
const raised_study = [
  `{"languages":[[0,{"name":"Ama","prefixes":"","sounds":"aa"}],`,
  `[1,{"name":"Bele","prefixes":"","sounds":"aa"}]],"words":[`,
  `[2,{"language":0,"form":"-ta:ᵐba","meanings":["ear"]}],`,
  `[3,{"language":1,"form":"-ba","meanings":["ear"]}]],"rulings":[`,
  `[{"left":2,"right":3},{"verdict":"related","seen":{"left_stem":"t aᵐ b a","right_stem":"b a",`,
  `"links":[{"left":0,"right":0},{"left":1,"right":1}]}}]],"next_id":4}`,
].join("")

test "an alignment outlasts both a colon's and a raised nasal's new reading, and a new backup" {
  set_time_limit(2m)
  table: List<Text> = ["t : b 1", "aː : a 1", "ᵐb : ∅ 1", "a : ∅ 1"]
  tab = open_old_study(each(Source.all), saved: raised_study)
  expect tab.texts(css(".tally")) == table
  other = open_tab("/", browser: "another")
  open_backup(other, downloaded(tab, "Back up my lists and verdicts"))
  expect other.texts(css(".tally")) == table
}
