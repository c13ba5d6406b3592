// What the page says of pairs that have one root.
import test_tabs { BrowserTab, css }
import ./driving { go_to, heading, judge, open_pasted, pick, pills, rows_of }

with test_tabs

fn first_pill_on(tab: BrowserTab, meaning: Str) -> Text {
  go_to(tab, "Verdicts")
  tab.click(meaning)
  pills(tab)[0]
}

const tree_and_medicine: List<Text> = [
  "tree,mu-ti,e-di", "medicine,bu-ti,o-di", "ear,-tom,-diŋ", "bow,-tak,-dag",
]

test "a correspondence is regular once it has a second root" {
  set_time_limit(2m)
  tab = open_pasted(tree_and_medicine)
  for meaning in ["tree", "medicine"] { judge(tab, meaning, "Related") }
  expect not tab.has_text(css(".outcome"), "Now regular") and tab.count(css(".tally.regular")) == 0
  pick(tab, "ear")
  expect pills(tab)[0] == "2× seen"

  judge(tab, "bow", "Related")
  expect tab.has_text(css(".outcome"), "Now regular: t : d (C1).")
  expect tab.texts(css(".tally.regular")) == ["t : d 3"]
  expect heading(tab) == "‘ear’" and pills(tab)[0] == "3× regular"
  expect first_pill_on(tab, "tree") == "1× seen"
  expect first_pill_on(tab, "bow") == "2× seen"
}

test "the full table and the list behind a count say when there are fewer roots than pairs" {
  set_time_limit(2m)
  tab = open_pasted(tree_and_medicine)
  for meaning in ["tree", "medicine"] { judge(tab, meaning, "Related") }
  go_to(tab, "Correspondences")
  expect rows_of(tab, 5)[0] == "C1 First consonant|t|d|2 pairs, 1 root|Seen once"
  expect tab.count(css("path")) > 0 and tab.count(css("path.regular")) == 0
  tab.click(css("tbody tr:first-child button"))
  expect tab.texts(css(".witnesses small")) == ["tree", "medicine"]
  expect tab.texts(css(".roots b")) == ["2 pairs, 1 root."]
  tab.click("Close")

  go_to(tab, "Queue")
  judge(tab, "bow", "Related")
  go_to(tab, "Correspondences")
  expect rows_of(tab, 5)[..2]
    == ["C1 First consonant|t|d|3 pairs, 2 roots|Regular", "V1 First vowel|a|a|1 pair|Seen once"]
  expect tab.count(css("path.regular")) == 1

  // A column's list has the roots of just the pairs that are left.
  _ = first_pill_on(tab, "bow")
  tab.click("t : d (C1) is in 2 other pairs")
  expect tab.texts(css(".roots b")) == ["2 pairs, 1 root."]
  tab.click(css(".witnesses small", text: "tree"))
  tab.click("t : d (C1) is in 1 other pair")
  expect tab.texts(css(".witnesses small")) == ["bow"] and tab.count(css(".roots")) == 0
}

test "one word with two partners is one root" {
  tab = open_pasted(["bow,mu-tak,e-dak / e-dag", "ear,-tom,-diŋ"])
  for _ in 0..2 {
    expect heading(tab) == "‘bow’"
    tab.click("Related")
  }

  expect heading(tab) == "‘ear’" and pills(tab)[0] == "2× seen"
}

test "three pairs make a column irregular only if they have three roots" {
  set_time_limit(2m)
  (medicine, stick, standing) =
    each(("bu-tak,o-dag", "li-tak,a-dag", "new"), ("bu-tib,o-dib", "li-tun,a-dun", "irregular"))
  tab = open_pasted(["tree,mu-tak,e-dag", "medicine,{medicine}", "stick,{stick}", "ear,-tom,-tom"])
  for meaning in ["tree", "medicine", "stick"] { judge(tab, meaning, "Related") }
  expect heading(tab) == "‘ear’" and pills(tab)[0] == standing
}
