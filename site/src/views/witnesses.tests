import test_tabs { css }
import ../driving { heading, open_with, pills }

with test_tabs

const rows: List<Text> = [
  "bow mu-tak e-lag related",
  "ear tuk lug related",
  "tea tak lak borrowed",
  "ash tam lam unrelated",
  "three katata galal related",
  "oil tok log",
]

test "the table counts accepted pairs, each of them once" {
  expect open_with(rows).texts(css(".tally"))
    == ["k : g 1", "t : l 2", "a : a 2", "u : u 1", "k : g 2", "t : l 1", "a : a 1", "a : ∅ 1"]
}

test "each count leads to just the pairs behind it" {
  tab = open_with(rows)
  (count, meanings) = each(
    ("t : l (C1), 2 pairs", "bow ear"),
    ("t : l (C2), 1 pair", "three"),
    ("a : a (V1), 2 pairs", "bow three"),
  )
  tab.click(count)
  expect tab.texts(css(".witnesses small")).join(" ") == meanings
  tab.click("Close")
  expect tab.count(css(".witnesses")) == 0
}

test "an accepted pair is in the table's count, but not in its own" {
  tab = open_with(rows)
  expect pills(tab) == ["2× regular", "new", "2× regular"]
  tab.click("t : l (C1), 2 pairs")
  tab.click(css(".witnesses small", text: "ear"))
  expect heading(tab) == "‘ear’" and pills(tab) == ["1× seen", "new", "1× seen"]
  tab.click("t : l (C1) is in 1 other pair")
  expect tab.texts(css(".witnesses .forms")) == ["mu-tak ~ e-lag"]
  expect tab.texts(css(".witnesses .marked span")) == ["t", "l"]
  expect tab.has_text(css(".summary"), "Shown by 1 other accepted pair. The table has 2,")
}

test "changing a verdict takes the pair out of its counts" {
  tab = open_with(rows)
  tab.click("u : u (V1), 1 pair")
  tab.click(css(".witness"))
  tab.click("Borrowed")
  expect tab.texts(css(".tally"))[..4] == ["k : g 1", "t : l 1", "a : a 2", "k : g 1"]
}

test "a pair's count leaves out one that shares its stem, and so does the list" {
  tab = open_with(["tree mu-ti le related", "ear tu lu related", "medicine bu-tí li"])
  expect heading(tab) == "‘medicine’" and pills(tab) == ["1× seen", "new"]
  tab.click("t : l (C1) is in 1 other pair")
  expect tab.texts(css(".witnesses small")) == ["ear"]
}
