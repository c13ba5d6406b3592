import test_tabs { css, open_tab }
import ./driving { heading, open_with, pills }

with test_tabs

test "a first visit opens on a pair from an invented family" {
  tab = open_tab("/")
  expect tab.texts(css(".pair .prefix")) == ["a-", "lə-"]
  expect pills(tab) == ["new", "new", "new", "new"]
}

test "two stems are lined up with whole sounds, and without their prefixes" {
  tab = open_with(["hoe mu-ŋgwánda e-kán"])
  expect tab.texts(css(".pair .prefix")) == ["mu-", "e-"]
  expect tab.texts(css(".sounds .tile")) == ["ŋgw", "k", "á", "á", "nd", "n", "a", "∅"]
  expect tab.texts(css(".sounds abbr")) == ["C1", "V1", "C2", "V2"]
  expect tab.texts(css(".fit b")) == ["{(3 * 40 + 2 * 60 + 3 * 40 + 15) / 9}"]
}

test "each verdict teaches the next pair, and outlasts a reload" {
  tab = open_with(["bow tak lag", "ear tuk lug", "ash tam lam", "oil tak lug"])
  expect heading(tab) == "‘ash’"
  tab.click("Related")
  expect heading(tab) == "‘bow’" and pills(tab) == ["1× seen", "1× seen", "new"]
  tab.click("Related")
  tab.reload()
  expect heading(tab) == "‘ear’" and pills(tab) == ["2× regular", "new", "1× seen"]
}

test "a borrowed or unrelated pair teaches nothing" {
  tab = open_with(["ash tam lam", "bow tak lag"])
  tab.click(each("Borrowed", "Unrelated"))
  expect heading(tab) == "‘bow’" and pills(tab) == ["new", "new", "new"]
}

test "a pair that's put off comes round again" {
  tab = open_with(["ash tam lam", "bow tak lag"])
  tab.click("Later")
  expect heading(tab) == "‘bow’"
  tab.click("Later")
  expect heading(tab) == "‘ash’"
}

test "a double click gives one verdict" {
  tab = open_with(["ash tam lam", "bow tak lag", "sky bi mu"])
  tab.double_click("Related")
  expect heading(tab) == "‘bow’"
}

test "a verdict that has turned irregular comes back, with the reason" {
  tab = open_with([
    "tea ti ti related",
    "bow tak lag related",
    "ear tuk lug related",
    "ash tom lom",
  ])
  tab.click("Related")
  expect heading(tab) == "‘tea’" and pills(tab) == ["irregular", "new"]
  expect tab.texts(css(".kind")) == ["Second look · You ruled this related"]
  expect tab.texts(css(".remarks li"))
    == ["t : t is irregular. Other accepted pairs have t : l there, 3 to 0."]
}
