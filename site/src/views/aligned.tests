import test_tabs { BrowserTab, css }
import ../driving { open_with, pick }

with test_tabs

fn tiles(tab: BrowserTab) -> Text { tab.texts(css(".sounds .tile")).join("") }

test "an alignment that's made by hand is the one that's counted" {
  tab = open_with(["ear kalu ku", "sky bi mu"])
  expect tiles(tab) == "kka∅l∅uu"
  tab.click("k, sound 1 in Bele")
  tab.click("l, sound 3 in Ama")
  expect tiles(tab) == "k∅a∅lkuu"
  tab.click("Related")
  tab.reload()
  expect tab.texts(css(".tally")) == ["k : ∅ 1", "a : ∅ 1", "l : k 1", "u : u 1"]
}

test "picking two sounds that are lined up parts them, and that can be put back" {
  tab = open_with(["ear ku gu"])
  tab.click("k, sound 1 in Ama")
  tab.click("g, sound 1 in Bele")
  expect tiles(tab) == "k∅∅guu"
  tab.click("Put it back")
  expect tiles(tab) == "kguu"
}

test "a sound that's picked twice is let go" {
  tab = open_with(["ear ku gu"])
  tab.click("k, sound 1 in Ama")
  expect tab.count(css(".tile[aria-pressed=true]")) == 1
  tab.click("k, sound 1 in Ama")
  expect tab.count(css(".tile[aria-pressed=true]")) == 0
}

test "a half-made adjustment doesn't follow to another pair" {
  tab = open_with(["ear ku gu", "sky bi mu"])
  tab.click("k, sound 1 in Ama")
  pick(tab, "sky")
  tab.click("m, sound 1 in Bele")
  expect tiles(tab) == "bmiu"
}
