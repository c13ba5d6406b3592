import test_tabs { css, open_tab }
import ../driving { heading, open_pasted, queue }

with test_tabs

test "the true history marks the verdicts, and hides the laws that haven't been found" {
  tab = open_tab("/")
  tab.click("Related")
  loan = tab.texts(css(".queue .forms"))[0]
  tab.click("Related")
  tab.click("True history")
  expect tab.texts(css(".stats dd"))[..2] == ["1 of 2", "1 of 69"]
  expect tab.texts(css(".mistakes li")) == ["{loan} is borrowed, and you ruled it related."]
  expect tab.texts(css(".stats dd"))[2] == "{tab.count(css(".tally.regular"))} of 27"
  expect not tab.is_visible("*b → b : v")
  tab.click("Show the laws that I haven't found")
  expect tab.is_visible("*b → b : v")
  tab.click(css(".mistakes button"))
  expect tab.texts(css(".kind")) == ["You ruled this related"] and tab.count(css("dialog")) == 0
}

test "inventing another family can be undone, and leaves one's own lists alone" {
  tab = open_pasted(["ear,tu,lu"])
  expect not tab.is_visible("Invent another")
  tab.click("Practice family")
  tab.click("Related")
  before = queue(tab)
  tab.click("Invent another")
  expect queue(tab) != before and tab.count(css(".tally")) == 0
  tab.click("Undo")
  expect queue(tab) == before and tab.count(css(".tally")) == 4
  tab.click("My word lists")
  expect heading(tab) == "‘ear’"
}
