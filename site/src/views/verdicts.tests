import test_tabs { css, open_tab }
import ../driving { go_to, heading, judge, open_with, queue, rows_of }

with test_tabs

const judged: List<Text> = [
  "tea ti ti related",
  "bow tak lag related",
  "ear tuk lug related",
  "ash tom lom related",
  "sky bi mu",
]

test "the verdicts are listed with the latest first, and with their fit as it is now" {
  tab = open_with(judged)
  judge(tab, "sky", "Unrelated")
  go_to(tab, "Verdicts")
  expect rows_of(tab, 7) == [
    "sky|bi|mu|Unrelated|10||5",
    "ash|tom|lom|Related|71||4",
    "ear|tuk|lug|Related|76||3",
    "bow|tak|lag|Related|76||2",
    "tea|ti|ti|Related|24|Needs a second look|1",
  ]
  expect tab.texts(css("[role=tab]")).has("Verdicts 5")
    and tab.texts(css("[role=tab]")).has("Queue 1")
}

test "a verdict can be opened again, or withdrawn" {
  tab = open_with(judged)
  go_to(tab, "Verdicts")
  tab.click("Withdraw the verdict on tuk and lug")
  tab.click("bow")
  expect heading(tab) == "‘bow’" and tab.attribute("Related", "aria-pressed") == "true"
  expect queue(tab) == ["ear", "sky"]
}

test "no key gives a verdict on a pair that's out of sight" {
  tab = open_with(["sky bi mu"])
  go_to(tab, "Verdicts")
  tab.press("r")
  expect tab.is_visible("No verdicts yet. They are listed here as you give them.")
}

test "each two languages have a table and a queue of their own" {
  tab = open_tab("/")
  tab.click("Related")
  tab.type("Comparing", "1 2")
  expect tab.count(css(".tally")) == 0 and not tab.has_text(css(".outcome"), "ruled")
  expect tab.texts(css(".word strong"))[0] == "Kumɛl"
  tab.type("Comparing", "0 1")
  expect tab.count(css(".tally")) == 4
}
