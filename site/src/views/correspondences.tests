import test_tabs { css }
import ../driving { go_to, open_with, rows_of }

with test_tabs

const judged: List<Text> = [
  "bow ta la related", "ear tu lu related", "ash ti li related", "tea to to related",
  "sky du lu related", "oil ta ta borrowed",
]

test "the rows give each count, and lead to its pairs" {
  tab = open_with(judged)
  go_to(tab, "Correspondences")
  expect rows_of(tab, 6)[..4] == [
    "C1 First consonant|d|l|1 pair|Seen once|du ~ lu",
    "C1 First consonant|t|l|3 pairs|Regular|ta ~ la",
    "C1 First consonant|t|t|1 pair|Seen once|to ~ to",
    "V1 First vowel|a|a|1 pair|Seen once|ta ~ la",
  ]
  tab.click(css("td button", text: "3 pairs"))
  expect tab.texts(css(".witnesses small")) == ["bow", "ear", "ash"]
}

test "a ribbon joins its two sounds, is as thick as its count, and leads to its pairs" {
  tab = open_with(judged)
  go_to(tab, "Correspondences")
  expect tab.texts(css("figure:first-child text")) == ["d", "t", "l", "t"]

  // On the left, d has 0 to 22 and t has 22 to 66. On the right, l has 0 to 44, with d's ribbon
  // first.
  t_to_l = css("figure:first-child path.regular")
  expect tab.attribute(t_to_l, "stroke-width") == "30"
  expect tab.attribute(t_to_l, "d") == "M 50 39 C 130 39 130 27 210 27"
  tab.fire_event(t_to_l, "click")
  expect tab.texts(css(".witnesses small")) == ["bow", "ear", "ash"]
}

test "with no accepted pair there's no drawing, and the table says why" {
  tab = open_with(["sky bi mu"])
  go_to(tab, "Correspondences")
  expect tab.count(css("figure")) == 0
  expect tab.is_visible("Nothing yet. Rule a pair related, and its sounds are counted here.")
}
