import test_tabs { css }
import ../driving { go_to, open_with, rows_of }

with test_tabs

const judged: List<Text> = [
  "bow ta la related", "ear tu lu related", "ash ti li related", "tea to to related",
  "sky du lu related", "oil ta ta borrowed",
]

test "the rows give each count, and lead to its pairs" {
  tab = open_with(judged)
  go_to(tab, "Correspondences")
  expect rows_of(tab, 6)[..4] == [
    "C1 First consonant|d|l|1 pair|Seen once|du ~ lu",
    "C1 First consonant|t|l|3 pairs|Regular|ta ~ la",
    "C1 First consonant|t|t|1 pair|Seen once|to ~ to",
    "V1 First vowel|a|a|1 pair|Seen once|ta ~ la",
  ]
  tab.click(css("td button", text: "3 pairs"))
  expect tab.texts(css(".witnesses small")) == ["bow", "ear", "ash"]
}

test "a ribbon joins its two sounds, is as thick as its count, and leads to its pairs" {
  tab = open_with(judged)
  go_to(tab, "Correspondences")
  expect tab.texts(css("figure:first-child text")) == ["d", "t", "l", "t"]

  // On the left, d has 0 to 24 and t has 24 to 62. On the right, l has 0 to 38, and d's ribbon
  // comes first. A pair is 6 thick, and a bundle of ribbons has 7 clear on each side.
  t_to_l = css("figure:first-child path.regular")
  expect tab.attribute(t_to_l, "stroke-width") == "18"
  expect tab.attribute(t_to_l, "d") == "M 50 40 C 130 40 130 22 210 22"
  tab.fire_event(t_to_l, "click")
  expect tab.texts(css(".witnesses small")) == ["bow", "ear", "ash"]
}

test "with no accepted pair there's no drawing, and the table says why" {
  tab = open_with(["sky bi mu"])
  go_to(tab, "Correspondences")
  expect tab.count(css("figure")) == 0
  expect tab.is_visible("Nothing yet. Rule a pair related, and its sounds are counted here.")
}
