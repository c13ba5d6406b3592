import test_tabs { BrowserTab, css }
import ../driving {
  go_to, heading, judge, open_pasted, open_with, paste_rows, pick, pills, queue, rows_of,
}

with test_tabs

const four_rows: List<Text> = [
  "ear,mu-tam,e-lam", "bow,-tik,-lik", "egg,-kim,-kim", "net,-sak,-sak",
]

const sun = "sun,mu-ták,e-lak"

const both_as_expected: List<Text> = [
  "From Ama, expect l a k in Bele as expected",
  "From Bele, expect t a k in Ama as expected",
]

const only_the_vowel: List<Text> = [
  "From Ama, expect ? a ? in Bele",
  "From Bele, expect ? a ? in Ama",
]

fn accept(tab: BrowserTab, rows: [Text]) {
  for row in rows { judge(tab, row.cut(',').0, "Related") }
}

// Pastes these rows and one for "sun", and accepts all but that one.
fn open_accepted(rows: [Text], last: Text) -> BrowserTab {
  tab = open_pasted(rows + [last])
  accept(tab, rows)
  tab
}

fn shown_lines(tab: BrowserTab) -> List<Text> { tab.texts(css(".expected p")) }

fn lines_for_sun(tab: BrowserTab) -> List<Text> {
  go_to(tab, "Queue")
  pick(tab, "sun")
  expect heading(tab) == "‘sun’"
  shown_lines(tab)
}

fn witnesses(tab: BrowserTab) -> List<Text> { tab.texts(css(".witnesses small")) }

test "the lines come with the verdicts, and a sound opens the pairs that it comes from" {
  set_time_limit(2m)
  tab = open_pasted(four_rows + [sun])
  expect lines_for_sun(tab).is_empty()
  accept(tab, four_rows)
  expect lines_for_sun(tab) == both_as_expected
  tab.click("l, expected from sound 1 in Ama")
  expect witnesses(tab) == ["ear", "bow"]
}

test "a line says what's expected, whatever the other word has" {
  set_time_limit(2m)
  tab = open_accepted(four_rows, "sun,-tak,-dom")
  expect lines_for_sun(tab) == ["From Ama, expect l a k in Bele", "From Bele, expect ? ? m in Ama"]
  expect tab.texts(css(".expected button")) == ["l", "a", "k", "m"]
  tab.click("m, expected from sound 3 in Bele")
  expect witnesses(tab) == ["ear", "egg"]
}

test "the lines follow a withdrawal and Undo" {
  set_time_limit(2m)
  tab = open_accepted(four_rows, sun)
  go_to(tab, "Verdicts")
  tab.click("Withdraw the verdict on -tik and -lik")
  expect lines_for_sun(tab) == only_the_vowel
  tab.click("Undo")
  expect lines_for_sun(tab) == both_as_expected
}

test "a loss is shown as ∅, which opens its pairs" {
  set_time_limit(2m)
  tab = open_accepted(
    ["ear,-tama,-lam", "bow,-tika,-lik", "egg,-kima,-kim", "net,-saka,-sak"],
    "sun,-taka,-lak",
  )
  expect lines_for_sun(tab)
    == ["From Ama, expect l a k ∅ in Bele as expected", "From Bele, expect t a k in Ama"]
  tab.click("∅, expected from sound 4 in Ama")
  expect witnesses(tab) == ["ear", "bow", "egg", "net"]
}

test "a tie gives ?, until one more root settles it" {
  set_time_limit(2m)
  tab = open_accepted(four_rows, sun)
  tying: List<Text> = ["dog,-lum,-lum", "pot,-lus,-lus"]
  paste_rows(tab, tying)
  accept(tab, tying)
  expect lines_for_sun(tab) == [both_as_expected[0], "From Bele, expect ? a k in Ama"]
  paste_rows(tab, ["fat,-tos,-los"])
  judge(tab, "fat", "Related")
  expect lines_for_sun(tab) == both_as_expected
}

test "a sound of several letters is expected whole" {
  set_time_limit(2m)
  tab = open_accepted(["ear,-mbam,-mam", "bow,-mbik,-mik"] + four_rows[2..], "sun,-mbim,-mim")
  expect lines_for_sun(tab)
    == ["From Ama, expect m i m in Bele as expected", "From Bele, expect mb i m in Ama as expected"]
  expect tab.texts(css(".expected p:last-child button")) == ["mb", "i", "m"]
}

test "two pairs with one root lead to no expectation" {
  set_time_limit(2m)
  tab = open_accepted([four_rows[0], "oil,-tam2,-lam2"] + four_rows[2..], sun)
  expect lines_for_sun(tab) == only_the_vowel
  go_to(tab, "Correspondences")
  expect rows_of(tab, 4).has("C1 First consonant|t|l|2 pairs, 1 root")
}

const accepted: List<Text> = [
  "ear mu-tam e-lam related",
  "bow -tik -lik related",
  "egg -kim -kim related",
  "net -sak -sak related",
]

test "an accepted pair's card has lines too, and the pair is no evidence for them" {
  tab = open_with(accepted + ["sun mu-ták e-lak related", "dog -tus -lus related"])
  go_to(tab, "Verdicts")
  tab.click("sun")
  expect shown_lines(tab) == both_as_expected
  tab.click("l, expected from sound 1 in Ama")
  expect witnesses(tab) == ["ear", "bow", "dog"]
  tab.click(css(".witnesses small", text: "bow"))
  expect shown_lines(tab) == ["From Ama, expect l ? k in Bele", "From Bele, expect t ? k in Ama"]
}

test "lining the pair up by hand doesn't change the lines, even once it's accepted that way" {
  tab = open_with(accepted + ["sun mu-ták e-lak"])
  for sound in ["t, sound 1 in Ama", "k, sound 3 in Bele"] { tab.click(sound) }
  expect tab.is_visible("Put it back") and shown_lines(tab) == both_as_expected
  tab.click("Related")
  go_to(tab, "Verdicts")
  tab.click("sun")
  expect pills(tab).size == 5 and shown_lines(tab) == both_as_expected
}

test "the lines follow a correction to the card's word, or to one that's behind them" {
  tab = open_with(accepted + ["sun mu-ták e-lak"])
  tab.click("Edit e-lak in Bele")
  tab.type("Word", "e-lik")
  tab.click("Save")
  expect shown_lines(tab) == ["From Ama, expect ? a ? in Bele"]
  tab.click("Undo")
  expect lines_for_sun(tab) == both_as_expected

  go_to(tab, "Words")
  tab.click("Edit -lik in Bele")
  tab.type("Word", "-dik")
  tab.click("Save")
  expect lines_for_sun(tab) == ["From Ama, expect ? a k in Bele", "From Bele, expect ? a k in Ama"]
}

fn figures(tab: BrowserTab) -> List<Text> {
  queue(tab) + pills(tab) + tab.texts(css(".queue .score, .tally, .fit b"))
}

test "looking into a line saves nothing, and changes no count, fit or order" {
  tab = open_with(accepted + ["sun mu-ták e-lak", "sky -tam -dom", "oil -kis -kis"])
  (stored, before) = (tab.stored(:unsent, "notebook"), figures(tab))
  expect stored is not none
  tab.click("l, expected from sound 1 in Ama")
  tab.click("Close")
  expect tab.stored(:unsent, "notebook") == stored and figures(tab) == before
}

test "on a phone, long lines wrap, and short ones don't move the buttons" {
  set_time_limit(2m)
  tab = open_with(accepted + ["sun mu-ták e-lak", "sky -bo -nu", "oil -ta{"mk".repeat(18)} -lak"])
  tab.resize(375, 700)
  expect lines_for_sun(tab) == both_as_expected
  room = tab.bounding_box(css(".expected")).height
  pick(tab, "sky")
  expect shown_lines(tab).is_empty() and tab.bounding_box(css(".expected")).height == room

  pick(tab, "oil")
  expect tab.count(css(".expected p:first-child .partner")) == 38
  expect not tab.overflows_horizontally(css(".expected"))
  expect not tab.overflows_horizontally(css("html"))
}
