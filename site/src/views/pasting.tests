import test_tabs { css, open_tab }
import ../driving { go_to, heading, open_pasted, paste_lists, pills, queue, rows_of }

with test_tabs

const lists = "meaning\tAma\tBele\near\tmatúmba\tilúm\nbow\ttak\tlag"

test "pasted lists are previewed, and then compared" {
  tab = open_tab("/")
  tab.click("Paste word lists")
  expect tab.is_disabled("Add to my lists")
  tab.type("Word lists", lists)
  expect tab.texts(css(".previews small")) == ["2 new words", "2 new words"]
  expect tab.texts(css(".previews li:first-child .pieces > *"))
    == ["ma-", "t", "ú", "mb", "a", "t", "a", "k"]
  tab.click("Add to my lists")
  expect tab.is_visible("Added 4 words.") and queue(tab) == ["bow", "ear"]
  tab.click("Later")
  expect tab.texts(css(".pair .prefix small")) == ["guessed", "guessed"]
}

test "the practice family and one's own lists keep their own verdicts" {
  tab = open_tab("/")
  tab.click("Related")
  practice = heading(tab)
  paste_lists(tab, lists)
  expect tab.count(css(".tally")) == 0
  tab.click("Unrelated")
  tab.click("Practice family")
  expect heading(tab) == practice and tab.count(css(".tally")) == 4
  tab.click("My word lists")
  expect queue(tab) == ["ear"]
}

test "lists can come one language at a time, and the latest are compared" {
  tab = open_tab("/")
  tab.click("My word lists")
  expect tab.is_visible("Bring your own words")
  paste_lists(tab, "meaning,Ama\near,tu")
  expect tab.is_visible("Ama needs a partner")
  paste_lists(tab, "meaning,Bele\nEar,lu")
  expect heading(tab) == "‘ear’"
  paste_lists(tab, "meaning,Cho,Bele\near,ru,lu")
  expect tab.texts(css(".word strong")) == ["Bele", "Cho"]
}

test "a plural that's pasted later doesn't make one word count twice" {
  tab = open_tab("/")
  paste_lists(tab, "meaning,A,B\nbow,mu-tak,e-lag\nash,tom,lom")
  paste_lists(tab, "meaning,A\nbow,mi-tak")
  expect tab.is_visible("Added 0 words.") and queue(tab) == ["ash", "bow"]
  tab.click("Later")
  tab.click("Related")
  expect heading(tab) == "‘ash’" and pills(tab) == ["1× seen", "new", "new"]
}

test "a loan's plural can't be pasted in after it" {
  tab = open_tab("/")
  paste_lists(tab, "meaning,A,B\nbook,e-kalat,kalad")
  tab.click("Borrowed")
  paste_lists(tab, "meaning,A,B\nbook,bi-kalat,mi-kalad")
  expect tab.is_visible("Added 0 words.") and tab.is_visible("The queue is empty")
}

test "the preview counts the words that a meaning already has" {
  tab = open_tab("/")
  paste_lists(tab, "meaning,Ama\nnoun,bu/du/fu/gu/hu/ku/lu/mu/nu/pu/su/tu")
  tab.click("Paste word lists")
  tab.type("Word lists", "meaning,Ama\nnoun,zu")
  expect tab.has_text(css(".problems li"), "Ama has 13 words")
    and tab.is_disabled("Add to my lists")
}

test "a draft outlasts the dialog, and its problems are shown" {
  tab = open_tab("/")
  tab.click("Paste word lists")
  tab.type("Word lists", "meaning,Ama\n,tu")
  tab.press("escape")
  tab.click("Paste word lists")
  expect tab.texts(css(".problems li")) == ["Line 2: “tu” has no meaning, and is left out."]
  expect tab.is_disabled("Add to my lists")
}

test "a file can be dropped in place of pasting" {
  tab = open_tab("/")
  tab.click("Paste word lists")
  tab.add_file("words.csv", "text/csv", "\u{feff}meaning;Ama;Bele\r\near;tu;lu\r\n".bytes)
  tab.drop_files(css(".drop-zone"), ["words.csv"])
  tab.click("Add to my lists")
  expect queue(tab) == ["ear"]
}

test "a loan's plural doesn't count under another of its meanings" {
  tab = open_tab("/")
  paste_lists(tab, "meaning,A,B\nbook,e-kalat / bi-kalat,kalat\npaper,bi-kalat,garad")
  expect heading(tab) == "‘book’"
  tab.click("Borrowed")
  expect heading(tab) == "‘paper’"
  tab.click("Related")
  expect tab.count(css(".tally")) == 0
}

test "pasting a list again doesn't undo a correction to a prefix" {
  tab = open_tab("/")
  paste_lists(tab, "meaning,Ama,Bele\near,ma-tu,mad")
  tab.click("Edit ma-tu in Ama")
  tab.type("Word", "-matu")
  tab.click("Save")
  tab.click("Related")
  counts = tab.texts(css(".tally"))
  paste_lists(tab, "meaning,Ama,Bele\near,ma-tu,mad\nbow,mu-tak,lag")
  expect counts.has("m : m 1") and tab.texts(css(".tally")) == counts
}

test "a loan doesn't count when it's typed again with a Greek epsilon" {
  tab = open_tab("/")
  paste_lists(tab, "meaning,A,B\nbook,lɛɛta,lɛɛta\nletter,lεεta,rɛɛd")
  tab.click("Borrowed")
  expect heading(tab) == "‘letter’"
  tab.click("Related")
  expect tab.count(css(".tally")) == 0
}

test "a colon after a vowel is counted as length, and shown as it was typed" {
  (partner, vowels) = each(("-taːb", "aː : aː 1"), ("-tab", "aː : a 1"))
  tab = open_tab("/")
  paste_lists(tab, "meaning,Ama,Bele\ngoat,-ta:b,{partner}")
  expect tab.texts(css(".sounds .tile"))[2] == "a:"
  tab.click("Related")
  expect tab.texts(css(".tally")) == ["t : t 1", vowels, "b : b 1"]
}

test "a new language gets the usual sounds, and one that's already saved keeps its own" {
  tab = open_tab("/")
  paste_lists(tab, "meaning,Ama\near,-tu")
  tab.click("Settings of Ama")
  tab.type("Sounds written with several letters", "ts aa")
  tab.click("Save")
  tab.reload()
  paste_lists(tab, "meaning,Ama,Bele\nbow,-tshɑɑ,-tshɑɑ")
  expect tab.count(css(".tile[aria-label$=Ama]")) == 4
  expect tab.texts(css(".tile[aria-label$=Bele]")) == ["tsh", "ɑɑ"]
}

test "a raised nasal is counted with its consonant, and not with the vowel before it" {
  tab = open_tab("/")
  paste_lists(tab, "meaning,Ama,Bele\near,-taᵐba,-tab\nbow,-kaⁿda,-kad")
  for _ in 0..2 { tab.click("Related") }
  go_to(tab, "Correspondences")
  expect rows_of(tab, 4).sorted() == [
    "C1 First consonant|k|k|1 pair", "C1 First consonant|t|t|1 pair",
    "C2 Later consonants|ᵐb|b|1 pair", "C2 Later consonants|ⁿd|d|1 pair",
    "V1 First vowel|a|a|2 pairs", "V2 Later vowels|a|∅|2 pairs",
  ]
}

test "n/a and bare prefixes aren't words, and the preview names the prefixes" {
  tab = open_tab("/")
  rows = ["person,mu-/ba-ntu,mo-to/ba-", `head,"-tu, mu-/mi-",n/a`, "cook,lamb-/lemb-,N/A"]
  tab.click("Paste word lists")
  tab.type("Word lists", "meaning,Ama,Bele\n{rows.join("\n")}")
  expect tab.texts(css(".previews small")) == ["4 new words", "1 new word"]
  expect tab.texts(css(".problems li")) == ["These bare prefixes are left out: mu-, ba-, mi-."]
  tab.click("Add to my lists")
  expect queue(tab) == ["person"]
  go_to(tab, "Words")
  expect rows_of(tab, 3).sorted() == [
    "cook|Ama|lamb-", "cook|Ama|lemb-", "head|Ama|-tu", "person|Ama|ba-ntu", "person|Bele|mo-to",
  ]
}

test "a note that's never closed takes the rest of its cell, and no more" {
  tab = open_pasted(["ear,-tom (old / -tam,-lom"])
  go_to(tab, "Words")
  expect rows_of(tab, 3) == ["ear|Ama|-tom", "ear|Bele|-lom"]
}

test "the bare prefixes come first among the problems, so a long list doesn't hide them" {
  tab = open_tab("/")
  tab.click("Paste word lists")
  tab.type("Word lists", "meaning,Ama,Bele\n,-ta,-la\n,-ti,-li\n,-tu,-lu\nperson,mu-/ba-ntu,mo-to")
  expect tab.texts(css(".problems li")) == [
    "These bare prefixes are left out: mu-.",
    "Line 2: “-ta” has no meaning, and is left out.",
    "Line 2: “-la” has no meaning, and is left out.",
    "Line 3: “-ti” has no meaning, and is left out.",
    "Line 3: “-li” has no meaning, and is left out.",
    "And 2 more.",
  ]
}
