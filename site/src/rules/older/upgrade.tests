// Studies that earlier versions saved. Some are drawn, and some are opened in the page.
import json
import test_tabs { BrowserTab, css, open_tab }
import ../../driving { downloaded, go_to, open_backup, rows_of }
import ../../state/notebook { Notebook }
import ../examples { comparison_of, from_spaced_rows, lexicon_of, row }
import ../study { Language, Ruling, Seen, Study }

// The earlier stems were taken from the page as it was then, for a language with the prefixes
// "n ma" and the sounds "ndʒ mb".
table Form      | text: Str  | earlier: Str | without_colons: Str | stem: Str {
  die           | "ku-f-a"   | "a"          | "a"                 | "f a"
  die_plural    | "ma-f-a"   | "a"          | "a"                 | "f a"
  die_numbered  | "ku-p-a2"  | "a"          | "a"                 | "p a"
  give          | "-p-a"     | "a"          | "a"                 | "p a"
  long_give     | "-p-a:"    | "aː"         | "a"                 | "p aː"
  vowel         | "mu-a"     | "a"          | "a"                 | "a"
  tied          | "nd͡ʒam"    | "d͡ʒ a m"     | "d͡ʒ a m"            | "nd͡ʒ a m"
  tied_plural   | "ba-d͡ʒam"  | "d͡ʒ a m"     | "d͡ʒ a m"            | "d͡ʒ a m"
  raised        | "maᵐba"    | "m aᵐ b a"   | "m aᵐ b a"          | "ᵐb a"
  raised_plural | "bi-maᵐba" | "m aᵐ b a"   | "m aᵐ b a"          | "m a ᵐb a"
  shifted       | "-b-nd͡ʒa"  | "n d͡ʒ a"     | "n d͡ʒ a"            | "b nd͡ʒ a"
}

data Listed { form: Form, is_bow: Bool, is_borrowed: Bool }
type Listing = List<Listed> where it.size <= 5

fn study_with(listing: [Listed]) -> Study {
  var made = from_spaced_rows(
    listing.map(
      it => "{if it.is_bow { "bow" } else { "ash" }} {it.form.text} lom {if it.is_borrowed { "borrowed" } else { "related" }}"
    )
  )
  made.change_language(0, Language { name: "Ama", prefixes: "n ma", sounds: "ndʒ mb" })
  for id in copy made.kept_loans { made.clear_kept_loan(id) }
  made
}

fn open_saved(saved: Str) -> Study {
  var found = json.decode<Study>(saved)
  found.upgrade()
  found
}

// An earlier version saved none of the later versions' flags.
fn opened_as_older(made: Study, read_colons: Bool) -> Study {
  (kept, _) = json.encode(made).cut_text(`,"reads_colons"`)
  open_saved("{kept},\"reads_colons\":{read_colons}}")
}

fn Form.stem_then(self, read_colons: Bool) -> Str {
  if read_colons { @earlier } else { @without_colons }
}

fn are_twins(a: Listed, b: Listed, stem_of: fn(Form) -> Text) -> Bool {
  a.is_bow == b.is_bow
    and stem_of(a.form) == stem_of(b.form)
    and a.form.text.ends_with("2") == b.form.text.ends_with("2")
}

test "an older study keeps every word, verdict and loan, and just the parted loans are marked" (
  listing: Listing,
  read_colons: Bool,
) {
  made = study_with(listing)
  opened = opened_as_older(made, read_colons)
  expect opened.words == made.words and opened.languages == made.languages
  expect opened.rulings == made.rulings

  words = lexicon_of(opened)
  for i, listed in listing {
    expect words.left[row(i).left].stem_key == listed.form.stem
    loans = listing.filter(it => it.is_borrowed)
    twins_then =
      loans.filter(it => are_twins(it, listed, form => Text(form.stem_then(read_colons))))
    twins_now = loans.filter(it => are_twins(it, listed, form => Text(form.stem)))
    expect words.loans_and_compared_twins(opened).has(row(i).left)
      == (twins_then.size + twins_now.size > 0)
    expect opened.parted_loans.has(row(i).left)
      == (not listed.is_borrowed and twins_then.any(it => not twins_now.has(it)))
  }

  // It's upgraded only once, so a loan that's cleared stays cleared.
  var cleared = copy opened
  for id in opened.kept_loans { cleared.clear_kept_loan(id) }
  expect open_saved(json.encode(cleared)) == cleared
}

test "an older alignment is kept just where each sound is still in its place" {
  (form, read_colons) = (each(Form.all), each(true, false))
  var made = study_with([Listed { form, is_bow: true, is_borrowed: false }])
  seen = Seen { left_stem: form.stem_then(read_colons), right_stem: "l o m" }
  made.rule(row(0), Ruling { verdict: :related, seen })
  is_kept = opened_as_older(made, read_colons).rulings[row(0)].seen.left_stem == form.stem
  expect is_kept == (form is :vowel | :tied_plural | :raised_plural)
}

test "a study that's new is left alone by an upgrade, whatever colons it has" {
  made = from_spaced_rows(["book e-ka:lat la borrowed", "book bi-kalat si"])
  expect open_saved(json.encode(made)) == made
}

test "an upgrade drops the links of a stem that had changed, or whose prefix is no longer guessed" {
  (form, seen_key, expected) = each(
    ("ta:b", "t a b", "t aː b"),
    ("ta:b", "d a b", "d a b"),
    ("ma:tu", "t u", "t u"),
    ("bo:tu:", "t u", "t uː"),
  )
  var made = from_spaced_rows(["thing {form} la"])
  made.change_language(0, Language { name: "Ama", prefixes: "ma bo:", sounds: "" })
  made.rule(row(0), Ruling { verdict: :related, seen: Seen { left_stem: seen_key } })
  expect opened_as_older(made, false).rulings[row(0)].seen.left_stem == expected
}

// The first two sounds of `form` were lined up by hand with those of "la", and it had that key.
fn accepted_by_hand(form: Str, key: Text) -> Study {
  var made = from_spaced_rows(["ear {form} la"])
  links = [Link { left: 0, right: 0 }, Link { left: 1, right: 1 }]
  made.rule(row(0), Ruling {
    verdict: :related,
    seen: Seen { left_stem: key, right_stem: "l a", links },
  })

  made
}

fn columns_in(made: Study) -> List<Text> {
  comparison_of(made).table.cells.keys().map(shown => shown.label())
}

test "an alignment that was saved under a lookalike is kept, whichever version saved it last" {
  made = accepted_by_hand("kεta", "k ε t a")
  opened =
    each(opened_as_older(made, false), opened_as_older(made, true), open_saved(json.encode(made)))
  expect columns_in(opened) == ["k : l", "ɛ : a", "t : ∅", "a : ∅"]
}

test "so is one that was saved with a tone in its key, once its word is corrected back" {
  var opened = open_saved(json.encode(accepted_by_hand("-mu", "ý a l a")))
  opened.change_word(row(0).left, "ýala", ["ear"])
  expect columns_in(opened) == ["y : l", "a : a", "l : ∅", "a : ∅"]
}

test "a present key is left alone, even if its accents would be read another way in it" {
  form = "r\u{30c}\u{200b}\u{325}a"
  key = Spelling("", "").take_apart(form).stem_key()
  expect stems.respelled_keys([key]).has(key)
  made = accepted_by_hand(form, key)
  expect open_saved(json.encode(made)) == made
}

// e-ka:lat is a loan, and bi-kalat was read as its plural. ka:ta ~ la: was lined up by hand.
const old_study = [
  `{"languages":[[0,{"name":"Ama","prefixes":"","sounds":"aa"}],`,
  `[1,{"name":"Bele","prefixes":"","sounds":"aa"}]],"words":[`,
  `[2,{"language":0,"form":"e-ka:lat","meanings":["letter","book"]}],`,
  `[3,{"language":1,"form":"kalata","meanings":["letter"]}],`,
  `[4,{"language":0,"form":"bi-kalat","meanings":["paper","book"]}],`,
  `[5,{"language":1,"form":"ma-karad","meanings":["paper"]}],`,
  `[6,{"language":0,"form":"ka:ta","meanings":["ear"]}],`,
  `[7,{"language":1,"form":"la:","meanings":["ear"]}]],"rulings":[`,
  `[{"left":2,"right":3},{"verdict":"borrowed"}],[{"left":4,"right":5},{"verdict":"related"}],`,
  `[{"left":6,"right":7},{"verdict":"related","seen":{"left_stem":"k a t a","right_stem":"l a",`,
  `"links":[{"left":2,"right":0},{"left":3,"right":1}]}}]],"next_id":8}`,
].join("")

type Source = browser | backup

fn open_old_study(source: Source, saved: Str = old_study) -> BrowserTab {
  tab = open_tab("/")
  if source == :browser {
    practice = json.encode(Notebook().practice)
    tab.store(
      :unsent,
      "notebook",
      "\{\"own\":{saved},\"practice\":{practice},\"is_practising\":false}",
    )
    tab.reload()
  } else {
    open_backup(tab, saved)
  }

  tab
}

test "words with colons keep their verdicts, their alignments and their loans" with test_tabs {
  set_time_limit(2m)
  tab = open_old_study(each(Source.all))
  expect tab.texts(css("[role=tab]")).has("Verdicts 3")
  expect tab.texts(css(".tally")) == ["k : ∅ 1", "aː : ∅ 1", "t : l 1", "a : aː 1"]

  // The plural is cleared for good, like any other that's been parted.
  go_to(tab, "Words")
  tab.click("Edit bi-kalat in Ama")
  tab.click("It isn't a loan")
  tab.reload()
  expect tab.texts(css(".tally")).has("l : r 1")
}

test "an old study's verdicts are gathered into sets, without its loans" with test_tabs {
  set_time_limit(2m)
  tab = open_old_study(each(Source.all))
  go_to(tab, "Sets")
  expect tab.texts(css(".sets tbody td")) == ["ear", "ka:ta", "la:"]
  expect tab.texts(css(".figures > *")) == ["100%", "1 shared", "0 different", "0 open"]
}

// ku-f-a and -p-a had the stem a. So had ku-l-a and ku-m-a, which made one the other's plural.
const cut_study = [
  `{"languages":[[0,{"name":"Ama","prefixes":"","sounds":"aa"}],`,
  `[1,{"name":"Bele","prefixes":"","sounds":"aa"}]],"words":[`,
  `[2,{"language":0,"form":"ku-f-a","meanings":["die"]}],`,
  `[3,{"language":1,"form":"-p-a","meanings":["die"]}],`,
  `[4,{"language":0,"form":"-taᵐba","meanings":["ear"]}],`,
  `[5,{"language":1,"form":"-tab","meanings":["ear"]}],`,
  `[6,{"language":0,"form":"ku-l-a","meanings":["buy"]}],`,
  `[7,{"language":1,"form":"-la","meanings":["buy"]}],`,
  `[8,{"language":0,"form":"ku-m-a","meanings":["pay","buy"]}],`,
  `[9,{"language":1,"form":"-ma","meanings":["pay"]}]],"rulings":[`,
  `[{"left":2,"right":3},{"verdict":"related","seen":{"left_stem":"a","right_stem":"a",`,
  `"links":[{"left":0,"right":0}]}}],`,
  `[{"left":4,"right":5},{"verdict":"related","seen":{"left_stem":"t aᵐ b a","right_stem":"t a b",`,
  `"links":[{"left":0,"right":0},{"left":1,"right":1},{"left":2,"right":2}]}}],`,
  `[{"left":6,"right":7},{"verdict":"borrowed"}],[{"left":8,"right":9},{"verdict":"related"}]],`,
  `"next_id":10,"reads_colons":true}`,
].join("")

test "words that were cut wrongly are read anew, and keep their verdicts and their loans"
    with test_tabs {
  set_time_limit(2m)
  tab = open_old_study(each(Source.all), saved: cut_study)
  go_to(tab, "Verdicts")
  expect rows_of(tab, 4).sorted() == [
    "buy|ku-la|la|Borrowed", "die|ku-fa|pa|Related", "ear|taᵐba|tab|Related",
    "pay|ku-ma|ma|Related",
  ]
  go_to(tab, "Correspondences")
  expect rows_of(tab, 4).sorted() == [
    "C1 First consonant|f|p|1 pair", "C1 First consonant|t|t|1 pair",
    "C2 Later consonants|ᵐb|b|1 pair", "V1 First vowel|a|a|2 pairs", "V2 Later vowels|a|∅|1 pair",
  ]
}

// -ta:ᵐba was read as t aᵐ b a, and its t and aᵐ were lined up by hand with the two sounds of -ba.
const raised_study = [
  `{"languages":[[0,{"name":"Ama","prefixes":"","sounds":"aa"}],`,
  `[1,{"name":"Bele","prefixes":"","sounds":"aa"}]],"words":[`,
  `[2,{"language":0,"form":"-ta:ᵐba","meanings":["ear"]}],`,
  `[3,{"language":1,"form":"-ba","meanings":["ear"]}]],"rulings":[`,
  `[{"left":2,"right":3},{"verdict":"related","seen":{"left_stem":"t aᵐ b a","right_stem":"b a",`,
  `"links":[{"left":0,"right":0},{"left":1,"right":1}]}}]],"next_id":4}`,
].join("")

test "an alignment outlasts both a colon's and a raised nasal's new reading, and a new backup"
    with test_tabs {
  set_time_limit(2m)
  table: List<Text> = ["t : b 1", "aː : a 1", "ᵐb : ∅ 1", "a : ∅ 1"]
  tab = open_old_study(each(Source.all), saved: raised_study)
  expect tab.texts(css(".tally")) == table
  other = open_tab("/", browser: "another")
  open_backup(other, downloaded(tab, "Back up my lists and verdicts"))
  expect other.texts(css(".tally")) == table
}
