// Drawn studies from before the present reading of words. The earlier stems were taken from the
// page as it was then, for a language with the prefixes "n ma" and the sounds "ndʒ mb".
import json
import ./examples { from_spaced_rows, lexicon_of, row }
import ./study { Language, Ruling, Seen, Study }

table Form      | text: Str  | earlier: Str | without_colons: Str | stem: Str {
  die           | "ku-f-a"   | "a"          | "a"                 | "f a"
  die_plural    | "ma-f-a"   | "a"          | "a"                 | "f a"
  die_numbered  | "ku-p-a2"  | "a"          | "a"                 | "p a"
  give          | "-p-a"     | "a"          | "a"                 | "p a"
  long_give     | "-p-a:"    | "aː"         | "a"                 | "p aː"
  vowel         | "mu-a"     | "a"          | "a"                 | "a"
  tied          | "nd͡ʒam"    | "d͡ʒ a m"     | "d͡ʒ a m"            | "nd͡ʒ a m"
  tied_plural   | "ba-d͡ʒam"  | "d͡ʒ a m"     | "d͡ʒ a m"            | "d͡ʒ a m"
  raised        | "maᵐba"    | "m aᵐ b a"   | "m aᵐ b a"          | "ᵐb a"
  raised_plural | "bi-maᵐba" | "m aᵐ b a"   | "m aᵐ b a"          | "m a ᵐb a"
  shifted       | "-b-nd͡ʒa"  | "n d͡ʒ a"     | "n d͡ʒ a"            | "b nd͡ʒ a"
}

data Listed { form: Form, is_bow: Bool, is_borrowed: Bool }
type Listing = List<Listed> where it.size <= 5

fn study_with(listing: [Listed]) -> Study {
  var made = from_spaced_rows(
    listing.map(
      it => "{if it.is_bow { "bow" } else { "ash" }} {it.form.text} lom {if it.is_borrowed { "borrowed" } else { "related" }}"
    )
  )
  made.change_language(0, Language { name: "Ama", prefixes: "n ma", sounds: "ndʒ mb" })
  for id in copy made.kept_loans { made.clear_kept_loan(id) }
  made
}

// An earlier version saved none of the later versions' flags.
fn opened_as_older(made: Study, read_colons: Bool) -> Study {
  (kept, _) = json.encode(made).cut_text(`,"reads_colons"`)
  var opened = json.decode<Study>("{kept},\"reads_colons\":{read_colons}}")
  opened.upgrade()
  opened
}

fn Form.stem_then(self, read_colons: Bool) -> Str {
  if read_colons { @earlier } else { @without_colons }
}

fn are_twins(a: Listed, b: Listed, stem_of: fn(Form) -> Text) -> Bool {
  a.is_bow == b.is_bow
    and stem_of(a.form) == stem_of(b.form)
    and a.form.text.ends_with("2") == b.form.text.ends_with("2")
}

test "an older study keeps every word, verdict and loan, and just the parted loans are marked" (
  listing: Listing,
  read_colons: Bool,
) {
  made = study_with(listing)
  opened = opened_as_older(made, read_colons)
  expect opened.words == made.words and opened.languages == made.languages
  expect opened.rulings == made.rulings

  words = lexicon_of(opened)
  for i, listed in listing {
    expect words.left[row(i).left].stem_key == listed.form.stem
    loans = listing.filter(it => it.is_borrowed)
    twins_then =
      loans.filter(it => are_twins(it, listed, form => Text(form.stem_then(read_colons))))
    twins_now = loans.filter(it => are_twins(it, listed, form => Text(form.stem)))
    expect words.loans_and_compared_twins(opened).has(row(i).left)
      == (twins_then.size + twins_now.size > 0)
    expect opened.parted_loans.has(row(i).left)
      == (not listed.is_borrowed and twins_then.any(it => not twins_now.has(it)))
  }

  // It's upgraded only once, so a loan that's cleared stays cleared.
  var cleared = copy opened
  for id in opened.kept_loans { cleared.clear_kept_loan(id) }
  var reopened = json.decode<Study>(json.encode(cleared))
  reopened.upgrade()
  expect reopened == cleared
}

test "an older alignment is kept just where each sound is still in its place" {
  (form, read_colons) = (each(Form.all), each(true, false))
  var made = study_with([Listed { form, is_bow: true, is_borrowed: false }])
  seen = Seen { left_stem: form.stem_then(read_colons), right_stem: "l o m" }
  made.rule(row(0), Ruling { verdict: :related, seen })
  is_kept = opened_as_older(made, read_colons).rulings[row(0)].seen.left_stem == form.stem
  expect is_kept == (form is :vowel | :tied_plural | :raised_plural)
}
