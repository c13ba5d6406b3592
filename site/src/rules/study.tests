// Has the languages 0 and 1, and the words 2 to 5, which take turns between them.
fn two_by_two() -> Study {
  var study = Study()
  for name in ["Ama", "Bele"] {
    _ = study.add_language(Language { name, prefixes: "", sounds: "" })
  }

  for i, form in ["ta", "la", "ki", "si"] {
    _ = study.add_word(Word { language: i % 2, form, meanings: ["thing"] })
  }

  study
}

const first = Pair { left: 2, right: 3 }
const second = Pair { left: 4, right: 5 }

test "a new verdict replaces the old one, and becomes the latest" {
  var study = two_by_two()
  study.rule(first, Ruling { verdict: :related })
  study.rule(second, Ruling { verdict: :related })
  study.rule(first, Ruling { verdict: :unrelated })
  expect study.rulings.map((pair, ruling) => (pair, ruling.verdict))
    == [(second, :related), (first, :unrelated)]
}

test "both words of a borrowed pair are loans, until one is named" {
  var study = two_by_two()
  study.rule(first, Ruling { verdict: :borrowed })
  study.rule(second, Ruling { verdict: :borrowed, loan: :right })
  expect study.direct_loans() == Set.of([2, 3, 5])
}

test "removing a word or a language takes its verdicts with it" {
  var study = two_by_two()
  for pair in [first, second] { study.rule(pair, Ruling { verdict: :related }) }
  study.remove_word(3)
  study.rule(first, Ruling { verdict: :related })
  expect study.rulings.keys() == [second]
  study.remove_language(0)
  expect study.rulings.is_empty() and study.words.keys() == [5]
}

test "a study reads back from JSON, unless a verdict names a missing word" {
  var study = two_by_two()
  study.rule(first, Ruling { verdict: :related })
  saved = json.encode(study)
  expect json.try_decode<Study>(saved) == study
  expect json.try_decode<Study>(saved.replace(`"left":2`, `"left":9`)) is none
}
