// Has the languages 0 and 1, and the words 2 to 5, which take turns between them.
fn two_by_two() -> Study {
  var study = Study()
  for name in ["Ama", "Bele"] {
    _ = study.add_language(Language { name, prefixes: "", sounds: "" })
  }

  for i, form in ["ta", "la", "ki", "si"] {
    _ = study.add_word(Word { language: i % 2, form, meanings: ["thing"] })
  }

  study
}

const first = Pair { left: 2, right: 3 }
const second = Pair { left: 4, right: 5 }

test "a new verdict replaces the old one, and becomes the latest" {
  var study = two_by_two()
  study.rule(first, Ruling { verdict: :related })
  study.rule(second, Ruling { verdict: :related })
  study.rule(first, Ruling { verdict: :unrelated })
  expect study.rulings.map((pair, ruling) => (pair, ruling.verdict))
    == [(second, :related), (first, :unrelated)]
}

test "both words of a borrowed pair are loans, until one is named" {
  var study = two_by_two()
  study.rule(first, Ruling { verdict: :borrowed })
  study.rule(second, Ruling { verdict: :borrowed, loan: :right })
  expect study.direct_loans() == Set.of([2, 3, 5])
}

test "removing a word or a language takes its verdicts with it" {
  var study = two_by_two()
  for pair in [first, second] { study.rule(pair, Ruling { verdict: :related }) }
  study.remove_word(3)
  study.rule(first, Ruling { verdict: :related })
  expect study.rulings.keys() == [second]
  study.remove_language(0)
  expect study.rulings.is_empty() and study.words.keys() == [5]
}

test "a study reads back from JSON, unless a verdict names a missing word" {
  var study = two_by_two()
  study.rule(first, Ruling { verdict: :related })
  saved = json.encode(study)
  expect json.try_decode<Study>(saved) == study
  expect json.try_decode<Study>(saved.replace(`"left":2`, `"left":9`)) is none
}

test "a study that's new is left alone by an upgrade, whatever colons it has" {
  var study = two_by_two()
  for form in ["e-ka:lat", "bi-kalat"] {
    _ = study.add_word(Word { language: 0, form, meanings: ["book"] })
  }

  study.rule(Pair { left: 6, right: 3 }, Ruling { verdict: :borrowed })
  var reopened = json.decode<Study>(json.encode(study))
  reopened.upgrade()
  expect reopened == study
}

test "an upgrade drops the links of a stem that had changed, or whose prefix is no longer guessed" {
  (form, seen_key, expected) = each(
    ("ta:b", "t a b", "t aː b"),
    ("ta:b", "d a b", "d a b"),
    ("ma:tu", "t u", "t u"),
    ("bo:tu:", "t u", "t uː"),
  )
  var study = Study { ..two_by_two(), reads_colons: false }
  study.change_language(0, Language { name: "Ama", prefixes: "ma bo:", sounds: "" })
  study.change_word(2, form, ["thing"])
  study.rule(first, Ruling { verdict: :related, seen: Seen { left_stem: seen_key } })
  study.upgrade()
  expect study.rulings[first].seen.left_stem == expected
}
