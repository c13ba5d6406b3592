import ../rules/examples { comparison_of, from_spaced_rows, lexicon_of, row }
import ./history { Law, Origin }

test "verdicts and laws are marked against the history" {
  made = from_spaced_rows([
    "bow ta l related",
    "ear tu lu related",
    "tea ti li related",
    "ash to lo",
    "sky bi mu unrelated",
  ])
  var origins = Map<Int, Origin>()
  for id, word in made.words {
    root = if word.form == "mu" { "another" } else { word.meaning() }
    origins[id] = Origin { root, is_loan: word.form == "li" }
  }

  laws: List<Law> = [
    Law { place: :first_consonant, ancestor: "d", outcomes: ["t", "l"] },
    Law { place: :first_vowel, ancestor: "a", outcomes: ["a", "∅"] },
  ]
  marked = of(History { origins, laws }, comparison_of(made), lexicon_of(made), 0, 1)
  expect (marked.right, marked.relatives_found, marked.relatives) == (3, 2, 3)
  expect marked.mistakes == [Mistake { pair: row(2), given: :related, truth: :borrowed }]
  expect marked.laws.map(law => (law.shown.right, law.is_found))
    == [(some("l"), true), (none, false)]
}
