// Drawn sessions of pasting, correcting and judging, checked after each step against a plain model
// of README.md's rules. The model reads the words as text, and calls none of the code under test.
import ./comparison
import ./examples { comparison_of, lexicon_of, one_of, paste }
import ./expectations
import ./proposals
import ./study { Language, Loan, Pair, Ruling, Study, Verdict, Word }
import ./tallies

// Every stem is a consonant, a vowel and a consonant, so there's only one good way to line two up.
table Form  | text: Str | stem: Str {
  singular  | "mu-tak"  | "tak"
  plural    | "mi-ták"  | "tak"
  numbered  | "mi-tak2" | "tak"
  lag       | "e-lag"   | "lag"
  other_lag | "bi-lag"  | "lag"
  tom       | "o-tom"   | "tom"
  lom       | "o-lom"   | "lom"
  tuk       | "ku-tuk"  | "tuk"
}

type Meaning = bow | ash | ear

type Step =
  | paste(Meaning, Form, Form, Form)
  | correct(word: u8, Form, Meaning)
  | accept(pair: u8)
  | judge(pair: u8, Verdict, Loan)
  | borrow_from_third(word: u8, Loan)
  | withdraw(pair: u8)
  | remove(word: u8)

data Session { first: List<(Meaning, Form, Form)>, steps: List<Step> }
  where first.size <= 6 and steps.size <= 14

// Gives a verdict as the page does.
fn judge(edit made: Study, index: u8, verdict: Verdict, loan: Loan) {
  before = comparison_of(made)
  found = one_of(before.queue + before.ruled, index) else return
  ruling = before.ruling_for(found.pair, verdict, found.assessment.links, lexicon_of(made))
  made.rule(found.pair, Ruling { ..ruling, loan })
}

fn take_step(edit made: Study, step: Step) {
  match step {
    :paste(meaning, a, b, c) =>
      paste(edit made, "x,Ama,Bele,Cho\n{meaning.name},{a.text},{b.text},{c.text}")
    :correct(word, form, meaning) => if one_of(made.words.keys(), word) is some(id) {
      made.change_word(id, form.text, [meaning.name])
    }
    :accept(pair) => judge(edit made, pair, :related, :both)
    :judge(pair, verdict, loan) => judge(edit made, pair, verdict, loan)
    :borrow_from_third(word, loan) => {
      left = one_of(ids_in(made, 0) + ids_in(made, 1), word) else return
      right = made.add_word(Word { language: 2, form: "o-lom", meanings: ["ear"] })
      made.rule(Pair { left, right }, Ruling { verdict: :borrowed, loan })
    }
    :withdraw(pair) => if one_of(made.rulings.keys(), pair) is some(it) { made.withdraw(it) }
    :remove(word) => if one_of(made.words.keys(), word) is some(id) { remove(edit made, id) }
  }
}

// Whichever word goes, the loans among the rest are still loans, and so are their plurals.
fn remove(edit made: Study, removed: Int) {
  loans = made.words.keys().filter(id => id != removed and is_borrowed(made, id))
  made.remove_word(removed)
  expect loans.all(id => is_borrowed(made, id))
}

fn ids_in(made: Study, language: Int) -> List<Int> {
  made.words.keys().filter(id => made.words[id].language == language)
}

fn stem_of(made: Study, id: Int) -> Text {
  Form.all.first_where(form => form.text == made.words[id].form)?.stem
    else panic("it's a drawn form")
}

fn share_a_meaning(a: Word, b: Word) -> Bool { a.meanings.any(meaning => b.meanings.has(meaning)) }

fn is_same_word(made: Study, first: Int, second: Int) -> Bool {
  (a, b) = (made.words[first], made.words[second])
  a.language == b.language
    and stem_of(made, first) == stem_of(made, second)
    and a.form.ends_with("2") == b.form.ends_with("2")
    and share_a_meaning(a, b)
}

fn is_borrowed(made: Study, id: Int) -> Bool {
  made.kept_loans.any(loan => is_same_word(made, id, loan))
    or made.rulings.any(
      (pair, ruling) => ruling.verdict == :borrowed
        and ((ruling.loan != :right and is_same_word(made, id, pair.left))
          or (ruling.loan != :left and is_same_word(made, id, pair.right)))
    )
}

fn counted_pairs(made: Study) -> List<Pair> {
  inherited = made.rulings.keys().filter(
    pair => made.rulings[pair].verdict == :related
      and not is_borrowed(made, pair.left)
      and not is_borrowed(made, pair.right)
  )

  inherited.filter(
    pair => not inherited.any(
      other => (other.left, other.right) < (pair.left, pair.right)
        and is_same_word(made, pair.left, other.left)
        and is_same_word(made, pair.right, other.right)
    )
  )
}

fn labels_of(made: Study, pair: Pair) -> List<Text> {
  (left, right) = (stem_of(made, pair.left), stem_of(made, pair.right))
  List.filled_by(3, i => "{left[i..i + 1]} : {right[i..i + 1]} ({["C1", "V1", "C2"][i]})")
}

fn roots_among(made: Study, pairs: [Pair]) -> Int {
  lefts = Set.of(pairs.map(pair => stem_of(made, pair.left)))
  rights = Set.of(pairs.map(pair => stem_of(made, pair.right)))
  min(lefts.size, rights.size)
}

// The line that a pair's word in language 0 or 1 should have, if any. `others` is the evidence.
fn line_for(made: Study, pair: Pair, from: Int, others: [Pair]) -> (Int, Text, Bool)? {
  to = 1 - from
  sounds = List
    .filled_by(3, at => {
      alike = others.filter(it => sound_in(made, it, from, at) == sound_in(made, pair, from, at))
      ranked = Set.of(alike.map(it => sound_in(made, it, to, at)))
        .map(
          sound => (
            roots_among(made, alike.filter(it => sound_in(made, it, to, at) == sound)),
            sound,
          )
        )
        .sorted()
        .reversed()
      (most, partner) = ranked.first() else return "?"
      if most < 2 or ranked.get(1)?.0 == some(most) { "?" } else { partner }
    })
    .join("")

  if sounds == "???" { return none }
  (from, sounds, sounds == stem_of(made, [pair.left, pair.right][to]))
}

fn sound_in(made: Study, pair: Pair, language: Int, at: Int) -> Text {
  stem_of(made, [pair.left, pair.right][language])[at..at + 1]
}

fn expect_the_model(made: Study) {
  shown = comparison_of(made)
  words = lexicon_of(made)
  counted = counted_pairs(made)
  counts = tallies.of(shown.table)
  expect counts.map(tally => tally.shown.full_label()).sorted()
    == Set.of(counted.flat_map(pair => labels_of(made, pair))).map(label => label).sorted()

  for tally in counts {
    behind = counted.filter(pair => labels_of(made, pair).has(tally.shown.full_label()))
    expect tally.count == behind.size
    expect tally.is_regular() == (roots_among(made, behind) >= 2)
    expect shown.regular().has(tally.shown) == tally.is_regular()
    expect shown.table.behind(tally.shown).map(witness => witness.stems.pair) == behind
  }

  for found in shown.queue + shown.ruled {
    others = counted.filter(
      other => stem_of(made, other.left) != stem_of(made, found.pair.left)
        and stem_of(made, other.right) != stem_of(made, found.pair.right)
    )

    expect found.assessment.columns.map(column => (column.shown.full_label(), Int(column.support)))
      == labels_of(made, found.pair)
        .map(label => (label, Int(others.count(other => labels_of(made, other).has(label)))))

    (left, right) = (words.left[found.pair.left], words.right[found.pair.right])
    expect expectations.lines(left, right, shown.table).map(
      line => (
        Int(line.from),
        line.partners.map(it => line.label(it)).join(""),
        line.is_as_expected,
      )
    ) == [0, 1].filter_map(from => line_for(made, found.pair, from, others))
  }

  expect Set.of(shown.queue.map(found => found.pair)).size == shown.queue.size
  for left in ids_in(made, 0) {
    for right in ids_in(made, 1) {
      expect (shown.find(Pair { left, right })?.meaning is not none)
        == share_a_meaning(made.words[left], made.words[right])
    }
  }
}

test "the table, the supports, the lines and the queue agree with a plain model" (
  session: Session,
) {
  set_time_limit(5m)
  var made = Study()
  for name in ["Ama", "Bele", "Cho"] {
    _ = made.add_language(Language { name, prefixes: "", sounds: "" })
  }

  // These go in unmerged and accepted, as they might have in a study that was saved earlier.
  for (meaning, a, b) in session.first {
    left = made.add_word(Word { language: 0, form: a.text, meanings: [meaning.name] })
    right = made.add_word(Word { language: 1, form: b.text, meanings: [meaning.name] })
    made.rule(Pair { left, right }, Ruling { verdict: :related })
  }

  for step in session.steps {
    take_step(edit made, step)
    expect_the_model(made)
  }
}
