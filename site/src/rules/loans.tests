// Drawn changes to a language that has loans, checked against a plain model of which words are
// loans. Only the reading of stems, which has its own tests, is shared with the code.
import ./examples { from_spaced_rows, lexicon_of, paste, row }
import ./study { Language, Ruling, Study }

// These share a stem or not, by the language's prefixes and sounds.
table Form | text: Str {
  mutak    | "mutak"
  mitak    | "mitak"
  bu_tak   | "bu-tak"
  mi_tak   | "mi-tak"
  mut_ak   | "mut-ak"
  bu_tak2  | "bu-tak2"
}

type Meaning = bow | ash

type Change =
  | correct(word: u8, Form, Meaning, Meaning)
  | respell(has_prefixes: Bool, joins_ut: Bool)
  | paste(Meaning, Form, Form)
  | remove(word: u8)

data Listed { form: Form, meaning: Meaning, is_borrowed: Bool }

data Session { listed: List<Listed>, changes: List<Change> }
  where listed.size <= 5 and changes.size <= 6

fn ama(has_prefixes: Bool, joins_ut: Bool) -> Language {
  Language {
    name: "Ama",
    prefixes: if has_prefixes { "mu mi" } else { "" },
    sounds: if joins_ut { "ut" } else { "" },
  }
}

fn make(change: Change, edit made: Study) {
  match change {
    :correct(word, form, first, second) =>
      made.change_word(row(Int(word) % 5).left, form.text, [first.name, second.name])
    :respell(has_prefixes, joins_ut) => made.change_language(0, ama(has_prefixes, joins_ut))
    :paste(meaning, a, b) => paste(edit made, "x,Ama\n{meaning.name},{a.text}/{b.text}")
    :remove(word) => made.remove_word(2 + Int(word) % 10)
  }
}

// Each of Ama's words, with each loan that it is or that it's the singular or plural of.
fn model_twins(loans: Set<Int>, made: Study) -> List<(Int, Int)> {
  spelling = made.languages[0].spelling()
  ids = made.words.keys().filter(id => made.words[id].language == 0)
  ids.flat_map(id => ids.map(loan => (id, loan))).filter(((id, loan)) => {
    (a, b) = (made.words[id], made.words[loan])
    loans.has(loan)
      and spelling.numbered_stem(a.form) == spelling.numbered_stem(b.form)
      and a.meanings.any(meaning => b.meanings.has(meaning))
  })
}

test "no change to the words clears a loan, and a correction keeps only those that it parts" (
  session: Session,
) {
  set_time_limit(2m)
  var made = from_spaced_rows(
    session.listed.map(
      it => "{it.meaning.name} {it.form.text} lom {if it.is_borrowed { "borrowed" } else { "" }}"
    )
  )
  made.change_language(0, ama(true, false))
  for change in session.changes {
    (loans, kept) = (made.direct_loans(), copy made.kept_loans)
    before = model_twins(loans, made)
    make(change, edit made)
    shown = lexicon_of(made).loans_and_compared_twins(made)
    expect before.all(((id, _)) => shown.has(id) or not made.words.has(id))
    if change is :correct(..) | :respell(..) {
      left = model_twins(loans, made)
      parted = before.filter(it => not left.has(it) and not loans.has(it.0)).map(it => it.0)
      expect made.kept_loans == kept.union(Set.of(parted))
    }
  }
}

test "a plural that's corrected from one loan's to another's doesn't go with the second verdict" {
  var made =
    from_spaced_rows(["bow mu-tak lom borrowed", "bow mi-tak lag", "ash bu-tak lum borrowed"])
  made.change_word(row(1).left, "mi-tak", ["ash"])
  made.withdraw(row(2))
  expect made.direct_loans().has(row(1).left)
}

test "hyphens that are pasted for a singular and its plural together don't part them" {
  var made = from_spaced_rows(["bow mutak lom borrowed", "bow mitak lag"])
  made.change_language(0, ama(true, false))
  paste(edit made, "x,Ama\nbow,mut-ak/mit-ak")
  expect made.words[row(1).left].form == "mit-ak" and made.kept_loans.is_empty()
}

test "a parted loan is still kept after a verdict of its own, and another word's removal" {
  var made = from_spaced_rows(["bow mu-tak lom borrowed", "bow mi-tak lag", "ash tom lum"])
  made.change_word(row(0).left, "mu-tok", ["bow"])
  made.rule(row(1), Ruling { verdict: :borrowed })
  made.remove_word(row(2).left)
  made.withdraw(row(1))
  expect made.direct_loans().has(row(1).left)
}
