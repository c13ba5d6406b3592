// Drawn changes to a language that has loans, checked against a plain model of which words are
// loans. Only the reading of stems, which has its own tests, is shared with the code.
import ./examples { lexicon_of, row, study_of }
import ./study { Language, Study }
import ./word_lists

// These share a stem or not, by the language's prefixes and sounds.
table Form | text: Str {
  mutak    | "mutak"
  mitak    | "mitak"
  bu_tak   | "bu-tak"
  mi_tak   | "mi-tak"
  mut_ak   | "mut-ak"
  bu_tak2  | "bu-tak2"
}

type Meaning = bow | ash

type Change =
  | correct(word: u8, Form, Meaning, Meaning)
  | respell(has_prefixes: Bool, joins_ut: Bool)
  | paste(Meaning, Form, Form)
  | remove(word: u8)

data Listed { form: Form, meaning: Meaning, is_borrowed: Bool }

data Session { listed: List<Listed>, changes: List<Change> }
  where listed.size <= 5 and changes.size <= 6

fn ama(has_prefixes: Bool, joins_ut: Bool) -> Language {
  Language {
    name: "Ama",
    prefixes: if has_prefixes { "mu mi" } else { "" },
    sounds: if joins_ut { "ut" } else { "" },
  }
}

fn make(change: Change, edit made: Study) {
  match change {
    :correct(word, form, first, second) =>
      made.change_word(row(Int(word) % 5).left, form.text, [first.name, second.name])
    :respell(has_prefixes, joins_ut) => made.change_language(0, ama(has_prefixes, joins_ut))
    :paste(meaning, a, b) =>
      _ = word_lists.read("x,Ama\n{meaning.name},{a.text}/{b.text}").lists[0].add_to(edit made)
    :remove(word) => made.remove_word(2 + Int(word) % 10)
  }
}

// Ama's words that are among `loans`, or are a singular or plural of one that is.
fn with_plurals(loans: Set<Int>, made: Study) -> Set<Int> {
  spelling = made.languages[0].spelling()
  ids = made.words.keys().filter(id => made.words[id].language == 0)
  Set.of(ids.filter(id => ids.any(other => {
    (a, b) = (made.words[id], made.words[other])
    loans.has(other)
      and spelling.numbered_stem(a.form) == spelling.numbered_stem(b.form)
      and a.meanings.any(meaning => b.meanings.has(meaning))
  })))
}

test "no change to the words clears a loan, and a correction keeps only those it would clear" (
  session: Session,
) {
  set_time_limit(2m)
  var made = study_of(
    session.listed.map(
      it => "{it.meaning.name} {it.form.text} lom {if it.is_borrowed { "borrowed" } else { "" }}"
    )
  )
  made.change_language(0, ama(true, false))
  for change in session.changes {
    before = copy made
    loans = with_plurals(before.loans(), before)
    make(change, edit made)
    shown = lexicon_of(made).loans(made)
    expect loans.all(id => shown.has(id) or not made.words.has(id))
    if change is :correct(..) | :respell(..) {
      parted = loans.difference(with_plurals(before.loans(), made))
      expect made.kept_loans == before.kept_loans.union(parted)
    }
  }
}
