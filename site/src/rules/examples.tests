// Small studies for the other tests, and what the page would work out from them.
import ./cognates { Cognates }
import ./comparison { Comparison }
import ./lexicon { Lexicon }
import ./merging
import ./proposals
import ./stems
import ./study { Language, Pair, Ruling, Study, Verdict, Word }
import ./twins
import ./word_lists { Reading }

// Each row is as in "ear tom lom", and can end in a verdict. The languages are Ama and Bele. Each
// row adds two words, even if they're listed already.
pub fn from_spaced_rows(rows: [Text]) -> Study {
  var made = Study()
  for name in ["Ama", "Bele"] {
    _ = made.add_language(Language { name, prefixes: "", sounds: stems.usual_sounds })
  }

  for row in rows {
    cells = row.words().list()
    left = made.add_word(Word { language: 0, form: cells[1], meanings: [cells[0]] })
    right = made.add_word(Word { language: 1, form: cells[2], meanings: [cells[0]] })
    if Verdict.from_name(cells.get(3) else "") is some(verdict) {
      made.rule(Pair { left, right }, Ruling { verdict })
    }
  }

  made
}

// The pair on one of those rows.
pub fn row(index: Int) -> Pair { Pair { left: 2 + 2 * index, right: 3 + 2 * index } }

// `left` and `right` are the places of two languages, counted from the first that was added.
pub fn lexicon_of(made: Study, left: Int = 0, right: Int = 1) -> Lexicon {
  ids = made.languages.keys()
  Lexicon(made.words, made.languages, ids[left], ids[right])
}

pub fn comparison_of(made: Study, left: Int = 0, right: Int = 1) -> Comparison {
  words = lexicon_of(made, left: left, right: right)
  Comparison(made, words, proposals.by_meaning(words), cognates_of(made))
}

pub fn cognates_of(made: Study) -> Cognates {
  Cognates(made, twins.all(made.words, made.languages))
}

// Each row is as in "ear,-tom,-lom,-rum", and is pasted. Each verdict is as for `give`.
pub fn from_csv_rows(
  rows: [Text],
  verdicts: [Text] = [],
  languages: Str = "Ama,Bele,Cuma",
) -> Study {
  var made = Study()
  paste(edit made, "meaning,{languages}\n{rows.join("\n")}")
  for verdict in verdicts { give(edit made, verdict) }
  made
}

pub fn preview(text: Str, made: Study = Study()) -> Reading {
  merging.fitted_to(made, word_lists.read(text))
}

pub fn paste(edit made: Study, text: Str) {
  for list in preview(text, made: made).lists { _ = merging.add_list(list, edit made) }
}

// Pastes the text, and gives each word that the study then has, as in "Ama tu ear".
pub fn pasted_into(edit made: Study, text: Str) -> List<Text> {
  paste(edit made, text)
  made.words.values()
    .map(word => "{made.languages[word.language].name} {word.form} {word.meaning()}")
}

pub fn pasted(text: Str) -> List<Text> {
  var made = Study()
  pasted_into(edit made, text)
}

// As in "-tom -lom related". A form stands for the first word that has it.
pub fn give(edit made: Study, verdict: Str) {
  cells = verdict.words().list()
  given = Verdict.from_name(cells[2]) else panic("there's no such verdict")
  made.rule(pair_of(made, cells[0], cells[1]), Ruling { verdict: given })
}

pub fn id_of(made: Study, form: Str) -> Int {
  made.words.keys().first_where(id => made.words[id].form == form) else panic("it isn't listed")
}

pub fn pair_of(made: Study, left: Str, right: Str) -> Pair {
  Pair { left: id_of(made, left), right: id_of(made, right) }
}

// Bele and Cuma have no verdict of their own, and yet a meaning of every kind.
pub fn five_meanings() -> Study {
  from_csv_rows(
    [
      "ear,-tom,-lom,-rum", "bow,-tak,-lak,-sin", "dog,-bwa,-pen,-mus", "egg,-ke,-ge,-ki",
      "sun,-ban,-van,",
    ],
    [
      "-tom -lom related", "-tak -lak related", "-bwa -pen unrelated", "-ke -ge related",
      "-ban -van related", "-tom -rum related", "-ke -ki related", "-tak -sin unrelated",
      "-bwa -mus unrelated",
    ],
  )
}

// The choice that a drawn number stands for, if there are any.
pub fn one_of<T: Copy>(choices: [T], index: u8) -> T? {
  choices.get(Int(index) % max(1, choices.size))
}
