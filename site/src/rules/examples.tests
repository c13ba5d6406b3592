// Small studies for the other tests.
import ./lexicon { Lexicon }
import ./stems
import ./study { Language, Pair, Ruling, Study, Verdict, Word }

// Each row is "meaning left right", and can end in a verdict. The languages are Ama and Bele.
pub fn study_of(rows: [Text]) -> Study {
  var made = Study()
  for name in ["Ama", "Bele"] {
    _ = made.add_language(Language { name, prefixes: "", sounds: stems.usual_sounds })
  }

  for row in rows {
    cells = row.words().list()
    left = made.add_word(Word { language: 0, form: cells[1], meanings: [cells[0]] })
    right = made.add_word(Word { language: 1, form: cells[2], meanings: [cells[0]] })
    if Verdict.from_name(cells.get(3) else "") is some(verdict) {
      made.rule(Pair { left, right }, Ruling { verdict })
    }
  }

  made
}

// The pair on one of those rows.
pub fn row(index: Int) -> Pair { Pair { left: 2 + 2 * index, right: 3 + 2 * index } }

pub fn lexicon_of(made: Study) -> Lexicon { Lexicon(made.words, made.languages, 0, 1) }
