// Reads pasted word lists, which have a row for each meaning and a column for each language.
import csv
import unicode
import ./letters
import ./stems { NumberedStem }
import ./study { Language, Study, Word }

// Anything longer is a note and not a word, and would be slow to align.
pub const longest_form = 40

// Each word is paired with every other of its meaning. So a first column that says only "noun" or
// "verb" would make millions of pairs, and the page would hang.
const most_words_for_a_meaning = 12

pub data Listed { form: Text, meanings: List<Text> }
pub data WordList { language: Text, words: List<Listed> = [] }

// Each problem is a sentence about something that was left out.
pub data Reading { lists: List<WordList> = [], problems: List<Text> = [] }

// `study` is what the lists would be added to.
pub fn read(pasted: Str, study: Study = Study()) -> Reading {
  if unicode.trim(pasted).is_empty() { return Reading {} }
  separator = if pasted.has('\t') { '\t' } else { csv.guess_separator(pasted) }
  text = csv.repair(pasted, separator, csv.Leniency { quotes: :allow_bare })
  var reading = Reading {}, rows = csv.reader(text, separator), has_header = false
  loop {
    has_row = rows.next() catch error {
      return Reading { problems: ["Line {error.line} can't be read. Check its quotation marks."] }
    }

    if not has_row { break }
    cells = rows.row.map(cell => Text(unicode.trim(cell)))
    if cells.all(cell => cell.is_empty()) { continue }
    if has_header {
      reading.add_row(cells, rows.line)
    } else if cells.size < 2 {
      return Reading {
        problems: [
          "The first row needs a heading for the meanings, and then each language's name.",
        ],
      }
    } else {
      reading.lists = cells[1..].map(language => WordList { language })
      has_header = true
    }
  }

  for edit list in reading.lists { reading.problems.append(list.drop_crowded_meanings(study)) }
  reading.lists.retain(list => not list.words.is_empty())
  reading
}

fn Reading.add_row(edit self, cells: [Text], line: Size) {
  meanings = meanings_in(cells[0])
  for column, cell in cells[1..] {
    for form in forms_in(cell) {
      problem = if (@lists.get(column)?.language else "").is_empty() {
        "is in a column with no language"
      } else if meanings.is_empty() {
        "has no meaning"
      } else if form.char_count() > longest_form {
        "is too long for a word"
      } else {
        @lists[column].words.push(Listed { form, meanings })
        continue
      }

      @problems.push("Line {line}: “{unicode.truncate(form, 24)}” {problem}, and is left out.")
    }
  }
}

// The language's present words count too, apart from those that are listed again.
fn WordList.drop_crowded_meanings(edit self, study: Study) -> List<Text> {
  var counts = Map<Text, Int>()
  for listed in @words {
    for meaning in meaning_keys(listed.meanings) { counts.get_or_insert(meaning, 0) += 1 }
  }

  if study.language_named(@language) is some(language) {
    listed_keys = Set.of(@words.map(listed => stems.word_key(listed.form)))
    for key, id in study.ids_by_key(language) {
      if listed_keys.has(key) { continue }
      for meaning in meaning_keys(study.words[id].meanings) {
        if edit counts.get(meaning) is some(count) { count += 1 }
      }
    }
  }

  counts.retain((_, count) => count > most_words_for_a_meaning)
  @words.retain(listed => not listed.meanings.any(meaning => counts.has(unicode.name_key(meaning))))
  counts.map(
    (
      meaning,
      count,
    ) => "{@language} has {count} words for “{meaning}”, which are left out. Does the first column have the meanings?"
  )
}

fn meaning_keys(meanings: [Text]) -> Set<Text> {
  Set.of(meanings.map(meaning => unicode.name_key(meaning)))
}

pub fn meanings_in(cell: Str) -> List<Text> {
  unicode
    .split_where(cell, c => c == ';')
    .map(meaning => Text(unicode.trim(meaning)))
    .filter(meaning => not meaning.is_empty())
}

// A cell may have several words, and notes in parentheses. A dash or a question mark is no word.
pub fn forms_in(cell: Str) -> List<Text> {
  var bare = "", depth = 0
  for c in cell.chars {
    if c == '(' { depth += 1 }
    if depth == 0 { bare.push_char(c) }
    if c == ')' and depth > 0 { depth -= 1 }
  }

  unicode
    .split_where(bare, c => c is ',' | ';' | '/' | '~' | '\n')
    .map(form => unicode.nfc(unicode.trim(form)))
    .filter(form => not letters.read(form).is_empty())
}

// The word that has each stem under each meaning's key.
type Holders = Map<(NumberedStem, Text), Int>

// A list joins the language of the same name, if there is one. Returns that language's id.
//
// A singular and its plural share a meaning and a stem. Only the first is kept, whichever paste it
// came in, and it takes any other meanings that the second is listed with.
pub fn WordList.add_to(self, edit study: Study) -> Int {
  // Pasting never costs the linguist a verdict.
  claim identical(study.rulings, old study.rulings)

  language = study.language_named(@language) else study.add_language(@new_language())
  spelling = study.languages[language].spelling()
  var ids = study.ids_by_key(language)

  // The hyphens go in first, since they decide which stems are the same.
  hyphenated = @hyphenated_forms()
  for key, form in hyphenated {
    if ids.get(key) is some(id) { study.change_word(id, form, copy study.words[id].meanings) }
  }

  var holders = holders_in(study, language)
  for listed in @words {
    key = stems.word_key(listed.form)
    form = if ids.get(key) is some(id) {
      copy study.words[id].form
    } else {
      hyphenated.get(key) else listed.form
    }

    stem = spelling.numbered_stem(form)
    known = ids.get(key)
      else listed.meanings.filter_map(it => holders.get((stem, unicode.name_key(it)))).first()
    id = known else study.add_word(Word { language, form, meanings: [] })
    if known is none { ids[key] = id }

    var word = copy study.words[id]
    for meaning in listed.meanings {
      held = (copy stem, unicode.name_key(meaning))
      if holders.has(held) { continue }
      holders[held] = id
      word.meanings.push(meaning)
    }

    study.change_word(id, word.form, word.meanings)
  }

  language
}

// The last form with a hyphen that each word is listed in, by the word's key.
fn WordList.hyphenated_forms(self) -> Map<Text, Text> {
  Map.of(
    @words.filter(listed => stems.has_hyphen(listed.form)),
    listed => (stems.word_key(listed.form), listed.form),
  )
}

fn holders_in(study: Study, language: Int) -> Holders {
  spelling = study.languages[language].spelling()
  var holders = Holders()
  for id, word in study.words {
    if word.language != language { continue }
    stem = spelling.numbered_stem(word.form)
    for meaning in word.meanings {
      _ = holders.get_or_insert((stem, unicode.name_key(meaning)), id)
    }
  }

  holders
}

// If a third of the words have hyphens, the linguist has marked the prefixes, and a word without
// one has no prefix.
fn WordList.new_language(self) -> Language {
  is_marked = 3 * @words.count(word => stems.has_hyphen(word.form)) >= @words.size
  Language {
    name: @language,
    prefixes: if is_marked { "" } else { stems.usual_prefixes },
    sounds: stems.usual_sounds,
  }
}
