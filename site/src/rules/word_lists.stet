// Reads pasted word lists, which have a row for each meaning and a column for each language.
import csv
import unicode
import ./glosses
import ./letters
import ./stems { NumberedStem, Spelling }
import ./study { Language, Study, Word }

// Anything longer is a note and not a word, and would be slow to align.
pub const longest_form = 40

// Each word is paired with every other of its meaning. So a first column that says only "noun" or
// "verb" would make millions of pairs, and the page would hang.
const most_words_for_a_meaning = 12

pub data Listed { form: Text, meanings: List<Text> }
pub data WordList { language: Text, words: List<Listed> = [] }

// Each problem is a sentence about something that was left out.
pub data Reading { lists: List<WordList> = [], problems: List<Text> = [] }

// `study` is what the lists would be added to.
pub fn read(pasted: Str, study: Study = Study()) -> Reading {
  if unicode.trim(pasted).is_empty() { return Reading {} }
  separator = if pasted.has('\t') { '\t' } else { csv.guess_separator(pasted) }
  text = csv.repair(pasted, separator, csv.Leniency { quotes: :allow_bare })
  var reading = Reading {}, rows = csv.reader(text, separator), has_header = false
  var bare_prefixes = Set<Text>()
  loop {
    has_row = rows.next() catch error { return misquoted(error.line) }
    if not has_row { break }

    // A spreadsheet's cell has no tab, so this is two stray quotes and all that lies between them.
    if rows.row.any(cell => cell.has('\t')) { return misquoted(rows.line) }
    cells = cells_of(rows.row.map(cell => Text(cell)), separator)
    if cells.all(cell => cell.is_empty()) { continue }
    if has_header {
      reading.add_row(cells, rows.line, edit bare_prefixes)
    } else if cells.size < 2 {
      return Reading {
        problems: [
          "The first row needs a heading for the meanings, and then each language's name.",
        ],
      }
    } else {
      reading.lists = cells[1..].map(language => WordList { language })
      has_header = true
    }
  }

  // A list may have one in every row, so they share a sentence, and hide no other problem.
  if not bare_prefixes.is_empty() {
    named = bare_prefixes.keys().map(prefix => unicode.truncate(prefix, 24)).join(", ")
    reading.problems.insert(0, "These bare prefixes are left out: {named}.")
  }

  reading.lists = one_for_each_language(reading.lists)
  for edit list in reading.lists {
    reading.problems.append(list.drop_crowded_meanings(study))
    reading.problems.append(list.hyphens_left_out(study))
  }

  reading.lists.retain(list => not list.words.is_empty())
  reading
}

fn misquoted(line: Size) -> Reading {
  Reading { problems: ["Line {line} can't be read. Check its quotation marks."] }
}

fn cells_of(row: List<Text>, separator: u8) -> List<Text> {
  whole = if separator == ';' { with_notes_whole(row) } else { row }
  whole.map(cell => if says_missing(cell) { "" } else { Text(unicode.trim(cell)) })
}

fn says_missing(cell: Str) -> Bool { unicode.trim(cell).equals_no_case_ascii("n/a") }

fn Reading.add_row(edit self, cells: [Text], line: Size, edit bare_prefixes: Set<Text>) {
  meanings = meanings_in(cells[0])
  for column, cell in cells[1..] {
    forms = forms_in(cell)
    marks_a_stem = forms.any(form => stems.has_hyphen_before_stem(form))
    for form in forms {
      if marks_a_stem and stems.ends_in_only_hyphen(form) {
        bare_prefixes.add(form)
        continue
      }

      problem = if (@lists.get(column)?.language else "").is_empty() {
        "is in a column with no language"
      } else if meanings.is_empty() {
        "has no meaning"
      } else if form.char_count() > longest_form {
        "is too long for a word"
      } else {
        @lists[column].words.push(Listed { form, meanings })
        continue
      }

      @problems.push("Line {line}: “{unicode.truncate(form, 24)}” {problem}, and is left out.")
    }
  }
}

// Two columns may have one name, as they do for singulars and plurals.
fn one_for_each_language(lists: [WordList]) -> List<WordList> {
  var by_name = Map<Text, WordList>()
  for list in lists {
    key = unicode.name_key(list.language)
    by_name.get_or_insert(key, WordList { language: list.language }).words.extend(list.words)
  }

  by_name.values()
}

// The language's present words count too, unless they're listed again under the same meaning.
fn WordList.drop_crowded_meanings(edit self, study: Study) -> List<Text> {
  var counts = Map<Text, Int>(), counted = Set<(Text, Text)>()
  for listed in @words {
    for meaning in meaning_keys(listed.meanings) {
      counts.get_or_insert(meaning, 0) += 1
      counted.add((stems.word_key(listed.form), meaning))
    }
  }

  if study.language_named(@language) is some(language) {
    for key, id in study.ids_by_key(language) {
      for meaning in meaning_keys(study.words[id].meanings) {
        if counted.has((key, meaning)) { continue }
        if edit counts.get(meaning) is some(count) { count += 1 }
      }
    }
  }

  counts.retain((_, count) => count > most_words_for_a_meaning)
  @words.retain(listed => not listed.meanings.any(meaning => counts.has(glosses.key(meaning))))
  counts.map(
    (
      meaning,
      count,
    ) => "{@language} has {count} words for “{meaning}”, which are left out. Does the first column have the meanings?"
  )
}

// A paste never moves a hyphen, since the linguist may have put it there by hand.
fn WordList.hyphens_left_out(self, study: Study) -> List<Text> {
  language = study.language_named(@language)
  present = study.words.values().filter(word => some(word.language) == language)
  kept = hyphenated_forms(present.map(word => word.form) + @forms())
  var problems = List<Text>()
  for form in Set.of(@forms().filter(form => stems.has_hyphen(form))) {
    earlier = kept[stems.word_key(form)]
    if stems.piece_keys(form) == stems.piece_keys(earlier) { continue }
    problems.push(
      "{@language} already has “{form}” as “{earlier}”, which is kept. If it's another word, number it."
    )
  }

  problems
}

fn WordList.forms(self) -> List<Text> { @words.map(listed => listed.form) }

fn meaning_keys(meanings: [Text]) -> Set<Text> {
  Set.of(meanings.map(meaning => glosses.key(meaning)))
}

pub fn meanings_in(cell: Str) -> List<Text> {
  with_notes_whole(unicode.split_where(cell, c => c == ';').map(piece => Text(piece)))
    .map(meaning => Text(unicode.trim(meaning)))
    .filter(meaning => not meaning.is_empty())
}

// The pieces were cut at semicolons. This puts back each one that was inside parentheses.
fn with_notes_whole(pieces: [Text]) -> List<Text> {
  // `opened` has the place in `whole` of each parenthesis that's still open.
  var whole = List<Text>(), opened = List<Size>()
  for piece in pieces {
    whole.push(piece)
    for c in piece.chars {
      if c == '(' { opened.push(whole.size - 1) }
      if c == ')' and opened.pop() is some(first) {
        rest = whole.split_off(first)
        whole.push(rest.join(";"))
      }
    }
  }

  whole
}

// A cell may have several words, and notes in parentheses. A dash, a question mark or n/a is no
// word.
pub fn forms_in(cell: Str) -> List<Text> {
  var bare = "", depth = 0
  for c in cell.chars {
    if c == '(' { depth += 1 }
    if depth == 0 { bare.push_char(c) }
    if c == ')' and depth > 0 { depth -= 1 }
  }

  if says_missing(bare) { return [] }
  unicode
    .split_where(bare, c => c is ',' | ';' | '/' | '~' | '\n')
    .map(form => unicode.nfc(unicode.trim(form)))
    .filter(form => not letters.read(form).is_empty())
}

// A list joins the language of the same name, if there is one. Returns that language's id.
pub fn WordList.add_to(self, edit study: Study) -> Int {
  // Pasting never costs the linguist a verdict.
  claim identical(study.rulings, old study.rulings)
  claim every id in old study.kept_loans { study.kept_loans.has(id) }

  // Nor a loan, a word, a meaning, or a prefix that's been marked.
  claim study.has_every_loan_of(old study)
  claim keeps_words(study.words, old study.words)

  language = study.language_named(@language) else study.add_language(@new_language())
  spec named = study

  // The hyphens go in first, since they decide which stems are the same.
  hyphenated = hyphenated_forms(@forms())
  study.change_forms(language, newly_marked(hyphenated, study, language))
  spec marked = study

  var index = Index(study, language)
  for listed in @words {
    invariant only_adds(study, marked)

    form = hyphenated.get(stems.word_key(listed.form)) else listed.form
    index.add(form, listed.meanings, edit study)
  }

  proof additions_keep_loans(named, old study)
  proof additions_keep_loans(study, marked)
  language
}

// The forms that give a word its first hyphen, by the word's id.
fn newly_marked(hyphenated: Map<Text, Text>, study: Study, language: Int) -> Map<Int, Text> {
  claim every id, _ in result { not stems.has_hyphen(study.words[id].form) }

  ids = study.ids_by_key(language)
  var marked = Map<Int, Text>()
  for key, form in hyphenated {
    id = ids.get(key) else continue
    if not stems.has_hyphen(study.words[id].form) { marked[id] = form }
  }

  marked
}

// Languages, words, meanings and plurals may have been added, and nothing else has changed.
spec fn only_adds(study: Study, earlier: Study) -> Bool {
  identical(study.rulings, earlier.rulings)
    and identical(study.kept_loans, earlier.kept_loans)
    and (every id, language in earlier.languages { study.languages.get(id) == language })
    and keeps_words(study.words, earlier.words)
    and every id, word in earlier.words { study.words[id].form == word.form }
}

proof fn additions_keep_loans(study: Study, earlier: Study) {
  require only_adds(study, earlier)
  claim study.has_every_loan_of(earlier)

  prove every id, _ in earlier.words {
    every other, _ in earlier.words {
      if earlier.are_twins(id, other) { study.are_twins(id, other) }
    }
  }
}

spec fn keeps_words(words: Map<Int, Word>, earlier: Map<Int, Word>) -> Bool {
  every id, word in earlier { words.has(id) and keeps_word(words[id], word) }
}

spec fn keeps_word(word: Word, earlier: Word) -> Bool {
  word.language == earlier.language
    and (every meaning in earlier.meanings { word.meanings.has(meaning) })
    and (word.form == earlier.form or not stems.has_hyphen(earlier.form))
}

// The first form with a hyphen that each word is listed in, by the word's key.
fn hyphenated_forms(forms: [Text]) -> Map<Text, Text> {
  var hyphenated = Map<Text, Text>()
  for form in forms {
    if stems.has_hyphen(form) { _ = hyphenated.get_or_insert(stems.word_key(form), form) }
  }

  hyphenated
}

// The ids of one language's words: by their keys, by their plurals' keys, and by a stem with a
// meaning's key.
type Index {
  language: Int,
  spelling: Spelling,
  ids: Map<Text, Int>,
  singulars: Map<Text, List<Int>> = Map(),
  holders: Map<(NumberedStem, Text), List<Int>> = Map(),
}

fn Index.new(study: Study, language: Int) -> Index {
  spelling = study.languages[language].spelling()
  var index = Index { language, spelling, ids: study.ids_by_key(language) }
  for id, word in study.words {
    if word.language != language { continue }
    for plural in word.plurals {
      index.singulars.get_or_insert(stems.word_key(plural), []).push(id)
    }

    stem = spelling.numbered_stem(word.form)
    for meaning in meaning_keys(word.meanings) {
      index.holders.get_or_insert((stem, meaning), []).push(id)
    }
  }

  index
}

// A word gets every meaning that it's listed with, since a shared meaning is what makes two words
// twins. It gets those of a plural that's left out too, unless another word has them.
fn Index.add(edit self, form: Str, meanings: [Text], edit study: Study) {
  claim only_adds(study, old study)

  id = @word_for(form, meanings, edit study)
  is_plural = not @ids.has(stems.word_key(form))
  stem = @spelling.numbered_stem(study.words[id].form)
  for meaning in meanings {
    invariant only_adds(study, old study)

    edit holders = @holders.get_or_insert((stem, glosses.key(meaning)), [])
    if holders.has(id) or (is_plural and not holders.is_empty()) { continue }
    holders.push(id)
    study.add_meaning(id, meaning)
  }
}

// A singular and its plural share a meaning and a stem. Only the first becomes a word, and it
// stands for the second in this paste and in any later one.
fn Index.word_for(edit self, form: Str, meanings: [Text], edit study: Study) -> Int {
  claim only_adds(study, old study)

  key = stems.word_key(form)
  if @ids.get(key) is some(id) { return id }
  for id in @singulars.get(key) else [] {
    if study.words[id].has_plural(form, @spelling) { return id }
  }

  stem = @spelling.numbered_stem(form)
  for meaning in meanings {
    id = @holders.get((stem, glosses.key(meaning)))?.min() else continue
    study.add_plural(id, form)
    @singulars.get_or_insert(key, []).push(id)
    return id
  }

  id = study.add_word(Word { language: @language, form, meanings: [] })
  @ids[key] = id
  id
}

// If a third of the words have hyphens, the linguist has marked the prefixes, and a word without
// one has no prefix.
fn WordList.new_language(self) -> Language {
  is_marked = 3 * @words.count(word => stems.has_hyphen(word.form)) >= @words.size
  Language {
    name: @language,
    prefixes: if is_marked { "" } else { stems.usual_prefixes },
    sounds: stems.usual_sounds,
  }
}
