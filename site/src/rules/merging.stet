// Merges pasted word lists into a study.
import ./glosses
import ./stems { NumberedStem, Spelling }
import ./study { Language, Study, Word }
import ./word_lists { Reading, WordList }

// Each word is paired with every other of its meaning. So a first column that says only "noun" or
// "verb" would make millions of pairs, and the page would hang.
const most_words_for_a_meaning = 12

// Leaves out the words that the study has no room for, and adds a problem for each thing that it
// won't take.
pub fn fitted_to(study: Study, take reading: Reading) -> Reading {
  for edit list in reading.lists {
    reading.problems.append(drop_crowded_meanings(edit list, study))
    reading.problems.append(hyphens_left_out(list, study))
  }

  reading.lists.retain(list => not list.words.is_empty())
  reading
}

// The language's present words count too, unless they're listed again under the same meaning.
fn drop_crowded_meanings(edit list: WordList, study: Study) -> List<Text> {
  var counts = Map<Text, Int>(), counted = Set<(Text, Text)>()
  for listed in list.words {
    for meaning in meaning_keys(listed.meanings) {
      counts.get_or_insert(meaning, 0) += 1
      counted.add((stems.word_key(listed.form), meaning))
    }
  }

  if study.language_named(list.language) is some(language) {
    for key, id in study.ids_by_key(language) {
      for meaning in meaning_keys(study.words[id].meanings) {
        if counted.has((key, meaning)) { continue }
        if edit counts.get(meaning) is some(count) { count += 1 }
      }
    }
  }

  counts.retain((_, count) => count > most_words_for_a_meaning)
  list.words.retain(listed => not listed.meanings.any(meaning => counts.has(glosses.key(meaning))))
  counts.map(
    (
      meaning,
      count,
    ) => "{list.language} has {count} words for “{meaning}”, which are left out. Does the first column have the meanings?"
  )
}

// A paste never moves a hyphen, since the linguist may have put it there by hand.
fn hyphens_left_out(list: WordList, study: Study) -> List<Text> {
  language = study.language_named(list.language)
  present = study.words.values().filter(word => some(word.language) == language)
  kept = hyphenated_forms(present.map(word => word.form) + list.forms())
  var problems = List<Text>()
  for form in Set.of(list.forms().filter(form => stems.has_hyphen(form))) {
    earlier = kept[stems.word_key(form)]
    if stems.piece_keys(form) == stems.piece_keys(earlier) { continue }
    problems.push(
      "{list.language} already has “{form}” as “{earlier}”, which is kept. If it's another word, number it."
    )
  }

  problems
}

fn meaning_keys(meanings: [Text]) -> Set<Text> {
  Set.of(meanings.map(meaning => glosses.key(meaning)))
}

// A list joins the language of the same name, if there is one. Returns that language's id.
pub fn add_list(list: WordList, edit study: Study) -> Int {
  // Pasting never costs the linguist a verdict.
  claim identical(study.rulings, old study.rulings)
  claim every id in old study.kept_loans { study.kept_loans.has(id) }

  // Nor a loan, a word, a meaning, or a prefix that's been marked.
  claim study.has_every_loan_of(old study)
  claim keeps_words(study.words, old study.words)

  language = study.language_named(list.language) else study.add_language(new_language(list))
  spec named = study

  // The hyphens go in first, since they decide which stems are the same.
  hyphenated = hyphenated_forms(list.forms())
  study.change_forms(language, newly_marked(hyphenated, study, language))
  spec marked = study

  var index = Index(study, language)
  for listed in list.words {
    invariant only_adds(study, marked)

    form = hyphenated.get(stems.word_key(listed.form)) else listed.form
    index.add(form, listed.meanings, edit study)
  }

  proof additions_keep_loans(named, old study)
  proof additions_keep_loans(study, marked)
  language
}

// The forms that give a word its first hyphen, by the word's id.
fn newly_marked(hyphenated: Map<Text, Text>, study: Study, language: Int) -> Map<Int, Text> {
  claim every id, _ in result { not stems.has_hyphen(study.words[id].form) }

  ids = study.ids_by_key(language)
  var marked = Map<Int, Text>()
  for key, form in hyphenated {
    id = ids.get(key) else continue
    if not stems.has_hyphen(study.words[id].form) { marked[id] = form }
  }

  marked
}

// Languages, words, meanings and plurals may have been added, and nothing else has changed.
spec fn only_adds(study: Study, earlier: Study) -> Bool {
  identical(study.rulings, earlier.rulings)
    and identical(study.kept_loans, earlier.kept_loans)
    and (every id, language in earlier.languages { study.languages.get(id) == language })
    and keeps_words(study.words, earlier.words)
    and every id, word in earlier.words { study.words[id].form == word.form }
}

proof fn additions_keep_loans(study: Study, earlier: Study) {
  require only_adds(study, earlier)
  claim study.has_every_loan_of(earlier)

  prove every id, _ in earlier.words {
    every other, _ in earlier.words {
      if earlier.are_twins(id, other) { study.are_twins(id, other) }
    }
  }
}

spec fn keeps_words(words: Map<Int, Word>, earlier: Map<Int, Word>) -> Bool {
  every id, word in earlier { words.has(id) and keeps_word(words[id], word) }
}

spec fn keeps_word(word: Word, earlier: Word) -> Bool {
  word.language == earlier.language
    and (every meaning in earlier.meanings { word.meanings.has(meaning) })
    and (word.form == earlier.form or not stems.has_hyphen(earlier.form))
}

// The first form with a hyphen that each word is listed in, by the word's key.
fn hyphenated_forms(forms: [Text]) -> Map<Text, Text> {
  var hyphenated = Map<Text, Text>()
  for form in forms {
    if stems.has_hyphen(form) { _ = hyphenated.get_or_insert(stems.word_key(form), form) }
  }

  hyphenated
}

// The ids of one language's words: by their keys, by their plurals' keys, and by a stem with a
// meaning's key.
type Index {
  language: Int,
  spelling: Spelling,
  ids: Map<Text, Int>,
  singulars: Map<Text, List<Int>> = Map(),
  holders: Map<(NumberedStem, Text), List<Int>> = Map(),
}

fn Index.new(study: Study, language: Int) -> Index {
  spelling = study.languages[language].spelling()
  var index = Index { language, spelling, ids: study.ids_by_key(language) }
  for id, word in study.words {
    if word.language != language { continue }
    for plural in word.plurals {
      index.singulars.get_or_insert(stems.word_key(plural), []).push(id)
    }

    stem = spelling.numbered_stem(word.form)
    for meaning in meaning_keys(word.meanings) {
      index.holders.get_or_insert((stem, meaning), []).push(id)
    }
  }

  index
}

// A word gets every meaning that it's listed with, since a shared meaning is what makes two words
// twins. It gets those of a plural that's left out too, unless another word has them.
fn Index.add(edit self, form: Str, meanings: [Text], edit study: Study) {
  claim only_adds(study, old study)

  id = @word_for(form, meanings, edit study)
  is_plural = not @ids.has(stems.word_key(form))
  stem = @spelling.numbered_stem(study.words[id].form)
  for meaning in meanings {
    invariant only_adds(study, old study)

    edit holders = @holders.get_or_insert((stem, glosses.key(meaning)), [])
    if holders.has(id) or (is_plural and not holders.is_empty()) { continue }
    holders.push(id)
    study.add_meaning(id, meaning)
  }
}

// A singular and its plural share a meaning and a stem. Only the first becomes a word, and it
// stands for the second in this paste and in any later one.
fn Index.word_for(edit self, form: Str, meanings: [Text], edit study: Study) -> Int {
  claim only_adds(study, old study)

  key = stems.word_key(form)
  if @ids.get(key) is some(id) { return id }
  for id in @singulars.get(key) else [] {
    if study.words[id].has_plural(form, @spelling) { return id }
  }

  stem = @spelling.numbered_stem(form)
  for meaning in meanings {
    id = @holders.get((stem, glosses.key(meaning)))?.min() else continue
    study.add_plural(id, form)
    @singulars.get_or_insert(key, []).push(id)
    return id
  }

  id = study.add_word(Word { language: @language, form, meanings: [] })
  @ids[key] = id
  id
}

// If a third of the words have hyphens, the linguist has marked the prefixes, and a word without
// one has no prefix.
fn new_language(list: WordList) -> Language {
  is_marked = 3 * list.words.count(word => stems.has_hyphen(word.form)) >= list.words.size
  Language {
    name: list.language,
    prefixes: if is_marked { "" } else { stems.usual_prefixes },
    sounds: stems.usual_sounds,
  }
}
