// Two words of a language are twins if one is the other's singular or plural. Pasting leaves the
// second out, but a corrected word, a new prefix or an old backup can still bring it in.
import ./lexicon { Entry }
import ./senses
import ./study { Language, Study, Word }

pub data Twins { word: Int, twin: Int }

pub spec fn are_among(
  words: Map<Int, Word>,
  languages: Map<Int, Language>,
  first: Int,
  second: Int,
) -> Bool {
  a = words.get(first) else return false
  b = words.get(second) else return false
  language = languages.get(a.language) else return false
  first != second and a.language == b.language and study.share_a_sense(a, b, language)
}

// The twins of every language, both ways round. No verdict changes them.
pub fn all(words: Map<Int, Word>, languages: Map<Int, Language>) -> List<Twins> {
  claim every it: Twins {
    result.has(it) == are_among(words, languages, it.word, it.twin)
  }

  var found = List<Twins>()
  for id, _ in languages {
    invariant every it: Twins {
      found.has(it)
        == (are_among(words, languages, it.word, it.twin)
          and not _rest.has(words[it.word].language))
    }

    found.append(in_language(words, languages, id))
  }

  found
}

fn in_language(words: Map<Int, Word>, languages: Map<Int, Language>, id: Int) -> List<Twins> {
  proved require languages.has(id)
  claim every it: Twins {
    result.has(it)
      == (are_among(words, languages, it.word, it.twin) and words[it.word].language == id)
  }

  // Taking a word apart is slow, and few words share a meaning with another of their language.
  on_side(lexicon.side_of(senses.with_synonyms(words, id), id, languages[id]))
}

fn on_side(side: Map<Int, Entry>) -> List<Twins> {
  claim every it: Twins {
    result.has(it) == (side.has(it.word) and side[it.word].twins.has(it.twin))
  }

  side.keys().flat_map(word => side[word].twins.map(twin => Twins { word, twin }))
}

pub fn of_word(id: Int, study: Study) -> List<Int> {
  claim every other, _ in study.words { result.has(other) or not study.are_twins(id, other) }

  word = study.words.get(id) else return []
  language = study.languages.get(word.language) else return []
  lexicon.side_of(study.words, word.language, language)[id].twins
}

// Each direct loan of a language, as `word`, with each of its twins.
pub fn of_loans(study: Study, language_id: Int) -> Set<Twins> {
  claim every it: Twins {
    result.has(it)
      == (study.is_direct_loan(it.word)
        and study.are_twins(it.word, it.twin)
        and study.words[it.word].language == language_id)
  }

  language = study.languages.get(language_id) else return Set()
  loans = study.direct_loans()
  if loans.is_empty() { return Set() }
  of_words_on(lexicon.side_of(study.words, language_id, language), loans)
}

pub fn of_words_on(side: Map<Int, Entry>, ids: Set<Int>) -> Set<Twins> {
  claim every it: Twins {
    result.has(it) == (ids.has(it.word) and side.has(it.word) and side[it.word].twins.has(it.twin))
  }

  Set.of(on_side(side).filter(it => ids.has(it.word)))
}
