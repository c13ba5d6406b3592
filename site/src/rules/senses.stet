// What the words of every language mean, and which are singular and plural. No verdict changes it.
import unicode
import ./lexicon
import ./study { Language, Word }

pub spec fn means(word: Word, key: Text) -> Bool {
  any meaning in word.meanings { unicode.name_key(meaning) == key }
}

// The ids of one language's words, by the key of each meaning that they have.
pub fn holders(words: Map<Int, Word>, language: Int) -> Map<Text, Set<Int>> {
  claim every key: Text {
    every id: Int {
      (result.has(key) and result[key].has(id))
        == (words.has(id) and words[id].language == language and means(words[id], key))
    }
  }

  var found = Map<Text, Set<Int>>()
  for id, word in words {
    if word.language != language { continue }
    for meaning in word.meanings {
      found.get_or_insert(unicode.name_key(meaning), Set()).add(id)
    }
  }

  found
}

// One word, and another that's its singular or plural.
pub data Forms { word: Int, other: Int }

pub spec fn are_tied(forms: Forms, words: Map<Int, Word>, languages: Map<Int, Language>) -> Bool {
  a = words.get(forms.word) else return false
  b = words.get(forms.other) else return false
  language = languages.get(a.language) else return false
  forms.word != forms.other and a.language == b.language and study.share_a_sense(a, b, language)
}

// Each singular and plural that are both listed, both ways round.
pub fn listed_forms(words: Map<Int, Word>, languages: Map<Int, Language>) -> List<Forms> {
  claim every forms: Forms { result.has(forms) == are_tied(forms, words, languages) }

  var found = List<Forms>()
  for language_id, language in languages {
    for id, entry in lexicon.side_of(with_synonyms(words, language_id), language_id, language) {
      for other in entry.forms {
        if other != id { found.push(Forms { word: id, other }) }
      }
    }
  }

  found
}

// Taking a word apart is slow, and few words share a meaning with another of their language.
fn with_synonyms(words: Map<Int, Word>, language: Int) -> Map<Int, Word> {
  var found = Map<Int, Word>()
  for _, ids in holders(words, language) {
    if ids.size < 2 { continue }
    for id in ids { found[id] = words[id] }
  }

  found
}
