// Finds a language's words by what they mean. No verdict changes that.
import ./glosses
import ./study { Word }

// Whether a word is of that language, and has the meaning with that key.
pub spec fn is_holder(words: Map<Int, Word>, language: Int, key: Text, id: Int) -> Bool {
  word = words.get(id) else return false
  word.language == language and any meaning in word.meanings { glosses.key(meaning) == key }
}

spec fn have_keys(meanings: [Text]) -> Bool {
  every meaning in meanings { glosses.key(meaning) returns _ }
}

spec fn lists(index: Map<Text, Set<Int>>, key: Text, id: Int) -> Bool {
  index.has(key) and index[key].has(id)
}

// The ids of one language's words, by the key of each meaning that they have.
pub fn holders(words: Map<Int, Word>, language: Int) -> Map<Text, Set<Int>> {
  claim every key: Text {
    every id: Int {
      lists(result, key, id) == is_holder(words, language, key, id)
    }
  }

  // It has worked out each key, which a proof can't otherwise take for granted.
  claim every _, word in words { word.language != language or have_keys(word.meanings) }

  var found = Map<Text, Set<Int>>()
  for id, word in words {
    invariant every key: Text {
      every other: Int {
        lists(found, key, other)
          == (not _rest.has(other) and is_holder(words, language, key, other))
      }
    }

    if word.language != language { continue }
    spec before = found
    for i, meaning in word.meanings {
      invariant every key: Text {
        every other: Int {
          lists(found, key, other)
            == (lists(before, key, other)
              or (other == id
                and any earlier in word.meanings[..i] { glosses.key(earlier) == key }))
        }
      }

      invariant have_keys(word.meanings[..i])

      found.get_or_insert(glosses.key(meaning), Set()).add(id)
    }
  }

  found
}

// The words that share a meaning with another of their language.
pub fn with_synonyms(words: Map<Int, Word>, language: Int) -> Map<Int, Word> {
  claim every id, word in result { words.get(id) == word }
  claim every a, _ in words {
    every b, _ in words {
      if are_synonyms(words, language, a, b) { result.has(a) and result.has(b) }
    }
  }

  index = holders(words, language)
  ids = sharing_a_key(index)
  prove every a, _ in words {
    every b, _ in words {
      if are_synonyms(words, language, a, b) { ids.has(a) and ids.has(b) }
    }
  } by {
    synonyms_share_a_key(words[a], words[b])
    prove every meaning in words[a].meanings {
      every other in words[b].meanings {
        lists(index, glosses.key(meaning), a) and lists(index, glosses.key(other), b)
      }
    }
  }

  var found = Map<Int, Word>()
  for id in ids { found[id] = words[id] }
  found
}

spec fn are_synonyms(words: Map<Int, Word>, language: Int, a: Int, b: Int) -> Bool {
  first = words.get(a) else return false
  second = words.get(b) else return false
  a != b
    and first.language == language
    and second.language == language
    and study.share_a_meaning(first, second)
}

proof fn synonyms_share_a_key(a: Word, b: Word) {
  require study.share_a_meaning(a, b)
  require have_keys(a.meanings) and have_keys(b.meanings)
  claim any meaning in a.meanings {
    any other in b.meanings { glosses.key(meaning) == glosses.key(other) }
  }
}

fn sharing_a_key(index: Map<Text, Set<Int>>) -> Set<Int> {
  claim every _, ids in index {
    every a in ids {
      every b in ids { a == b or result.has(a) }
    }
  }

  var found = Set<Int>()
  for _, ids in index {
    if ids.size >= 2 { found.extend(ids.keys()) }
  }

  found
}
