// The words of the two languages that are being compared, each taken apart.
import ./alignment { Link }
import ./glosses
import ./likeness
import ./stems { Parts, Spelling }
import ./study { Language, Pair, Seen, Study, Word }

// `twins` has the ids of the word's singulars and plurals that are listed too.
pub data Entry {
  id: Int,
  word: Word,
  parts: Parts,
  stem_key: Text,
  number: Char?,
  meaning_keys: List<Text>,
  twins: List<Int> = [],
}

pub fn Entry.new(id: Int, word: Word, take parts: Parts) -> Entry {
  Entry {
    id,
    word,
    stem_key: parts.stem_key(),
    parts,
    number: stems.number_of(word.form),
    meaning_keys: word.meanings.map(meaning => glosses.key(meaning)),
  }
}

// Each side is keyed by its words' ids.
pub type Lexicon { pub readonly left: Map<Int, Entry>, pub readonly right: Map<Int, Entry> }
  claim is_indexed(@left) and is_indexed(@right)
  claim every id, _ in @left { not @right.has(id) }

// A word counts as one with its twins.
pub spec fn are_one_word(a: Entry, b: Entry) -> Bool {
  a.id == b.id
    or (a.stem_key == b.stem_key
      and a.number == b.number
      and any meaning in a.meaning_keys { b.meaning_keys.has(meaning) })
}

pub spec fn is_indexed(side: Map<Int, Entry>) -> Bool {
  every id, entry in side {
    entry.id == id
      and (every twin in entry.twins { side.has(twin) })
      and every other_id, other in side {
        entry.twins.has(other_id) == (other_id != id and are_one_word(entry, other))
      }
  }
}

// An entry has its word's whole sounds, as the word's own language spells them.
pub spec fn Entry.is_read_from(self, word: Word, spelling: Spelling) -> Bool {
  @word == word
    and @parts.is_cut_from(spelling.whole_sounds(word.form))
    and @parts == spelling.take_apart(word.form)
    and @stem_key == @parts.stem_key()
    and @number == stems.number_of(word.form)
    and @meaning_keys == word.meanings.map(meaning => glosses.key(meaning))
}

pub fn entries(words: Map<Int, Word>, language_id: Int, language: Language) -> Map<Int, Entry> {
  claim every id, entry in result { entry.id == id }
  claim every id, entry in result {
    words.has(id) and entry.is_read_from(words[id], language.spelling())
  }

  claim every id: Int {
    result.has(id) == (words.get(id)?.language == some(language_id))
  }

  spelling = language.spelling()
  var found = Map<Int, Entry>()
  for id, word in words {
    if word.language != language_id { continue }
    found[id] = Entry(id, word, spelling.take_apart(word.form))
  }

  found
}

// `left` and `right` are two of the languages' ids.
pub fn Lexicon.new(
  words: Map<Int, Word>,
  languages: Map<Int, Language>,
  left: Int,
  right: Int,
) -> Lexicon {
  require left != right
  claim every id: Int {
    result.left.has(id) == (words.get(id)?.language == some(left))
  }

  claim every id: Int {
    result.right.has(id) == (words.get(id)?.language == some(right))
  }

  claim every id, entry in result.left { entry.is_read_from(words[id], languages[left].spelling()) }
  claim every id, entry in result.right {
    entry.is_read_from(words[id], languages[right].spelling())
  }

  Lexicon {
    left: with_twins(entries(words, left, languages[left])),
    right: with_twins(entries(words, right, languages[right])),
  }
}

pub fn Lexicon.empty() -> Lexicon { Lexicon { left: Map(), right: Map() } }

pub fn side_of(words: Map<Int, Word>, language_id: Int, language: Language) -> Map<Int, Entry> {
  claim every id: Int {
    result.has(id) == (words.get(id)?.language == some(language_id))
  }

  claim every id, entry in result {
    every other: Int {
      entry.twins.has(other)
        == (result.has(other)
          and other != id
          and study.share_a_sense(words[id], words[other], language))
    }
  }

  side = with_twins(entries(words, language_id, language))
  prove every id, entry in side { entry.is_of(words[id], language) }
  prove every id, a in side {
    every other, b in side {
      are_one_word(a, b) == (id == other or study.share_a_sense(words[id], words[other], language))
    }
  } by {
    one_word_has_one_sense(a, b, language)
  }

  side
}

spec fn Entry.is_of(self, word: Word, language: Language) -> Bool {
  @is_read_from(word, language.spelling())
}

// The table and the study mean the same by twins.
proof fn one_word_has_one_sense(a: Entry, b: Entry, language: Language) {
  require a.is_of(a.word, language) and b.is_of(b.word, language)
  claim are_one_word(a, b) == (a.id == b.id or study.share_a_sense(a.word, b.word, language))
}

pub fn with_twins(side: Map<Int, Entry>) -> Map<Int, Entry> {
  proved require every id, entry in side { entry.id == id }
  claim is_indexed(result)
  claim every id, _ in side { result.has(id) }
  claim every id, entry in result {
    side.has(id) and entry == Entry { ..side[id], twins: entry.twins }
  }

  by_stem = ids_by_stem(side)
  var indexed = Map<Int, Entry>()
  for id, entry in side {
    invariant every done, made in indexed {
      side.has(done) and made == Entry { ..side[done], twins: made.twins }
    }

    invariant every done, made in indexed { lists_twins_of(side[done], made.twins, side) }

    indexed[id] = Entry { ..entry, twins: twins_among(by_stem[entry.stem_key], entry, side) }
  }

  indexed
}

spec fn lists_twins_of(entry: Entry, twins: [Int], side: Map<Int, Entry>) -> Bool {
  (every twin in twins { side.has(twin) }) and every id, other in side {
    twins.has(id) == (id != entry.id and are_one_word(entry, other))
  }
}

fn twins_among(same_stem: [Int], entry: Entry, side: Map<Int, Entry>) -> List<Int> {
  proved require every id, other in side { other.id == id }
  proved require side.get(entry.id) == entry
  proved require every id in same_stem { side.has(id) }
  proved require every id, other in side { same_stem.has(id) == (other.stem_key == entry.stem_key) }
  claim lists_twins_of(entry, result, side)

  same_stem.filter(id => id != entry.id and entry.means_the_same_as(side[id]))
}

fn Entry.means_the_same_as(self, other: Entry) -> Bool {
  @number == other.number and @meaning_keys.any(meaning => other.meaning_keys.has(meaning))
}

fn ids_by_stem(side: Map<Int, Entry>) -> Map<Text, List<Int>> {
  claim every id, entry in side {
    result.has(entry.stem_key) and result[entry.stem_key].has(id)
  }

  claim every stem_key, ids in result {
    every id in ids { side.has(id) and side[id].stem_key == stem_key }
  }

  var by_stem = Map<Text, List<Int>>()
  for id, entry in side { by_stem.get_or_insert(entry.stem_key, []).push(id) }
  by_stem
}

// A lexicon knows only the twins in its own two languages.
pub spec fn Lexicon.is_loan_or_compared_twin(self, study: Study, id: Int) -> Bool {
  study.is_direct_loan(id)
    or has_borrowed_twin(@left, study, id)
    or has_borrowed_twin(@right, study, id)
}

pub spec fn has_borrowed_twin(side: Map<Int, Entry>, study: Study, id: Int) -> Bool {
  side.has(id) and any other_id, other in side {
    are_one_word(side[id], other) and study.is_direct_loan(other_id)
  }
}

pub fn Lexicon.loans_and_compared_twins(self, study: Study) -> Set<Int> {
  claim every id: Int { result.has(id) == @is_loan_or_compared_twin(study, id) }

  direct = study.direct_loans()
  var loans = copy direct
  add_twins(edit loans, direct, @left)
  add_twins(edit loans, direct, @right)
  loans
}

fn add_twins(edit loans: Set<Int>, direct: Set<Int>, side: Map<Int, Entry>) {
  claim every id: Int {
    loans.has(id)
      == ((old loans).has(id) or (side.has(id) and side[id].twins.any(twin => direct.has(twin))))
  }

  for id, entry in side {
    if entry.twins.any(twin => direct.has(twin)) { loans.add(id) }
  }
}

pub fn Lexicon.has(self, pair: Pair) -> Bool { @left.has(pair.left) and @right.has(pair.right) }

// An accepted pair keeps the alignment that it was accepted with, so the table never feeds on its
// own guesses. If a stem has been changed since, the two are lined up by ear.
pub fn accepted_links(left: Entry, right: Entry, seen: Seen) -> List<Link> {
  if seen.left_stem == left.stem_key and seen.right_stem == right.stem_key { return seen.links }
  alignment.best_links(left.parts.stem, right.parts.stem, likeness.by_ear)
}
