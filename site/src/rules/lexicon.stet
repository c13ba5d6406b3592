// The words of the two languages that are being compared, each taken apart.
import ./alignment { Link }
import ./likeness
import ./stems { Parts }
import ./study { Language, Pair, Seen, Word }

pub data Entry { id: Int, word: Word, parts: Parts, stem_key: Text }

// Each side is keyed by its words' ids.
pub data Lexicon { left: Map<Int, Entry> = Map(), right: Map<Int, Entry> = Map() }

pub fn entries(words: Map<Int, Word>, language_id: Int, language: Language) -> Map<Int, Entry> {
  spelling = language.spelling()
  var found = Map<Int, Entry>()
  for id, word in words {
    if word.language != language_id { continue }
    parts = spelling.take_apart(word.form)
    found[id] = Entry { id, word, parts, stem_key: parts.stem_key() }
  }

  found
}

pub fn Lexicon.has(self, pair: Pair) -> Bool { @left.has(pair.left) and @right.has(pair.right) }

// An accepted pair keeps the alignment that it was accepted with, so the table never feeds on its
// own guesses. If a stem has been changed since, the two are lined up by ear.
pub fn accepted_links(left: Entry, right: Entry, seen: Seen) -> List<Link> {
  if seen.left_stem == left.stem_key and seen.right_stem == right.stem_key { return seen.links }
  alignment.best_links(left.parts.stem, right.parts.stem, likeness.by_ear)
}
