// How words are written, wherever they appear.
import locale
import ../rules/comparison { Case }
import ../rules/glosses
import ../rules/lexicon { Entry }
import ../rules/stems { Parts }
import ../rules/study { Pair }
import ../state/current

pub fn entries_of(pair: Pair) -> (Entry, Entry)? {
  (try current.lexicon.left.get(pair.left), try current.lexicon.right.get(pair.right))
}

// What a pair means, or what each of its words does.
pub fn gloss_of(found: Case) -> Text {
  if found.meaning is some(meaning) { return meaning }
  (left, right) = entries_of(found.pair) else return ""
  "{left.word.meaning()} / {right.word.meaning()}"
}

// What any of these words means, in the order of the alphabet.
pub fn meanings_of(ids: [Int]) -> Text {
  var by_key = Map<Text, Text>()
  for id in ids {
    for meaning in current.words[id].meanings {
      _ = by_key.get_or_insert(glosses.key(meaning), meaning)
    }
  }

  var meanings = by_key.values()
  locale.sort_by(edit meanings, meaning => meaning)
  meanings.join("; ")
}

// The words' forms as they were typed.
pub fn listed(ids: [Int]) -> Text { ids.map(id => current.words[id].form).join(", ") }

pub view Form(entry: Entry) { <Prefixed parts={entry.parts}/> }

// A word of any language, and not only of the two that are being compared.
pub view ListedForm(id: Int) {
  word = current.words.get(id) else return
  spelling = @spellings.get(word.language) else return

  <Prefixed parts={spelling.take_apart(word.form)}/>
}

live spellings = Map.of(current.languages.keys(), id => (id, current.languages[id].spelling()))

// A word with its prefix faded.
view Prefixed(parts: Parts) {
  <span class="form">
    if not parts.prefix.is_empty() { <span class="prefix">"{parts.prefix}-"</span> }
    {parts.written_stem()}
  </span>
}

pub fn language_of(word: Int) -> Text { current.name_of(current.words.get(word)?.language) }

pub view Forms(pair: Pair) {
  (left, right) = entries_of(pair) else return

  <span class="forms">
    <Form entry={left}/><span class="prefix">" ~ "</span><Form entry={right}/>
  </span>
}

// A word as the page has read it, with a box for each sound.
pub view Sounds(parts: Parts) {
  <span class="pieces form">
    if not parts.prefix.is_empty() { <span class="prefix">"{parts.prefix}-"</span> }
    for i, sound in parts.stem key i { <span class="sound">{sound.written}</span> }
  </span>
}
