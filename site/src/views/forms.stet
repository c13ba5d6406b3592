// How words are written, wherever they appear.
import ../rules/comparison { Case }
import ../rules/lexicon { Entry }
import ../rules/stems { Parts }
import ../rules/study { Pair }
import ../state/saved

pub fn entries_of(pair: Pair) -> (Entry, Entry)? {
  (try saved.words.left.get(pair.left), try saved.words.right.get(pair.right))
}

// What a pair means, or what each of its words does.
pub fn gloss_of(found: Case) -> Text {
  if found.meaning is some(meaning) { return meaning }
  (left, right) = entries_of(found.pair) else return ""
  "{left.word.meaning()} / {right.word.meaning()}"
}

// A word with its prefix faded.
pub view Form(entry: Entry) {
  <span class="form">
    if not entry.parts.prefix.is_empty() { <span class="prefix">"{entry.parts.prefix}-"</span> }
    {entry.parts.written_stem()}
  </span>
}

pub view Forms(pair: Pair) {
  (left, right) = entries_of(pair) else return

  <span class="forms">
    <Form entry={left}/><span class="prefix">" ~ "</span><Form entry={right}/>
  </span>
}

// A word as the page has read it, with a box for each sound.
pub view Sounds(parts: Parts) {
  <span class="pieces form">
    if not parts.prefix.is_empty() { <span class="prefix">"{parts.prefix}-"</span> }
    for i, sound in parts.stem key i { <span class="sound">{sound.written}</span> }
  </span>
}
