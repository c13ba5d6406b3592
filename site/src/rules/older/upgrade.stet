// Brings a study that an earlier version saved up to date, as it's opened.
part of study

// A new way of reading changes stems that the linguist hasn't touched. That mustn't clear a loan,
// or lose an alignment that still applies.
pub fn Study.upgrade(edit self) {
  if @reads_colons and @reads_whole_stems { return }
  for id, _ in copy @languages {
    before = @with_older_stems(id) else continue
    @keep_parted(before, id)
    @carry_alignments(before, id)
  }

  (@reads_colons, @reads_whole_stems) = (true, true)
}

// Each word of the language is spelled out as the stem that it had, as in "-t aᵐ b a", with its
// number. It's none if they all have the same stems now.
fn Study.with_older_stems(self, id: Int) -> Study? {
  claim if result is some(before) { @differs_only_in(id, before) }

  language = @languages[id]
  older = OlderSpelling(@as_read_then(language.prefixes), language.sounds)
  spelling = language.spelling()
  var earlier = copy self, has_changed = false
  for word_id, word in @words {
    if word.language != id { continue }
    key = older.stem_key(@as_read_then(word.form))
    has_changed = has_changed or key != spelling.take_apart(word.form).stem_key()
    earlier.words[word_id].form = "-{key}{stems.number_of(word.form) else ' '}"
  }

  if has_changed { earlier } else { none }
}

// A full stop is ignored, as a colon used to be.
fn Study.as_read_then(self, text: Str) -> Text {
  if @reads_colons { text } else { text.replace(":", ".") }
}

fn Study.carry_alignments(edit self, before: Study, language: Int) {
  earlier = lexicon.entries(before.words, language, before.languages[language])
  now = lexicon.entries(@words, language, @languages[language])
  for pair, edit ruling in @rulings {
    if earlier.get(pair.left) is some(entry) {
      ruling.seen.left_stem = carried(ruling.seen.left_stem, entry.parts, now[pair.left].parts)
    }

    if earlier.get(pair.right) is some(entry) {
      ruling.seen.right_stem = carried(ruling.seen.right_stem, entry.parts, now[pair.right].parts)
    }
  }
}

// The links don't apply if the stem had been changed, or if its sounds aren't where they were.
fn carried(seen_key: Str, earlier: Parts, now: Parts) -> Text {
  is_same = stems.is_same_stem(seen_key, earlier.stem_key()) and outline(earlier) == outline(now)
  if is_same { now.stem_key() } else { seen_key }
}

fn outline(parts: Parts) -> List<Text> {
  parts.stem.map(sound => Letter { written: sound.written, plain: sound.plain }.bare())
}
