// Brings a study that an earlier version saved up to date, as it's opened.
part of study

// Reading a colon as length changes stems that the linguist hasn't touched. That mustn't clear a
// loan, or lose the alignment that a pair was accepted with.
pub fn Study.upgrade(edit self) {
  if @reads_colons { return }
  @reads_colons = true
  for id, _ in copy @languages {
    if not @words.any((_, word) => word.language == id and word.form.has(':')) { continue }
    before = @with_colons_ignored(id)
    @keep_parted(before, id)
    @carry_alignments(before, id)
  }
}

// A full stop is ignored, as a colon used to be.
fn Study.with_colons_ignored(self, language: Int) -> Study {
  claim @differs_only_in(language, result)

  var earlier = copy self
  if edit earlier.languages.get(language) is some(it) {
    it.prefixes = it.prefixes.replace(":", ".")
  }

  for id, word in @words {
    if word.language == language { earlier.words[id].form = word.form.replace(":", ".") }
  }

  earlier
}

fn Study.carry_alignments(edit self, before: Study, language: Int) {
  earlier = lexicon.entries(before.words, language, before.languages[language])
  now = lexicon.entries(@words, language, @languages[language])
  for pair, edit ruling in @rulings {
    if earlier.get(pair.left) is some(entry) {
      ruling.seen.left_stem = carried(ruling.seen.left_stem, entry.parts, now[pair.left].parts)
    }

    if earlier.get(pair.right) is some(entry) {
      ruling.seen.right_stem = carried(ruling.seen.right_stem, entry.parts, now[pair.right].parts)
    }
  }
}

// The links don't apply if the stem had been changed, or if a guessed prefix has joined it.
fn carried(seen_key: Str, earlier: Parts, now: Parts) -> Text {
  is_same = stems.is_same_stem(seen_key, earlier.stem_key()) and earlier.stem.size == now.stem.size
  if is_same { now.stem_key() } else { seen_key }
}
