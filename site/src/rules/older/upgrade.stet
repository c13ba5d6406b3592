// Brings a study that an earlier version saved up to date, as it's opened. versions.stet says what
// each of them read differently.
part of study

// A new way of reading changes stems that the linguist hasn't touched. That mustn't clear a loan,
// or lose an alignment that still applies.
pub fn Study.upgrade(edit self) {
  @respell_seen_stems()
  version = stems.older_version(@reads_colons, @reads_whole_stems) else return
  for id, language in copy @languages {
    older = OlderSpelling(version, language.prefixes, language.sounds)
    now = lexicon.entries(@words, id, language)
    earlier = as_read_by(older, now)
    if now.all((word, entry) => entry.stem_key == earlier[word].stem_key) { continue }
    @keep_loans_of(earlier, id)
    @carry_alignments(earlier, now)
  }

  (@reads_colons, @reads_whole_stems) = (true, true)
}

// No flag says that this has been done, so it's done for every study.
fn Study.respell_seen_stems(edit self) {
  // Each key goes with a word that it was saved for.
  var saved_for = Map<Text, Int>()
  for pair, ruling in @rulings {
    saved_for[ruling.seen.left_stem] = pair.left
    saved_for[ruling.seen.right_stem] = pair.right
  }

  var respelled = stems.respelled_keys(saved_for.keys())
  if respelled.is_empty() { return }

  // An odd stack of accents can make a word's present key look outdated, and that one has to stay.
  spellings = Map.of(@languages.keys(), id => (id, @languages[id].spelling()))
  respelled.retain((key, _) => {
    word = @words[saved_for[key]]
    spelling = spellings.get(word.language) else return true
    spelling.take_apart(word.form).stem_key() != key
  })

  for _, edit ruling in @rulings {
    if respelled.get(ruling.seen.left_stem) is some(key) { ruling.seen.left_stem = key }
    if respelled.get(ruling.seen.right_stem) is some(key) { ruling.seen.right_stem = key }
  }
}

fn as_read_by(older: OlderSpelling, entries: Map<Int, Entry>) -> Map<Int, Entry> {
  claim every id, entry in result { entry.id == id }

  var earlier = Map<Int, Entry>()
  for id, entry in entries {
    earlier[id] = Entry(id, entry.word, older.take_apart(entry.word.form))
  }

  earlier
}

// `earlier` has the language's words as they were read. A loan's twin among them is still a loan.
fn Study.keep_loans_of(edit self, earlier: Map<Int, Entry>, language: Int) {
  proved require every id, entry in earlier { entry.id == id }
  claim identical(self, Study { ..old self, kept_loans: @kept_loans, parted_loans: @parted_loans })
  claim every id in old @kept_loans { @kept_loans.has(id) }
  claim every loan, a in earlier {
    every id, b in earlier {
      if old @is_direct_loan(loan) and lexicon.are_one_word(a, b) { @is_loan_or_twin(id) }
    }
  }

  loans = @direct_loans()
  if loans.is_empty() { return }
  had = twins.of_words_on(lexicon.with_twins(earlier), loans)
  prove every loan, a in earlier {
    every id, b in earlier {
      if loans.has(loan) and id != loan and lexicon.are_one_word(a, b) {
        had.has(Twins { word: loan, twin: id })
      }
    }
  }

  @keep_lost_twins(had, language)
  prove every it in had { @is_loan_or_twin(it.twin) }
}

fn Study.carry_alignments(edit self, earlier: Map<Int, Entry>, now: Map<Int, Entry>) {
  for pair, edit ruling in @rulings {
    if earlier.get(pair.left) is some(entry) {
      ruling.seen.left_stem = carried(ruling.seen.left_stem, entry, now[pair.left])
    }

    if earlier.get(pair.right) is some(entry) {
      ruling.seen.right_stem = carried(ruling.seen.right_stem, entry, now[pair.right])
    }
  }
}

// The links don't apply if the stem had been changed, or if its sounds aren't where they were.
fn carried(seen_key: Str, earlier: Entry, now: Entry) -> Text {
  is_same = seen_key == earlier.stem_key and outline(earlier) == outline(now)
  if is_same { now.stem_key } else { seen_key }
}

// The stem's sounds, without their length marks or raised letters.
fn outline(entry: Entry) -> List<Text> {
  entry.parts.stem.map(sound => Letter { written: sound.written, plain: sound.plain }.bare())
}
