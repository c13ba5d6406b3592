// Brings a study that an earlier version saved up to date, as it's opened. versions.stet says what
// each of them read differently.
part of study

// A new way of reading changes stems that the linguist hasn't touched. That mustn't clear a loan,
// or lose an alignment that still applies.
pub fn Study.upgrade(edit self) {
  version = stems.older_version(@reads_colons, @reads_whole_stems) else return
  for id, language in copy @languages {
    older = OlderSpelling(version, language.prefixes, language.sounds)
    now = lexicon.entries(@words, id, language)
    earlier = as_read_by(older, now)
    if now.all((word, entry) => entry.stem_key == earlier[word].stem_key) { continue }
    @keep_loans_of(earlier, id)
    @carry_alignments(earlier, now)
  }

  (@reads_colons, @reads_whole_stems) = (true, true)
}

fn as_read_by(older: OlderSpelling, entries: Map<Int, Entry>) -> Map<Int, Entry> {
  claim every id, entry in result { entry.id == id }

  var earlier = Map<Int, Entry>()
  for id, entry in entries {
    earlier[id] = Entry(id, entry.word, older.take_apart(entry.word.form))
  }

  earlier
}

// `earlier` has the language's words as they were read. A loan's twin among them is still a loan.
fn Study.keep_loans_of(edit self, earlier: Map<Int, Entry>, language: Int) {
  proved require every id, entry in earlier { entry.id == id }
  claim identical(self, Study { ..old self, kept_loans: @kept_loans, parted_loans: @parted_loans })
  claim every id in old @kept_loans { @kept_loans.has(id) }
  claim every loan, a in earlier {
    every id, b in earlier {
      if old @is_direct_loan(loan) and lexicon.are_one_word(a, b) { @is_loan_or_twin(id) }
    }
  }

  loans = @direct_loans()
  if loans.is_empty() { return }
  @keep_lost_twins(twins.of_words_on(lexicon.with_twins(earlier), loans), language)
}

fn Study.carry_alignments(edit self, earlier: Map<Int, Entry>, now: Map<Int, Entry>) {
  for pair, edit ruling in @rulings {
    if earlier.get(pair.left) is some(entry) {
      ruling.seen.left_stem = carried(ruling.seen.left_stem, entry, now[pair.left])
    }

    if earlier.get(pair.right) is some(entry) {
      ruling.seen.right_stem = carried(ruling.seen.right_stem, entry, now[pair.right])
    }
  }
}

// The links don't apply if the stem had been changed, or if its sounds aren't where they were.
fn carried(seen_key: Str, earlier: Entry, now: Entry) -> Text {
  is_same = stems.is_same_stem(seen_key, earlier.stem_key) and outline(earlier) == outline(now)
  if is_same { now.stem_key } else { seen_key }
}

// The stem's sounds, without their length marks or raised letters.
fn outline(entry: Entry) -> List<Text> {
  entry.parts.stem.map(sound => Letter { written: sound.written, plain: sound.plain }.bare())
}
