// Why a verdict can't change its own pair's support. It bears only on that pair, on its two words
// and on their twins, and every pair that has one of those shares a stem with it.
part of evidence

pub spec fn differ_only_about(pair: Pair, before: Study, after: Study) -> Bool {
  before.kept_loans == after.kept_loans and every other: Pair {
    other == pair or before.rulings.get(other) == after.rulings.get(other)
  }
}

spec fn Stems.is_from(self, words: Lexicon) -> Bool {
  words.has(@pair)
    and @left == words.left[@pair.left].stem_key
    and @right == words.right[@pair.right].stem_key
}

// Giving, changing or withdrawing a verdict leaves that pair's support and roots alone. That goes
// for "borrowed" too, though it takes other pairs out of the table.
pub proof fn own_verdict_changes_no_support(
  judged: Stems,
  shown: Match,
  words: Lexicon,
  study: Study,
  table: Table,
  changed: Study,
  changed_table: Table,
) {
  require judged.is_from(words) and differ_only_about(judged.pair, study, changed)
  require table.is_of(study, words) and changed_table.is_of(changed, words)
  claim table.support(shown, judged) == changed_table.support(shown, judged)
  claim table.roots(shown, judged) == changed_table.roots(shown, judged)

  support_is_kept(judged, shown, words, study, table, changed, changed_table)
  support_is_kept(judged, shown, words, changed, changed_table, study, table)
}

proof fn support_is_kept(
  judged: Stems,
  shown: Match,
  words: Lexicon,
  study: Study,
  table: Table,
  changed: Study,
  changed_table: Table,
) {
  require judged.is_from(words) and differ_only_about(judged.pair, study, changed)
  require table.is_of(study, words) and changed_table.is_of(changed, words)
  claim table.support(shown, judged) <= changed_table.support(shown, judged)
  claim table.roots(shown, judged) <= changed_table.roots(shown, judged)

  prove every witness in table.witnesses {
    if not overlap(witness.stems, judged) { changed_table.witnesses.has(witness) }
  } by {
    evidence_is_kept(witness.stems.pair, judged, words, study, changed)
    prove every other in changed_table.witnesses {
      if other.stems.pair == witness.stems.pair { other == witness }
    } by {
      witness_is_kept(witness, other, words, study, changed)
    }
  }

  spec ours = table.witnesses.filter(
    witness => witness.columns.has(shown) and not overlap(witness.stems, judged)
  )
  spec theirs = changed_table.witnesses.filter(
    witness => witness.columns.has(shown) and not overlap(witness.stems, judged)
  )
  pigeonhole(ours, witness => witness, theirs)
  roots.grow_with_the_pairs(ours, theirs)
}

proof fn witness_is_kept(a: Witness, b: Witness, words: Lexicon, study: Study, changed: Study) {
  require a.stems.pair == b.stems.pair
    and study.rulings.get(a.stems.pair) == changed.rulings.get(a.stems.pair)
  require is_as_accepted(a, study, words) and is_as_accepted(b, changed, words)
  claim a == b
}

spec fn has_other_stems(pair: Pair, judged: Stems, words: Lexicon) -> Bool {
  words.has(pair)
    and words.left[pair.left].stem_key != judged.left
    and words.right[pair.right].stem_key != judged.right
}

proof fn evidence_is_kept(pair: Pair, judged: Stems, words: Lexicon, study: Study, changed: Study) {
  require judged.is_from(words) and differ_only_about(judged.pair, study, changed)
  require has_other_stems(pair, judged, words)
  claim is_evidence(pair, study, words) == is_evidence(pair, changed, words)

  // Neither the pair nor any pair of its twins gains or loses a loan.
  inheritance_is_kept(pair, judged, words, study, changed)
  prove every other: Pair {
    if are_one_pair(pair, other, words) {
      is_inherited(other, study, words) == is_inherited(other, changed, words)
        and study.rulings.has(other) == changed.rulings.has(other)
    }
  } by {
    inheritance_is_kept(other, judged, words, study, changed)
  }

  prove repeats_another(pair, study, words) == repeats_another(pair, changed, words)
}

proof fn inheritance_is_kept(
  pair: Pair,
  judged: Stems,
  words: Lexicon,
  study: Study,
  changed: Study,
) {
  require judged.is_from(words) and differ_only_about(judged.pair, study, changed)
  require has_other_stems(pair, judged, words)
  claim is_inherited(pair, study, words) == is_inherited(pair, changed, words)

  prove every word: Int {
    if not judged.pair.has(word) { study.is_direct_loan(word) == changed.is_direct_loan(word) }
  }
}
