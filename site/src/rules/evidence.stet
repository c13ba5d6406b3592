// The table of correspondences, and the accepted pairs that are behind it.
import ./alignment { Match }
import ./lexicon { Entry, Lexicon, are_one_word }
import ./roots
import ./study { Pair, Ruling, Study }

part proofs/own_verdict

// A pair, with the keys of its two stems.
pub data Stems { pair: Pair, left: Text, right: Text }

// An accepted pair that counts as evidence.
pub data Witness { stems: Stems, columns: List<Match> }

pub type Table {
  pub readonly witnesses: List<Witness>,
  pub readonly cells: Map<Match, List<Witness>>,
}
  // A count is the size of a cell, and a cell has just the witnesses that show its correspondence.
  claim every shown, cell in @cells {
    cell == @witnesses.filter(witness => witness.columns.has(shown))
  }
  claim every witness in @witnesses {
    every column in witness.columns { @cells.has(column) }
  }

  // No pair is in the table twice, and no count is zero.
  claim @witnesses.all_distinct(witness => witness.stems.pair)
  claim every _, cell in @cells { not cell.is_empty() }

pub fn Table.new(study: Study, words: Lexicon) -> Table {
  // Only pairs that were ruled related are evidence.
  claim every witness in result.witnesses {
    study.rulings.get(witness.stems.pair)?.verdict == some(:related)
  }

  // None has a loan, or the singular or plural of one.
  claim every witness in result.witnesses {
    not words.is_loan_or_compared_twin(study, witness.stems.pair.left)
      and not words.is_loan_or_compared_twin(study, witness.stems.pair.right)
  }

  // Two words never count twice, as singulars and again as plurals.
  claim every a in result.witnesses {
    every b in result.witnesses {
      a.stems.pair == b.stems.pair or not are_one_pair(a.stems.pair, b.stems.pair, words)
    }
  }

  // Every other related pair of these two languages is evidence, exactly once.
  claim every pair, _ in study.rulings {
    if is_evidence(pair, study, words) {
      result.witnesses.count(witness => witness.stems.pair == pair) == 1
    }
  }

  claim every witness in result.witnesses { is_evidence(witness.stems.pair, study, words) }

  // A witness shows the sounds of its own two stems, and nothing of their prefixes.
  claim every witness in result.witnesses { is_spelled_from(witness, words) }

  claim result.is_of(study, words)

  witnesses = witnesses_in(study, words)
  prove every a in witnesses {
    every b in witnesses {
      a.stems.pair == b.stems.pair or not are_one_pair(a.stems.pair, b.stems.pair, words)
    }
  } by {
    one_twin_pair_is_evidence(a.stems.pair, b.stems.pair, study, words)
  }

  tabulate(witnesses)
}

// This settles which witnesses a table has, and what each of them shows.
pub spec fn Table.is_of(self, study: Study, words: Lexicon) -> Bool {
  (every witness in @witnesses {
    is_evidence(witness.stems.pair, study, words) and is_as_accepted(witness, study, words)
  })
    and every pair, _ in study.rulings {
      if is_evidence(pair, study, words) {
        any witness in @witnesses { witness.stems.pair == pair }
      }
    }
}

spec fn is_as_accepted(witness: Witness, study: Study, words: Lexicon) -> Bool {
  opaque
  ruling = study.rulings.get(witness.stems.pair) else return false
  is_lined_up_by(witness, ruling, words)
}

spec fn is_lined_up_by(witness: Witness, ruling: Ruling, words: Lexicon) -> Bool {
  opaque
  left = words.left.get(witness.stems.pair.left) else return false
  right = words.right.get(witness.stems.pair.right) else return false
  witness.stems.left == left.stem_key
    and witness.stems.right == right.stem_key
    and witness.columns == alignment.columns(
      left.parts.stem,
      right.parts.stem,
      lexicon.accepted_links(left, right, ruling.seen),
    )
}

fn witnesses_in(study: Study, words: Lexicon) -> List<Witness> {
  claim every witness in result { is_evidence(witness.stems.pair, study, words) }
  claim every witness in result { is_spelled_from(witness, words) }
  claim every witness in result { is_as_accepted(witness, study, words) }
  claim result.all_distinct(witness => witness.stems.pair)
  claim every pair, _ in study.rulings {
    if is_evidence(pair, study, words) { result.count(witness => witness.stems.pair == pair) == 1 }
  }

  loans = words.loans_and_compared_twins(study)
  var witnesses = List<Witness>()
  for pair, ruling in study.rulings {
    if not should_count(pair, study, words, loans) { continue }
    if witness_for(pair, ruling, words) is some(witness) { witnesses.push(witness) }
  }

  witnesses
}

// Of the related pairs that have the same two words or their twins, the first listed stands for
// them all.
pub spec fn is_evidence(pair: Pair, study: Study, words: Lexicon) -> Bool {
  opaque
  is_inherited(pair, study, words) and not repeats_another(pair, study, words)
}

pub spec fn is_inherited(pair: Pair, study: Study, words: Lexicon) -> Bool {
  opaque
  words.has(pair)
    and study.rulings.get(pair)?.verdict == some(:related)
    and not words.is_loan_or_compared_twin(study, pair.left)
    and not words.is_loan_or_compared_twin(study, pair.right)
}

pub spec fn repeats_another(pair: Pair, study: Study, words: Lexicon) -> Bool {
  opaque
  any other, _ in study.rulings {
    (other.left < pair.left or (other.left == pair.left and other.right < pair.right))
      and are_one_pair(pair, other, words)
      and is_inherited(other, study, words)
  }
}

spec fn are_one_pair(a: Pair, b: Pair, words: Lexicon) -> Bool {
  opaque
  words.has(a)
    and words.has(b)
    and are_one_word(words.left[a.left], words.left[b.left])
    and are_one_word(words.right[a.right], words.right[b.right])
}

proof fn one_twin_pair_is_evidence(a: Pair, b: Pair, study: Study, words: Lexicon) {
  require is_evidence(a, study, words) and is_evidence(b, study, words)
  claim a == b or not are_one_pair(a, b, words)

  prove are_one_pair(a, b, words) == are_one_pair(b, a, words)
}

spec fn are_the_loans(loans: Set<Int>, study: Study, words: Lexicon) -> Bool {
  every id: Int { loans.has(id) == words.is_loan_or_compared_twin(study, id) }
}

fn should_count(pair: Pair, study: Study, words: Lexicon, loans: Set<Int>) -> Bool {
  claim if are_the_loans(loans, study, words) { result == is_evidence(pair, study, words) }
  claim if result { words.has(pair) }

  is_accepted(pair, study, words, loans) and not is_repeat(pair, study, words, loans)
}

fn is_accepted(pair: Pair, study: Study, words: Lexicon, loans: Set<Int>) -> Bool {
  claim if are_the_loans(loans, study, words) { result == is_inherited(pair, study, words) }
  claim if result { study.rulings.has(pair) }

  study.rulings.get(pair)?.verdict is some(:related)
    and words.has(pair)
    and not loans.has(pair.left)
    and not loans.has(pair.right)
}

// `loans` is what `words.loans_and_compared_twins` gives.
pub fn is_repeat(pair: Pair, study: Study, words: Lexicon, loans: Set<Int>) -> Bool {
  claim if are_the_loans(loans, study, words) { result == repeats_another(pair, study, words) }

  earlier_twin_pairs(pair, words).any(other => is_accepted(other, study, words, loans))
}

fn earlier_twin_pairs(pair: Pair, words: Lexicon) -> List<Pair> {
  claim every other: Pair {
    result.has(other)
      == ((other.left < pair.left or (other.left == pair.left and other.right < pair.right))
        and are_one_pair(pair, other, words))
  }

  if not words.has(pair) { return [] }
  if words.left[pair.left].twins.is_empty() and words.right[pair.right].twins.is_empty() {
    return []
  }

  (lefts, rights) =
    (itself_and_twins(pair.left, words.left), itself_and_twins(pair.right, words.right))
  all_pairs(lefts, rights).filter(other => (other.left, other.right) < (pair.left, pair.right))
}

fn itself_and_twins(id: Int, side: Map<Int, Entry>) -> List<Int> {
  proved require lexicon.is_indexed(side) and side.has(id)
  claim every other: Int {
    result.has(other) == (side.has(other) and are_one_word(side[id], side[other]))
  }

  [id] + side[id].twins
}

fn all_pairs(lefts: [Int], rights: [Int]) -> List<Pair> {
  claim every pair: Pair {
    result.has(pair) == (lefts.has(pair.left) and rights.has(pair.right))
  }

  lefts.flat_map(left => rights.map(right => Pair { left, right }))
}

spec fn is_spelled_from(witness: Witness, words: Lexicon) -> Bool {
  left = words.left.get(witness.stems.pair.left) else return false
  right = words.right.get(witness.stems.pair.right) else return false
  witness.stems.left == left.stem_key
    and witness.stems.right == right.stem_key
    and witness.columns.filter_map(column => column.left)
      == left.parts.stem.map(sound => sound.plain)
    and witness.columns.filter_map(column => column.right)
      == right.parts.stem.map(sound => sound.plain)
}

fn witness_for(pair: Pair, ruling: Ruling, words: Lexicon) -> Witness? {
  claim (result is not none) == words.has(pair)
  claim if result is some(witness) {
    witness.stems.pair == pair
      and is_spelled_from(witness, words)
      and is_lined_up_by(witness, ruling, words)
  }

  left = try words.left.get(pair.left)
  right = try words.right.get(pair.right)
  links = lexicon.accepted_links(left, right, ruling.seen)
  Witness {
    stems: Stems { pair, left: left.stem_key, right: right.stem_key },
    columns: alignment.columns(left.parts.stem, right.parts.stem, links),
  }
}

fn tabulate(witnesses: List<Witness>) -> Table {
  proved require witnesses.all_distinct(witness => witness.stems.pair)
  claim result.witnesses == witnesses

  var cells = Map<Match, List<Witness>>()
  for witness in witnesses {
    for column in witness.columns {
      if not cells.has(column) {
        cells[column] = witnesses.filter(other => other.columns.has(column))
      }
    }
  }

  Table { witnesses, cells }
}

// The accepted pairs behind a count.
pub fn Table.behind(self, shown: Match) -> List<Witness> {
  claim result == @witnesses.filter(witness => witness.columns.has(shown))
  claim result.all_distinct(witness => witness.stems.pair)

  @cells.get(shown) else []
}

// Two pairs that share a word, or just a stem as "tree" and "medicine" often do, may be one piece
// of history. So neither is evidence for the other.
pub fn Stems.is_independent_of(self, other: Stems) -> Bool {
  @pair.left != other.pair.left
    and @pair.right != other.pair.right
    and @left != other.left
    and @right != other.right
}

spec fn overlap(a: Stems, b: Stems) -> Bool {
  a.pair.left == b.pair.left
    or a.pair.right == b.pair.right
    or a.left == b.left
    or a.right == b.right
}

// How many accepted pairs can speak for a correspondence, when `judged` is the pair in question.
pub fn Table.support(self, shown: Match, judged: Stems) -> Size {
  claim result == @witnesses.count(
    witness => witness.columns.has(shown) and not overlap(witness.stems, judged)
  )

  claim result == 0 or @cells.has(shown)

  // With no other pair to show it, a correspondence has no support.
  claim result
    <= @witnesses.count(witness => witness.columns.has(shown) and witness.stems.pair != judged.pair)

  cell = @cells.get(shown) else return 0
  cell.count(witness => witness.stems.is_independent_of(judged))
}

// The pairs that `support` counts.
pub fn Table.supporters(self, shown: Match, judged: Stems) -> List<Witness> {
  claim result == @witnesses.filter(
    witness => witness.columns.has(shown) and not overlap(witness.stems, judged)
  )

  claim result.size == @support(shown, judged)
  claim result.all_distinct(witness => witness.stems.pair)
  claim every witness in result {
    @witnesses.has(witness) and witness.columns.has(shown) and witness.stems.pair != judged.pair
  }

  proof filters_combine(@witnesses, shown, judged)
  @behind(shown).filter(witness => witness.stems.is_independent_of(judged))
}

// The roots of the pairs that `support` counts. Scores, alignments and doubts go by these alone.
pub spec fn Table.roots(self, shown: Match, judged: Stems) -> Size {
  opaque

  claim result <= @support(shown, judged)

  roots.among(
    @witnesses.filter(witness => witness.columns.has(shown) and not overlap(witness.stems, judged))
  )
}

pub fn Table.all_roots(self, shown: Match, judged: Stems) -> Size {
  claim result == @roots(shown, judged)

  // There can't be more roots than the cell has pairs.
  cell = @cells.get(shown) else return 0
  @roots_up_to(cell.size, shown, judged)
}

pub fn Table.roots_up_to(self, enough: Size, shown: Match, judged: Stems) -> Size {
  claim result == min(enough, @roots(shown, judged))
  claim if result >= 2 { roots.recurs(@supporters(shown, judged)) }

  proof roots.two_recur(@supporters(shown, judged))
  cell = @cells.get(shown) else return 0
  roots.up_to(enough, judged, cell)
}

pub fn Table.roots_up_to_two(self, shown: Match, judged: Stems) -> Size {
  claim result == min(2, @roots(shown, judged))

  proof filters_combine(@witnesses, shown, judged)
  cell = @cells.get(shown) else return 0
  roots.up_to_two(judged, cell)
}

// The correspondences that the whole table shows to be regular.
pub fn Table.regular(self) -> List<Match> {
  claim every shown: Match { result.has(shown) == (roots.among(@behind(shown)) >= 2) }
  claim every shown: Match { result.has(shown) == roots.recurs(@behind(shown)) }

  prove every shown: Match {
    (roots.among(@behind(shown)) >= 2) == roots.recurs(@behind(shown))
  } by {
    roots.two_recur(@behind(shown))
  }

  @cells.keys().filter(shown => roots.count(@cells[shown]) >= roots.for_regular)
}

proof fn filters_combine(witnesses: [Witness], shown: Match, judged: Stems) {
  claim witnesses
      .filter(witness => witness.columns.has(shown))
      .filter(witness => witness.stems.is_independent_of(judged))
    == witnesses.filter(
      witness => witness.columns.has(shown) and not overlap(witness.stems, judged)
    )

  if witnesses.size > 0 {
    filters_combine(witnesses[..witnesses.size - 1], shown, judged)
  }
}
