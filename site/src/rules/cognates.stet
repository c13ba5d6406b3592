// Gathers the verdicts on every two languages into sets of cognates.
import ./chains { Chain, Groups, Joins }
import ./lexicon { Lexicon }
import ./study { Pair, Study }
import ./twins { Twins }

part proofs/cognates

// A related verdict joins two words, and so does being twins. Nothing joins a loan.
pub spec fn are_joined(study: Study, a: Int, b: Int) -> Bool {
  not study.is_loan_or_twin(a)
    and not study.is_loan_or_twin(b)
    and (is_related(study, a, b) or is_related(study, b, a) or study.are_twins(a, b))
}

spec fn is_related(study: Study, left: Int, right: Int) -> Bool {
  study.words.has(left)
    and study.words.has(right)
    and study.rulings.get(Pair { left, right })?.verdict == some(:related)
}

pub spec fn is_chain(study: Study, words: [Int], from: Int, to: Int) -> Bool {
  words.size > 0
    and words[0] == from
    and words[words.size - 1] == to
    and every i in 1..words.size { are_joined(study, words[i - 1], words[i]) }
}

pub spec fn are_connected(study: Study, a: Int, b: Int) -> Bool {
  opaque
  any chain: Chain { is_chain(study, chain.words, a, b) }
}

// The words that chains connect to this one span two languages or more.
pub spec fn is_in_a_set(study: Study, word: Int) -> Bool {
  opaque
  any a, first in study.words {
    any b, second in study.words {
      first.language != second.language
        and are_connected(study, word, a)
        and are_connected(study, word, b)
    }
  }
}

pub spec fn are_in_one_set(study: Study, a: Int, b: Int) -> Bool {
  is_in_a_set(study, a) and are_connected(study, a, b)
}

pub spec fn is_conflict(study: Study, pair: Pair) -> Bool {
  study.rulings.get(pair)?.verdict == some(:unrelated)
    and are_in_one_set(study, pair.left, pair.right)
}

pub spec fn has_conflict(study: Study, word: Int) -> Bool {
  opaque
  any pair, _ in study.rulings {
    is_conflict(study, pair) and are_connected(study, word, pair.left)
  }
}

pub spec fn is_implied(study: Study, pair: Pair) -> Bool {
  not study.rulings.has(pair)
    and are_in_one_set(study, pair.left, pair.right)
    and not has_conflict(study, pair.left)
}

// A set goes by the name of its group. A group that's all in one language isn't a set.
pub type Cognates {
  pub readonly loans_and_all_twins: Set<Int>,
  joins: Joins,
  pub readonly groups: Groups,
  pub readonly sets: Map<Int, List<Int>>,
  pub readonly conflicts: List<Pair>,
  marked: Set<Int>,
}

// All that `new` promises.
pub spec fn Cognates.is_of(self, study: Study) -> Bool {
  are_the_loans(@loans_and_all_twins, study)
    and are_the_joins(@joins, study)
    and are_the_groups(@groups, study)
    and are_the_sets(@sets, @groups, study)
    and are_the_conflicts(@conflicts, study)
    and are_the_marked(@marked, @groups, study)
}

spec fn are_the_twins(all_twins: [Twins], study: Study) -> Bool {
  every it: Twins { all_twins.has(it) == study.are_twins(it.word, it.twin) }
}

spec fn are_the_loans(loans: Set<Int>, study: Study) -> Bool {
  every id: Int { loans.has(id) == study.is_loan_or_twin(id) }
}

spec fn are_the_joins(joins: Joins, study: Study) -> Bool {
  every a: Int {
    every b: Int { joins.has(a, b) == are_joined(study, a, b) }
  }
}

spec fn are_the_groups(groups: Groups, study: Study) -> Bool {
  every a: Int {
    every b: Int { (groups.of(a) == groups.of(b)) == are_connected(study, a, b) }
  }
}

spec fn are_the_sets(sets: Map<Int, List<Int>>, groups: Groups, study: Study) -> Bool {
  (every word: Int { sets.has(groups.of(word)) == is_in_a_set(study, word) })
    and every name, ids in sets {
      every id: Int {
        ids.has(id) == (study.words.has(id) and groups.of(id) == name)
      }
    }
}

spec fn are_the_conflicts(conflicts: [Pair], study: Study) -> Bool {
  every pair: Pair { conflicts.has(pair) == is_conflict(study, pair) }
}

spec fn are_the_marked(marked: Set<Int>, groups: Groups, study: Study) -> Bool {
  every word: Int { marked.has(groups.of(word)) == has_conflict(study, word) }
}

// `all_twins` is what `twins.all` gives.
pub fn Cognates.new(study: Study, all_twins: [Twins]) -> Cognates {
  claim if are_the_twins(all_twins, study) { result.is_of(study) }

  loans = loans_among(study, all_twins)
  joins = joins_in(study, all_twins, loans)
  groups = joins.groups()
  prove if are_the_joins(joins, study) { are_the_groups(groups, study) } by {
    same_chains(joins, study)
  }

  sets = sets_in(study, groups)
  conflicts = conflicts_in(study, groups, sets)
  Cognates {
    loans_and_all_twins: loans,
    joins,
    groups,
    sets,
    conflicts,
    marked: groups_with(conflicts, groups),
  }
}

fn groups_with(conflicts: [Pair], groups: Groups) -> Set<Int> {
  claim every study: Study {
    if are_the_groups(groups, study) and are_the_conflicts(conflicts, study) {
      are_the_marked(result, groups, study)
    }
  }

  Set.of(conflicts.map(pair => groups.of(pair.left)))
}

fn loans_among(study: Study, all_twins: [Twins]) -> Set<Int> {
  claim if are_the_twins(all_twins, study) { are_the_loans(result, study) }

  direct = study.direct_loans()
  var loans = copy direct
  for i, it in all_twins {
    invariant every id: Int {
      loans.has(id)
        == (direct.has(id)
          or any done in all_twins[..i] { direct.has(done.word) and done.twin == id })
    }

    if direct.has(it.word) { loans.add(it.twin) }
  }

  loans
}

fn joins_in(study: Study, all_twins: [Twins], loans: Set<Int>) -> Joins {
  claim if are_the_twins(all_twins, study) and are_the_loans(loans, study) {
    are_the_joins(result, study)
  }

  var joins = Joins()
  for pair, ruling in study.rulings {
    invariant every a: Int {
      every b: Int {
        joins.has(a, b)
          == (not loans.has(a)
            and not loans.has(b)
            and ((is_related(study, a, b) and not _rest.has(Pair { left: a, right: b }))
              or (is_related(study, b, a) and not _rest.has(Pair { left: b, right: a }))))
      }
    }

    if ruling.verdict == :related and not loans.has(pair.left) and not loans.has(pair.right) {
      joins.add(pair.left, pair.right)
    }
  }

  spec ruled = joins
  for i, it in all_twins {
    invariant every a: Int {
      every b: Int {
        joins.has(a, b)
          == (ruled.has(a, b)
            or (not loans.has(a)
              and not loans.has(b)
              and (all_twins[..i].has(Twins { word: a, twin: b })
                or all_twins[..i].has(Twins { word: b, twin: a }))))
      }
    }

    if not loans.has(it.word) and not loans.has(it.twin) { joins.add(it.word, it.twin) }
  }

  prove every a: Int {
    every b: Int { study.are_twins(a, b) == study.are_twins(b, a) }
  }

  joins
}

// The sets and their words are in the order that the words were listed, and not the verdicts'.
fn sets_in(study: Study, groups: Groups) -> Map<Int, List<Int>> {
  claim if are_the_groups(groups, study) { are_the_sets(result, groups, study) }

  members = members_of(groups, study)
  var sets = Map<Int, List<Int>>()
  for name, ids in members {
    invariant every other: Int {
      sets.get(other)
        == if members.has(other)
            and not _rest.has(other)
            and spans_languages(members[other], study) {
              members.get(other)
            } else {
              none
            }
    }

    if ids.any(id => study.words[id].language != study.words[ids[0]].language) { sets[name] = ids }
  }

  prove every word: Int {
    if are_the_groups(groups, study) { sets.has(groups.of(word)) == is_in_a_set(study, word) }
  } by {
    unfold is_in_a_set(study, word)
    prove every id, _ in study.words {
      are_connected(study, word, id)
        == (members.has(groups.of(word)) and members[groups.of(word)].has(id))
    }
  }

  sets
}

spec fn spans_languages(ids: [Int], study: Study) -> Bool {
  any a in ids {
    any b in ids { study.words.get(a)?.language != study.words.get(b)?.language }
  }
}

fn members_of(groups: Groups, study: Study) -> Map<Int, List<Int>> {
  claim every id, _ in study.words { result.has(groups.of(id)) and result[groups.of(id)].has(id) }
  claim every name, ids in result {
    every id in ids { study.words.has(id) and groups.of(id) == name }
  }

  var members = Map<Int, List<Int>>()
  for id, _ in study.words { members.get_or_insert(groups.of(id), []).push(id) }
  members
}

fn conflicts_in(study: Study, groups: Groups, sets: Map<Int, List<Int>>) -> List<Pair> {
  claim every pair: Pair {
    result.has(pair)
      == (study.rulings.get(pair)?.verdict == some(:unrelated)
        and groups.of(pair.left) == groups.of(pair.right)
        and sets.has(groups.of(pair.left)))
  }

  var conflicts = List<Pair>()
  for pair, ruling in study.rulings {
    if ruling.verdict != :unrelated { continue }
    group = groups.of(pair.left)
    if group == groups.of(pair.right) and sets.has(group) { conflicts.push(pair) }
  }

  conflicts
}

pub fn Cognates.set_of(self, word: Int) -> Int? {
  group = @groups.of(word)
  if @sets.has(group) { group } else { none }
}

pub fn Cognates.share_a_set(self, a: Int, b: Int) -> Bool {
  claim every study: Study {
    if @is_of(study) { result == are_in_one_set(study, a, b) }
  }

  group = @groups.of(a)
  @sets.has(group) and group == @groups.of(b)
}

// Whether a word is in a set that has a conflict.
pub fn Cognates.is_marked(self, word: Int) -> Bool {
  claim every study: Study {
    if @is_of(study) { result == has_conflict(study, word) }
  }

  @marked.has(@groups.of(word))
}

// Every verdict between the words of one word's set, with the latest last.
pub fn Cognates.verdicts_within(self, word: Int, study: Study) -> List<Pair> {
  claim every pair: Pair {
    result.has(pair)
      == (study.rulings.has(pair)
        and @share_a_set(word, pair.left)
        and @share_a_set(word, pair.right))
  }

  study.rulings.keys()
    .filter(pair => @share_a_set(word, pair.left) and @share_a_set(word, pair.right))
}

pub fn Cognates.shortest_chain(self, pair: Pair) -> List<Int>? {
  claim every study: Study {
    if @is_of(study) { is_shortest_chain(result, study, pair) }
  }

  @joins.shortest_chain(pair.left, pair.right)
}

spec fn is_shortest_chain(found: List<Int>?, study: Study, pair: Pair) -> Bool {
  words = found else return not are_connected(study, pair.left, pair.right)
  is_chain(study, words, pair.left, pair.right) and every other: Chain {
    if is_chain(study, other.words, pair.left, pair.right) { words.size <= other.words.size }
  }
}

// The pairs of the two compared languages that have no verdict, and are in one set with no
// conflict.
pub fn Cognates.implied(self, study: Study, words: Lexicon) -> Set<Pair> {
  claim every pair in result { words.has(pair) and not study.rulings.has(pair) }
  claim every pair: Pair {
    if @is_of(study) and study.words.has(pair.right) {
      result.has(pair) == (words.has(pair) and is_implied(study, pair))
    }
  }

  pairs = @pairs_from(words.left.keys())
  Set.of(pairs.filter(pair => words.has(pair) and not study.rulings.has(pair)))
}

fn Cognates.pairs_from(self, lefts: [Int]) -> List<Pair> {
  claim every pair: Pair {
    result.has(pair) == (lefts.has(pair.left) and @relatives(pair.left).has(pair.right))
  }

  lefts.flat_map(left => @relatives(left).map(right => Pair { left, right }))
}

// The words of a word's set, unless it has a conflict.
fn Cognates.relatives(self, word: Int) -> List<Int> {
  claim every study: Study {
    every other, _ in study.words {
      if @is_of(study) {
        result.has(other) == (are_in_one_set(study, word, other) and not has_conflict(study, word))
      }
    }
  }

  set = @set_of(word) else return []
  if @is_marked(word) { [] } else { @sets[set] }
}

// What the linguist relies on, in the terms that the page asks by.
pub proof fn sets_are_as_ruled(study: Study, gathered: Cognates, a: Int, b: Int) {
  require gathered.is_of(study) and study.words.has(a) and study.words.has(b)

  // Words of different languages are in one set exactly when a chain with no loan connects them.
  claim if study.words[a].language != study.words[b].language {
    gathered.share_a_set(a, b) == are_connected(study, a, b)
  }

  // A set's list has just its words, and a loan is in no set.
  claim (gathered.set_of(a) is some(name) and gathered.sets[name].has(b))
    == gathered.share_a_set(a, b)
  claim if study.is_loan_or_twin(a) { gathered.set_of(a) is none }

  // Every conflict is marked, and nothing else is.
  claim gathered.is_marked(a) == any pair, ruling in study.rulings {
    ruling.verdict == :unrelated
      and gathered.share_a_set(a, pair.left)
      and gathered.share_a_set(a, pair.right)
  }

  if study.is_loan_or_twin(a) { loans_stand_alone(study, a) }
}

pub proof fn order_of_verdicts_is_ignored(first: Study, second: Study, a: Int, b: Int) {
  require first.words.has(a) and first.words.has(b)
  require every pair: Pair {
    first.rulings.get(pair)?.verdict == second.rulings.get(pair)?.verdict
      and first.rulings.get(pair)?.loan == second.rulings.get(pair)?.loan
  }

  require first.kept_loans == second.kept_loans
  require identical(first.words, second.words) and identical(first.languages, second.languages)
  claim are_in_one_set(first, a, b) == are_in_one_set(second, a, b)
  claim has_conflict(first, a) == has_conflict(second, a)

  prove every id: Int { first.is_direct_loan(id) == second.is_direct_loan(id) }
  prove every id: Int { first.is_loan_or_twin(id) == second.is_loan_or_twin(id) }

  // The same chains give the same sets, and so the same conflicts.
  same_connections(first, second)
  prove every id: Int { is_in_a_set(first, id) == is_in_a_set(second, id) }
  prove every pair: Pair { is_conflict(first, pair) == is_conflict(second, pair) }
}
