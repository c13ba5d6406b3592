// Gathers the verdicts on every two languages into sets of cognates.
import ./chains { Chain, Groups, Joins }
import ./lexicon { Lexicon }
import ./senses { Forms }
import ./study { Pair, Study }

// A related verdict joins two words, and so does being singular and plural. Nothing joins a loan.
pub spec fn are_joined(study: Study, a: Int, b: Int) -> Bool {
  not study.counts_as_loan(a)
    and not study.counts_as_loan(b)
    and (study.rulings.get(Pair { left: a, right: b })?.verdict == some(:related)
      or study.rulings.get(Pair { left: b, right: a })?.verdict == some(:related)
      or (a != b and study.are_forms(a, b)))
}

pub spec fn is_chain(study: Study, words: [Int], from: Int, to: Int) -> Bool {
  words.size > 0
    and words[0] == from
    and words[words.size - 1] == to
    and every i in 1..words.size { are_joined(study, words[i - 1], words[i]) }
}

pub spec fn are_connected(study: Study, a: Int, b: Int) -> Bool {
  any chain: Chain { is_chain(study, chain.words, a, b) }
}

// A set goes by the name of its group. A group that's all in one language isn't a set.
pub type Cognates {
  pub readonly loans: Set<Int>,
  joins: Joins,
  pub readonly groups: Groups,
  pub readonly sets: Map<Int, List<Int>>,
  pub readonly conflicts: List<Pair>,
  marked: Set<Int>,
}

// `forms` is what `senses.listed_forms` gives.
pub fn Cognates.new(study: Study, forms: [Forms]) -> Cognates {
  loans = loans_among(study, forms)
  joins = joins_in(study, forms, loans)
  groups = joins.groups()
  sets = sets_in(study, groups)
  conflicts = conflicts_in(study, groups, sets)
  marked = Set.of(conflicts.map(pair => groups.of(pair.left)))
  Cognates { loans, joins, groups, sets, conflicts, marked }
}

fn loans_among(study: Study, forms: [Forms]) -> Set<Int> {
  ruled = study.loans()
  var loans = copy ruled
  for tie in forms {
    if ruled.has(tie.word) { loans.add(tie.other) }
  }

  loans
}

fn joins_in(study: Study, forms: [Forms], loans: Set<Int>) -> Joins {
  var joins = Joins()
  for pair, ruling in study.rulings {
    if ruling.verdict == :related and not loans.has(pair.left) and not loans.has(pair.right) {
      joins.add(pair.left, pair.right)
    }
  }

  for tie in forms {
    if not loans.has(tie.word) and not loans.has(tie.other) { joins.add(tie.word, tie.other) }
  }

  joins
}

// The sets and their words are in the order that the words were listed, and not the verdicts'.
fn sets_in(study: Study, groups: Groups) -> Map<Int, List<Int>> {
  var sets = Map<Int, List<Int>>()
  for id, _ in study.words { sets.get_or_insert(groups.of(id), []).push(id) }
  sets.retain((_, ids) => ids.any(id => study.words[id].language != study.words[ids[0]].language))
  sets
}

fn conflicts_in(study: Study, groups: Groups, sets: Map<Int, List<Int>>) -> List<Pair> {
  var conflicts = List<Pair>()
  for pair, ruling in study.rulings {
    if ruling.verdict != :unrelated { continue }
    group = groups.of(pair.left)
    if group == groups.of(pair.right) and sets.has(group) { conflicts.push(pair) }
  }

  conflicts
}

pub fn Cognates.set_of(self, word: Int) -> Int? {
  group = @groups.of(word)
  if @sets.has(group) { group } else { none }
}

pub fn Cognates.share_a_set(self, a: Int, b: Int) -> Bool {
  @set_of(a) is not none and @set_of(a) == @set_of(b)
}

// Whether a word is in a set that has a conflict.
pub fn Cognates.is_marked(self, word: Int) -> Bool { @marked.has(@groups.of(word)) }

// Every verdict between the words of one word's set, with the latest last.
pub fn Cognates.verdicts_within(self, word: Int, study: Study) -> List<Pair> {
  study.rulings.keys()
    .filter(pair => @share_a_set(word, pair.left) and @share_a_set(word, pair.right))
}

pub fn Cognates.shortest_chain(self, pair: Pair) -> List<Int>? {
  @joins.shortest_chain(pair.left, pair.right)
}

// The pairs of the two compared languages that have no verdict, and are in one set with no
// conflict.
pub fn Cognates.implied(self, study: Study, words: Lexicon) -> Set<Pair> {
  var implied = Set<Pair>()
  for left, _ in words.left {
    set = @set_of(left) else continue
    if @is_marked(left) { continue }
    for right in @sets[set] {
      pair = Pair { left, right }
      if words.has(pair) and not study.rulings.has(pair) { implied.add(pair) }
    }
  }

  implied
}
