// All that the page shows about two languages: the table, the queue and the verdicts.
import ./alignment { Link, Match }
import ./assessment { Assessment, Doubt }
import ./cognates { Cognates }
import ./evidence { Stems, Table }
import ./lexicon { Lexicon }
import ./proposals
import ./study { Pair, Ruling, Study, Verdict }

// Words with different meanings match by chance more often, so they wait behind an equally good
// pair that shares its meaning.
const cost_of_different_meanings = 15

// `meaning` is what the two words share, if anything.
pub data Case {
  key pair: Pair,
  meaning: Text?,
  assessment: Assessment,
  ruling: Ruling?,
  doubt: Doubt?,
  is_implied: Bool = false,
}

// `queue` has the verdicts that are in doubt, then the implied pairs, and then the other open
// pairs, each from the likeliest down. `ruled` has the latest verdict last.
pub data Comparison {
  table: Table,
  loans_and_compared_twins: Set<Int>,
  queue: List<Case>,
  ruled: List<Case>,
}

// `meanings` is what `proposals.by_meaning` gives, which no verdict changes.
pub fn Comparison.new(
  study: Study,
  words: Lexicon,
  meanings: Map<Pair, Text>,
  gathered: Cognates,
) -> Comparison {
  claim result.table.is_of(study, words)
  claim every id: Int {
    result.loans_and_compared_twins.has(id) == words.is_loan_or_compared_twin(study, id)
  }

  // Every pair that's shown is weighed against that table.
  claim every found in result.ruled { found.is_of(study, words, result.table) }
  claim every found in result.queue { found.is_of(study, words, result.table) }

  // No verdict is lost, and the queue has just those that are in doubt.
  claim result.ruled.map(found => found.pair)
    == study.rulings.keys().filter(pair => words.has(pair))
  claim every found in result.ruled { found.doubt is none or result.queue.has(found) }
  claim every found in result.queue { found.ruling is none or found.doubt is not none }

  // Every open pair that shares a meaning is offered, and any other only if it's implied or
  // deserves to be.
  claim every pair, _ in meanings {
    study.rulings.has(pair) or any found in result.queue { found.pair == pair }
  }

  claim every found in result.queue {
    found.ruling is not none
      or meanings.has(found.pair)
      or found.is_implied
      or deserves_proposing(found, study, words)
  }

  claim every found in result.queue { found.meaning == meanings.get(found.pair) }

  // The queue has every implied pair, and marks no other as one.
  claim every pair: Pair {
    if gathered.is_of(study) and study.words.has(pair.right) {
      (any found in result.queue { found.pair == pair and found.is_implied })
        == (words.has(pair) and cognates.is_implied(study, pair))
    }
  }

  // An implied pair isn't a verdict, and supports no correspondence.
  claim every found in result.queue {
    if found.is_implied {
      not study.rulings.has(found.pair)
        and every witness in result.table.witnesses { witness.stems.pair != found.pair }
    }
  }

  claim every i in 1..result.queue.size { may_precede(result.queue[i - 1], result.queue[i]) }

  table = Table(study, words)
  loans = words.loans_and_compared_twins(study)
  ruled = ruled_cases(study, words, meanings, table)
  implied = gathered.implied(study, words)
  var open = implied_cases(study, words, meanings, table, implied)
  open.append(open_cases(study, words, meanings, table, implied))
  proposed = proposed_cases(study, words, meanings, table, accounted_for(study, words, loans))
  open.append(proposed.filter(found => not implied.has(found.pair)))
  Comparison { table, loans_and_compared_twins: loans, queue: in_order(ruled, open), ruled }
}

pub spec fn Case.is_of(self, study: Study, words: Lexicon, table: Table) -> Bool {
  opaque
  left = words.left.get(@pair.left) else return false
  right = words.right.get(@pair.right) else return false
  @ruling == study.rulings.get(@pair)
    and @assessment.is_of(left, right, table)
    and (if @ruling is some(given) and given.verdict == :related {
      @assessment.links == lexicon.accepted_links(left, right, given.seen)
    } else {
      @assessment.links == assessment.likely_links(left, right, table)
    })
    and if @ruling is some(given) {
      @doubt == @assessment.doubt_about(given)
    } else {
      @doubt is none
    }
}

// Every column is regular, three sounds line up, and neither word is a loan or has a relative yet.
spec fn deserves_proposing(found: Case, study: Study, words: Lexicon) -> Bool {
  (every column in found.assessment.columns { column.standing is :regular })
    and found.assessment.links.size >= 3
    and not is_accounted_for(found.pair.left, study, words)
    and not is_accounted_for(found.pair.right, study, words)
}

spec fn is_accounted_for(id: Int, study: Study, words: Lexicon) -> Bool {
  words.is_loan_or_compared_twin(study, id) or has_relative(id, study, words)
}

spec fn has_relative(id: Int, study: Study, words: Lexicon) -> Bool {
  any pair, ruling in study.rulings {
    ruling.verdict == :related and words.has(pair) and (id == pair.left or id == pair.right)
  }
}

// Second looks come first, and then implied pairs by their fit. Other open pairs go by their fit,
// less 15 if the meanings differ.
spec fn may_precede(first: Case, second: Case) -> Bool {
  if first.ruling is not none { return true }
  if second.ruling is not none { return false }
  if second.is_implied {
    return first.is_implied and first.assessment.fit >= second.assessment.fit
  }

  first.is_implied
    or first.assessment.fit - (if first.meaning is none { 15 } else { 0 })
      >= second.assessment.fit - (if second.meaning is none { 15 } else { 0 })
}

fn ruled_cases(
  study: Study,
  words: Lexicon,
  meanings: Map<Pair, Text>,
  table: Table,
) -> List<Case> {
  claim result.map(found => found.pair) == study.rulings.keys().filter(pair => words.has(pair))
  claim every found in result { found.is_of(study, words, table) }
  claim every found in result { found.meaning == meanings.get(found.pair) }
  claim every found in result {
    found.ruling is not none
      and not found.is_implied
      and found.ruling == study.rulings.get(found.pair)
  }

  study.rulings.keys()
    .filter(pair => words.has(pair))
    .map(pair => case_for(pair, meanings.get(pair), study, words, table))
}

fn implied_cases(
  study: Study,
  words: Lexicon,
  meanings: Map<Pair, Text>,
  table: Table,
  implied: Set<Pair>,
) -> List<Case> {
  claim every found in result { found.is_of(study, words, table) }
  claim every found in result { found.meaning == meanings.get(found.pair) }
  claim every found in result {
    found.is_implied and implied.has(found.pair) and found.ruling == study.rulings.get(found.pair)
  }

  claim every pair in implied {
    any found in result { found.pair == pair }
  }

  implied.keys().map(pair => Case {
    ..case_for(pair, meanings.get(pair), study, words, table),
    is_implied: true,
  })
}

fn open_cases(
  study: Study,
  words: Lexicon,
  meanings: Map<Pair, Text>,
  table: Table,
  implied: Set<Pair>,
) -> List<Case> {
  claim every found in result { found.is_of(study, words, table) }
  claim every found in result { found.meaning == meanings.get(found.pair) }
  claim every found in result {
    found.ruling is none and not found.is_implied and meanings.has(found.pair)
  }

  claim every pair, _ in meanings {
    study.rulings.has(pair) or implied.has(pair) or any found in result { found.pair == pair }
  }

  var open = List<Case>()
  for pair, meaning in meanings {
    if study.rulings.has(pair) or implied.has(pair) { continue }
    open.push(case_for(pair, meaning, study, words, table))
  }

  open
}

fn proposed_cases(
  study: Study,
  words: Lexicon,
  meanings: Map<Pair, Text>,
  table: Table,
  left_out: Set<Int>,
) -> List<Case> {
  claim every found in result { found.is_of(study, words, table) }
  claim every found in result { found.meaning == meanings.get(found.pair) }
  claim every found in result {
    found.ruling is none
      and not found.is_implied
      and is_worth_proposing(found.assessment)
      and not left_out.has(found.pair.left)
      and not left_out.has(found.pair.right)
  }

  var proposed = List<Case>()
  for pair in proposals.by_sound(words, table, left_out) {
    if study.rulings.has(pair) or meanings.has(pair) { continue }
    found = case_for(pair, none, study, words, table)
    if is_worth_proposing(found.assessment) { proposed.push(found) }
  }

  proposed
}

fn in_order(ruled: [Case], take open: List<Case>) -> List<Case> {
  proved require every found in ruled { found.ruling is not none }
  proved require every found in open { found.ruling is none }
  claim every found in result {
    (old open).has(found) or (ruled.has(found) and found.doubt is not none)
  }

  claim every found in old open { result.has(found) }
  claim every found in ruled { found.doubt is none or result.has(found) }
  claim every i in 1..result.size { may_precede(result[i - 1], result[i]) }

  open.sort_by(found => (not found.is_implied, -found.priority(), -found.assessment.links.size))
  ruled.filter(found => found.doubt is not none) + open
}

fn case_for(pair: Pair, meaning: Text?, study: Study, words: Lexicon, table: Table) -> Case {
  claim result.pair == pair
    and result.meaning == meaning
    and not result.is_implied
    and result.ruling == study.rulings.get(pair)
  claim result.is_of(study, words, table)

  (left, right) = (words.left[pair.left], words.right[pair.right])
  ruling = copy study.rulings.get(pair)
  links = if ruling is some(given) and given.verdict == :related {
    lexicon.accepted_links(left, right, given.seen)
  } else {
    assessment.likely_links(left, right, table)
  }

  assessed = assessment.assess(left, right, links, table)
  doubt = if ruling is some(given) { assessed.doubt_about(given) } else { none }
  Case { pair, meaning, assessment: assessed, ruling, doubt }
}

// A loan, or a word that already has its relative, isn't looked for under other meanings.
fn accounted_for(study: Study, words: Lexicon, loans: Set<Int>) -> Set<Int> {
  proved require every id: Int { loans.has(id) == words.is_loan_or_compared_twin(study, id) }
  claim every id: Int { result.has(id) == is_accounted_for(id, study, words) }

  var ids = words_with_relatives(study, words)
  for id in loans { ids.add(id) }
  ids
}

fn words_with_relatives(study: Study, words: Lexicon) -> Set<Int> {
  claim every id: Int { result.has(id) == has_relative(id, study, words) }

  var ids = Set<Int>()
  for pair, ruling in study.rulings {
    if ruling.verdict == :related and words.has(pair) {
      ids.add(pair.left)
      ids.add(pair.right)
    }
  }

  ids
}

fn is_worth_proposing(assessed: Assessment) -> Bool {
  assessed.is_regular() and assessed.links.size >= proposals.least_links
}

fn Case.priority(self) -> Int {
  @assessment.fit
    - if @meaning is none and not @is_implied { cost_of_different_meanings } else { 0 }
}

// The implied pairs that one button may accept.
pub fn ready_to_accept(queue: [Case], put_off: [Stems]) -> List<Case> {
  claim every found: Case {
    result.has(found)
      == (queue.has(found)
        and found.is_implied
        and not put_off.has(found.assessment.stems)
        and every column in found.assessment.columns { column.standing is :regular })
  }

  queue.filter(
    found => found.is_implied
      and found.assessment.columns.all(column => column.standing == :regular)
      and not put_off.has(found.assessment.stems)
  )
}

pub fn Comparison.find(self, pair: Pair) -> read Case? {
  claim if result is some(found) {
    found.pair == pair and (@queue.has(found) or @ruled.has(found))
  }

  claim (result is none) == (every found in @queue + @ruled { found.pair != pair })

  @queue.first_where(found => found.pair == pair)
    else @ruled.first_where(found => found.pair == pair)
}

pub fn Comparison.assess(self, pair: Pair, links: List<Link>, words: Lexicon) -> Assessment {
  claim result.links == links
    and result.is_of(words.left[pair.left], words.right[pair.right], @table)

  assessment.assess(words.left[pair.left], words.right[pair.right], links, @table)
}

// What to record for a verdict on a pair that was shown with these links. Only an accepted pair
// keeps its links. The others are lined up afresh, and so that's how they are recorded as seen.
pub fn Comparison.ruling_for(
  self,
  pair: Pair,
  verdict: Verdict,
  links: List<Link>,
  words: Lexicon,
) -> Ruling {
  claim result.verdict == verdict and result.loan == :both

  // An accepted pair keeps the alignment that the linguist saw.
  claim if verdict == :related {
    lexicon.accepted_links(words.left[pair.left], words.right[pair.right], result.seen) == links
  }

  (left, right) = (words.left[pair.left], words.right[pair.right])
  kept = if verdict == :related { links } else { assessment.likely_links(left, right, @table) }
  Ruling { verdict, seen: @assess(pair, kept, words).seen() }
}

// Take one pair, as two comparisons show it, where the studies differ only in its verdict.
pub proof fn own_verdict_changes_nothing(
  words: Lexicon,
  study: Study,
  table: Table,
  before: Case,
  changed: Study,
  changed_table: Table,
  after: Case,
) {
  require before.pair == after.pair and evidence.differ_only_about(before.pair, study, changed)
  require table.is_of(study, words) and before.is_of(study, words, table)
  require changed_table.is_of(changed, words) and after.is_of(changed, words, changed_table)

  // Only accepting it can change its alignment, by keeping the one that was on the screen.
  claim if before.ruling?.verdict is not some(:related)
      and after.ruling?.verdict is not some(:related) {
    before.assessment.links == after.assessment.links
  }

  // For any one alignment, it has the same counts, standings, rivals and fit.
  claim if before.assessment.links == after.assessment.links {
    before.assessment == after.assessment
  }

  (left, right) = (words.left[before.pair.left], words.right[before.pair.right])
  judged = assessment.stems_of(left, right)
  prove every shown: Match {
    table.support(shown, judged) == changed_table.support(shown, judged)
      and table.roots(shown, judged) == changed_table.roots(shown, judged)
  } by {
    evidence.own_verdict_changes_no_support(
      judged, shown, words, study, table, changed, changed_table,
    )
  }

  assessment.links_go_by_support(left, right, table, changed_table)
  if before.assessment.links == after.assessment.links {
    assessment.assessments_go_by_support(
      before.assessment, after.assessment, left, right, table, changed_table,
    )
  }
}

pub fn Comparison.regular(self) -> List<Match> { @table.regular() }

// What one verdict did. `climbs` has how many places each open pair went up, or down if negative.
pub data Effect {
  now_regular: List<Match>,
  climbs: Map<Pair, Int>,
  proposed: List<Pair>,
  brought_back: List<Pair>,
}

pub fn Effect.between(before: Comparison, after: Comparison) -> Effect {
  was_regular = before.regular()
  was_queued = Set.of(before.queue.map(found => found.pair))
  arrivals = after.queue.filter(found => not was_queued.has(found.pair))
  Effect {
    now_regular: after.regular().filter(shown => not was_regular.has(shown)),
    climbs: climbs_between(open_pairs(before), open_pairs(after)),
    proposed: arrivals.filter(found => found.ruling is none).map(found => found.pair),
    brought_back: arrivals.filter(found => found.ruling is not none).map(found => found.pair),
  }
}

fn open_pairs(comparison: Comparison) -> List<Pair> {
  comparison.queue.filter_map(found => if found.ruling is none { found.pair } else { none })
}

// Only the pairs that are in both queues are counted, since moving up behind the pair that was just
// ruled on is no news.
fn climbs_between(before: [Pair], after: [Pair]) -> Map<Pair, Int> {
  still_open = Set.of(after)
  var earlier = Map<Pair, Int>(), climbs = Map<Pair, Int>()
  for place, pair in before.filter(pair => still_open.has(pair)) { earlier[pair] = place }
  for place, pair in after.filter(pair => earlier.has(pair)) {
    if earlier[pair] != place { climbs[pair] = earlier[pair] - place }
  }

  climbs
}
