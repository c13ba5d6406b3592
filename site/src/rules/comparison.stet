// All that the page shows about two languages: the table, the queue and the verdicts.
import ./alignment { Link, Match }
import ./assessment { Assessment, Doubt, regular_support }
import ./evidence { Table }
import ./lexicon { Lexicon }
import ./proposals
import ./study { Pair, Ruling, Study, Verdict }

// Words with different meanings match by chance more often, so they need three sounds lined up,
// and they wait behind an equally good pair that shares its meaning.
const least_links_across_meanings = 3
const cost_of_different_meanings = 15

// `meaning` is what the two words share, if anything.
pub data Case {
  key pair: Pair,
  meaning: Text?,
  assessment: Assessment,
  ruling: Ruling?,
  doubt: Doubt?,
}

// `queue` has the verdicts that are in doubt, and then the open pairs from the likeliest down.
// `ruled` has the latest verdict last.
pub data Comparison { table: Table, loans: Set<Int>, queue: List<Case>, ruled: List<Case> }

// `meanings` is what `proposals.by_meaning` gives, which no verdict changes.
pub fn Comparison.new(study: Study, words: Lexicon, meanings: Map<Pair, Text>) -> Comparison {
  table = Table(study, words)
  loans = words.loans(study)
  var ruled = List<Case>(), open = List<Case>()
  for pair, ruling in study.rulings {
    if words.has(pair) {
      ruled.push(case_for(pair, meanings.get(pair), ruling, words, table))
    }
  }

  for pair, meaning in meanings {
    if not study.rulings.has(pair) { open.push(case_for(pair, meaning, none, words, table)) }
  }

  for pair in proposals.by_sound(words, table, accounted_for(ruled, loans)) {
    if study.rulings.has(pair) or meanings.has(pair) { continue }
    found = case_for(pair, none, none, words, table)
    if is_worth_proposing(found.assessment) { open.push(found) }
  }

  open.sort_by(found => (-found.priority(), -found.assessment.links.size))
  Comparison { table, loans, queue: ruled.filter(found => found.doubt is not none) + open, ruled }
}

fn case_for(
  pair: Pair,
  meaning: Text?,
  take ruling: Ruling?,
  words: Lexicon,
  table: Table,
) -> Case {
  (left, right) = (words.left[pair.left], words.right[pair.right])
  links = if ruling is some(given) and given.verdict == :related {
    lexicon.accepted_links(left, right, given.seen)
  } else {
    assessment.likely_links(left, right, table)
  }

  assessed = assessment.assess(left, right, links, table)
  doubt = if ruling is some(given) { assessed.doubt_about(given) } else { none }
  Case { pair, meaning, assessment: assessed, ruling, doubt }
}

// A loan, or a word that already has its relative, isn't looked for under other meanings.
fn accounted_for(ruled: [Case], loans: Set<Int>) -> Set<Int> {
  var ids = copy loans
  for found in ruled {
    if found.ruling?.verdict is some(:related) {
      ids.add(found.pair.left)
      ids.add(found.pair.right)
    }
  }

  ids
}

fn is_worth_proposing(assessed: Assessment) -> Bool {
  assessed.is_regular() and assessed.links.size >= least_links_across_meanings
}

fn Case.priority(self) -> Int {
  @assessment.fit - if @meaning is none { cost_of_different_meanings } else { 0 }
}

pub fn Comparison.find(self, pair: Pair) -> read Case? {
  @queue.first_where(found => found.pair == pair)
    else @ruled.first_where(found => found.pair == pair)
}

pub fn Comparison.assess(self, pair: Pair, links: List<Link>, words: Lexicon) -> Assessment {
  assessment.assess(words.left[pair.left], words.right[pair.right], links, @table)
}

// What to record for a verdict on a pair that was shown with these links. Only an accepted pair
// keeps its links. The others are lined up afresh, and so that's how they are recorded as seen.
pub fn Comparison.ruling_for(
  self,
  pair: Pair,
  verdict: Verdict,
  links: List<Link>,
  words: Lexicon,
) -> Ruling {
  (left, right) = (words.left[pair.left], words.right[pair.right])
  kept = if verdict == :related { links } else { assessment.likely_links(left, right, @table) }
  Ruling { verdict, seen: @assess(pair, kept, words).seen() }
}

pub fn Comparison.regular(self) -> List<Match> {
  @table.cells.keys().filter(shown => @table.cells[shown].size >= regular_support)
}

// What one verdict did. `climbs` has how many places each open pair went up, or down if negative.
pub data Effect {
  now_regular: List<Match>,
  climbs: Map<Pair, Int>,
  proposed: List<Pair>,
  brought_back: List<Pair>,
}

pub fn Effect.between(before: Comparison, after: Comparison) -> Effect {
  was_regular = before.regular()
  was_queued = Set.of(before.queue.map(found => found.pair))
  arrivals = after.queue.filter(found => not was_queued.has(found.pair))
  Effect {
    now_regular: after.regular().filter(shown => not was_regular.has(shown)),
    climbs: climbs_between(open_pairs(before), open_pairs(after)),
    proposed: arrivals.filter(found => found.ruling is none).map(found => found.pair),
    brought_back: arrivals.filter(found => found.ruling is not none).map(found => found.pair),
  }
}

fn open_pairs(comparison: Comparison) -> List<Pair> {
  comparison.queue.filter_map(found => if found.ruling is none { found.pair } else { none })
}

// Only the pairs that are in both queues are counted, since moving up behind the pair that was just
// ruled on is no news.
fn climbs_between(before: [Pair], after: [Pair]) -> Map<Pair, Int> {
  still_open = Set.of(after)
  var earlier = Map<Pair, Int>(), climbs = Map<Pair, Int>()
  for place, pair in before.filter(pair => still_open.has(pair)) { earlier[pair] = place }
  for place, pair in after.filter(pair => earlier.has(pair)) {
    if earlier[pair] != place { climbs[pair] = earlier[pair] - place }
  }

  climbs
}
