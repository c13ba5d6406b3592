// Weighs one pair against the table.
import ./alignment { Link, Match }
import ./evidence { Stems, Table }
import ./lexicon { Entry }
import ./likeness
import ./roots
import ./stems { Place }
import ./study { Pair, Ruling, Seen }

// More roots than this add nothing to a column's fit.
const ample_roots = 3

// A rival has to have this many roots for each one on the column's side, counting its own.
const rival_lead = 3

// Another correspondence, which one of a column's two sounds usually has in that place.
pub data Rival { shown: Match, support: Size, roots: Size }

pub type Standing = regular | seen_once | unseen | irregular(Rival)

// `support` counts pairs, and `roots` counts their roots as far as `ample_roots`.
pub data Column { shown: Match, support: Size, roots: Size, standing: Standing }

// `fit` goes from 0 to 100. It orders the queue, and isn't a probability.
pub data Assessment { stems: Stems, links: List<Link>, columns: List<Column>, fit: Int }

pub fn stems_of(left: Entry, right: Entry) -> Stems {
  Stems {
    pair: Pair { left: left.id, right: right.id },
    left: left.stem_key,
    right: right.stem_key,
  }
}

// Lines up two stems by ear, and by what other pairs have taught the table.
pub fn likely_links(left: Entry, right: Entry, table: Table) -> List<Link> {
  possible = alignment.possible_columns(left.parts.stem, right.parts.stem)
  links_given(left, right, possible, roots_of(possible, stems_of(left, right), table))
}

fn roots_of(columns: [Match], judged: Stems, table: Table) -> List<Size> {
  claim result.size == columns.size
  claim every i, shown in columns { result[i] == min(2, table.roots(shown, judged)) }

  columns.map(shown => table.roots_up_to_two(shown, judged))
}

// This is given the counts of roots and not the table, so it can't learn the pair's own verdict.
fn links_given(left: Entry, right: Entry, possible: [Match], root_counts: [Size]) -> List<Link> {
  alignment.best_links(left.parts.stem, right.parts.stem, shown => {
    at = possible.find(shown) else panic("an alignment has only possible columns")
    worth(shown, root_counts[at])
  })
}

// Even two regular gaps are worth less than lining up two sounds that are the same.
fn worth(shown: Match, root_count: Size) -> Int {
  if root_count == 0 { return likeness.by_ear(shown) }
  is_gap = shown.left is none or shown.right is none
  if root_count >= roots.for_regular {
    if is_gap { 25 } else { 100 }
  } else if is_gap {
    15
  } else {
    70
  }
}

// All that `assess` promises, for any choice of links.
pub spec fn Assessment.is_of(self, left: Entry, right: Entry, table: Table) -> Bool {
  @stems == Stems {
    pair: Pair { left: left.id, right: right.id },
    left: left.stem_key,
    right: right.stem_key,
  }
    and @columns.map(column => column.shown)
      == alignment.columns(left.parts.stem, right.parts.stem, @links)
    and @fit == fit_of(@columns)
    // Neither a column's count nor its rival's ever includes the pair that it's in.
    and every column in @columns {
      is_counted_fairly(column, @stems, table)
        and is_rival_counted_fairly(column.standing, @stems, table)
        and stands_as_it_should(column, @stems, table)
    }
}

pub fn assess(left: Entry, right: Entry, links: List<Link>, table: Table) -> Assessment {
  claim result.is_of(left, right, table) and result.links == links
  claim every column in result.columns { rests_on_several_roots(column, result.stems, table) }

  judged = stems_of(left, right)
  columns = alignment.columns(left.parts.stem, right.parts.stem, links)
    .map(shown => weigh(shown, judged, table))
  Assessment { stems: judged, links, columns, fit: fit_of(columns) }
}

spec fn is_counted_fairly(column: Column, judged: Stems, table: Table) -> Bool {
  column.support == table.support(column.shown, judged)
    and column.roots == min(3, table.roots(column.shown, judged))
}

spec fn is_rival_counted_fairly(standing: Standing, judged: Stems, table: Table) -> Bool {
  :irregular(rival) = standing else return true
  rival.support == table.support(rival.shown, judged)
    and rival.roots == table.roots(rival.shown, judged)
}

// One root never makes a column regular or irregular.
spec fn rests_on_several_roots(column: Column, judged: Stems, table: Table) -> Bool {
  opaque
  match column.standing {
    :regular => roots.recurs(table.supporters(column.shown, judged))
    :irregular(rival) => roots.recurs(table.supporters(rival.shown, judged))
    :seen_once | :unseen => true
  }
}

// The thresholds are README.md's, written out again so that a slip in a constant can't hide.
pub spec fn stands_as_it_should(column: Column, judged: Stems, table: Table) -> Bool {
  opaque
  root_count = table.roots(column.shown, judged)
  is_outweighed = any other: Match { outweighs(other, column.shown, judged, table) }
  match column.standing {
    :regular => root_count >= 2
    :irregular(rival) => outweighs(rival.shown, column.shown, judged, table)
      and is_strongest_rival(rival, column.shown, judged, table)
    :seen_once => root_count == 1 and not is_outweighed
    :unseen => root_count == 0 and not is_outweighed
  }
}

// One of the column's sounds has another partner there, by three roots to none or six to one.
spec fn outweighs(other: Match, shown: Match, judged: Stems, table: Table) -> Bool {
  (ours, theirs) = (table.roots(shown, judged), table.roots(other, judged))
  other.place == shown.place
    and ((shown.left is not none and other.left == shown.left and other.right != shown.right)
      or (shown.right is not none and other.right == shown.right and other.left != shown.left))
    and ((ours == 0 and theirs >= 3) or (ours == 1 and theirs >= 6))
}

fn weigh(shown: Match, judged: Stems, table: Table) -> Column {
  claim result.shown == shown and is_counted_fairly(result, judged, table)
  claim is_rival_counted_fairly(result.standing, judged, table)
  claim stands_as_it_should(result, judged, table)
  claim rests_on_several_roots(result, judged, table)

  root_count = table.roots_up_to(ample_roots, shown, judged)
  Column {
    shown,
    support: table.support(shown, judged),
    roots: root_count,
    standing: standing_of(shown, root_count, judged, table),
  }
}

fn standing_of(shown: Match, root_count: Size, judged: Stems, table: Table) -> Standing {
  if root_count >= roots.for_regular { return :regular }
  if strongest_rival(shown, judged, table) is some(rival)
      and rival.roots >= rival_lead * (root_count + 1) {
    return :irregular(rival)
  }

  if root_count > 0 { :seen_once } else { :unseen }
}

// A tie goes by the alphabet. The table's own order won't do, since the judged pair has a say in
// it.
fn strongest_rival(shown: Match, judged: Stems, table: Table) -> Rival? {
  claim is_strongest_rival(result, shown, judged, table)

  var strongest: Rival? = none
  for other, _ in table.cells {
    invariant every done: Match {
      if are_rivals(shown, done) and not _rest.has(done) {
        not beats(as_rival(done, judged, table), strongest)
      }
    }

    if not are_rivals(shown, other) { continue }
    rival = Rival {
      shown: other,
      support: table.support(other, judged),
      roots: table.all_roots(other, judged),
    }

    if beats(rival, strongest) { strongest = rival }
  }

  strongest
}

spec fn as_rival(shown: Match, judged: Stems, table: Table) -> Rival {
  Rival { shown, support: table.support(shown, judged), roots: table.roots(shown, judged) }
}

spec fn is_rival(rival: Rival, shown: Match, judged: Stems, table: Table) -> Bool {
  are_rivals(shown, rival.shown)
    and rival.support == table.support(rival.shown, judged)
    and rival.roots == table.roots(rival.shown, judged)
    and rival.roots > 0
}

spec fn is_strongest_rival(found: Rival?, shown: Match, judged: Stems, table: Table) -> Bool {
  (if found is some(rival) { is_rival(rival, shown, judged, table) }) and every other: Match {
    if are_rivals(shown, other) { not beats(as_rival(other, judged, table), found) }
  }
}

fn beats(rival: Rival, best: Rival?) -> Bool {
  held = best else return rival.roots > 0
  if rival.roots != held.roots { return rival.roots > held.roots }
  if rival.shown.left != held.shown.left {
    comes_before(rival.shown.left, held.shown.left)
  } else {
    comes_before(rival.shown.right, held.shown.right)
  }
}

// A gap comes last.
fn comes_before(sound: Text?, other: Text?) -> Bool {
  first = sound else return false
  second = other else return true
  first < second
}

fn are_rivals(a: Match, b: Match) -> Bool {
  a.place == b.place
    and a != b
    and ((a.left is not none and a.left == b.left) or (a.right is not none and a.right == b.right))
}

// Consonants say the most, and there are so few later vowels that they often agree by chance.
table weight(place: Place) -> Int {
  :first_consonant or :later_consonant => 3
  :first_vowel                         => 2
  :later_vowel                         => 1
}

// Any correspondence that's been seen before beats one that only sounds alike.
fn points(column: Column) -> Int {
  match column.standing {
    :regular => if column.roots >= ample_roots { 100 } else { 90 }
    :seen_once => 75
    :unseen => likeness.of(column.shown).points
    :irregular(_) => 0
  }
}

fn fit_of(columns: [Column]) -> Int {
  claim 0 <= result <= 100

  total_weight = columns.sum(column => weight(column.shown.place))
  if total_weight == 0 { return 0 }
  columns.sum(column => weight(column.shown.place) * points(column)) / total_weight
}

pub fn Assessment.irregular(self) -> List<Match> {
  claim every shown: Match {
    result.has(shown)
      == any column in @columns { column.shown == shown and column.standing is :irregular(_) }
  }

  @columns.filter(column => column.standing is :irregular(_)).map(column => column.shown)
}

pub fn Assessment.is_regular(self) -> Bool {
  claim result == (@links.size >= 2 and every column in @columns { column.standing is :regular })

  @links.size >= 2 and @columns.all(column => column.standing == :regular)
}

pub fn Assessment.seen(self) -> Seen {
  Seen {
    left_stem: @stems.left,
    right_stem: @stems.right,
    links: @links,
    irregular: @irregular(),
    was_regular: @is_regular(),
  }
}

// Why a verdict is brought back.
pub type Doubt = now_irregular(Match) | now_regular

// Only what the linguist hadn't seen is a doubt, so a verdict that's given again stays settled
// until there's something new.
pub fn Assessment.doubt_about(self, ruling: Ruling) -> Doubt? {
  claim if ruling.seen.irregular == @irregular() and ruling.seen.was_regular == @is_regular() {
    result is none
  }

  claim if ruling.verdict == :related {
    (result is not none) == @irregular().any(shown => not ruling.seen.irregular.has(shown))
  }

  claim if ruling.verdict != :related {
    (result is not none)
      == (@is_regular()
        and not ruling.seen.was_regular
        and (ruling.verdict == :unrelated
          or any column in @columns { column.shown.left != column.shown.right }))
  }

  if ruling.verdict == :related {
    return :now_irregular(
      try @irregular().first_where(shown => not ruling.seen.irregular.has(shown))
    )
  }

  if ruling.seen.was_regular or not @is_regular() { return none }

  // A loan can look regular just by being copied, so it takes a sound change to speak against one.
  has_changed = @columns.any(column => column.shown.left != column.shown.right)
  if ruling.verdict == :unrelated or has_changed { :now_regular } else { none }
}

pub spec fn agree_about(judged: Stems, before: Table, after: Table) -> Bool {
  every shown: Match {
    before.support(shown, judged) == after.support(shown, judged)
      and before.roots(shown, judged) == after.roots(shown, judged)
  }
}

// A pair's likely alignment depends on a table only by way of `roots`, which leaves the pair out.
pub proof fn links_go_by_support(left: Entry, right: Entry, before: Table, after: Table) {
  require agree_about(stems_of(left, right), before, after)
  claim likely_links(left, right, before) == likely_links(left, right, after)

  // `links_given` gets the same counts from both tables, and sees nothing else of them.
  possible = alignment.possible_columns(left.parts.stem, right.parts.stem)
  prove roots_of(possible, stems_of(left, right), before)
    == roots_of(possible, stems_of(left, right), after)
}

// So do its counts, its standings, its rivals and its fit.
pub proof fn assessments_go_by_support(
  a: Assessment,
  b: Assessment,
  left: Entry,
  right: Entry,
  before: Table,
  after: Table,
) {
  require agree_about(stems_of(left, right), before, after) and a.links == b.links
  require a.is_of(left, right, before) and b.is_of(left, right, after)
  claim a == b

  prove every i in 0..a.columns.size { a.columns[i] == b.columns[i] } by {
    columns_agree(a.columns[i], b.columns[i], a.stems, before, after)
  }
}

proof fn columns_agree(a: Column, b: Column, judged: Stems, before: Table, after: Table) {
  require agree_about(judged, before, after) and a.shown == b.shown
  require is_counted_fairly(a, judged, before) and stands_as_it_should(a, judged, before)
  require is_counted_fairly(b, judged, after) and stands_as_it_should(b, judged, after)
  claim a == b

  prove every other: Match {
    outweighs(other, a.shown, judged, before) == outweighs(other, a.shown, judged, after)
  }
}
