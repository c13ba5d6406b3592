// The stem that one word of a pair leads the linguist to expect in the other language.
import ./alignment { Match, Side }
import ./assessment
import ./evidence { Stems, Table }
import ./lexicon { Entry, Lexicon }
import ./roots
import ./stems { Sound }
import ./study { Pair, Study }

// `partners` has the correspondence that's expected for each sound of the stem on the side `from`,
// or none where the table doesn't say.
pub data Line { key from: Side, partners: List<Match?>, is_as_expected: Bool }

// It's given no alignment, so lining the pair up by hand can't change a line.
pub fn lines(left: Entry, right: Entry, table: Table) -> List<Line> {
  spec pair = assessment.stems_of(left, right)
  claim every line in result {
    if line.from == :left {
      line.is_of(left.parts.stem, right.parts.stem, pair, table)
    } else {
      line.is_of(right.parts.stem, left.parts.stem, pair, table)
    }
  }

  // A direction has a line unless it would be all ?.
  claim result.map(line => line.from)
    == (if says_something(left.parts.stem, :left, pair, table) { [Side.left] } else { [] })
      + (if says_something(right.parts.stem, :right, pair, table) { [Side.right] } else { [] })

  // The linguist is never sent to the dictionary by one root, or by the pair that's in question.
  claim every line in result {
    every partner in line.partners {
      if partner is some(shown) { roots.recurs(table.supporters(shown, pair)) }
    }
  }

  judged = assessment.stems_of(left, right)
  prove every shown: Match {
    if table.roots(shown, judged) >= 2 { roots.recurs(table.supporters(shown, judged)) }
  } by {
    roots.two_recur(table.supporters(shown, judged))
  }

  [
    line_from(:left, left.parts.stem, right.parts.stem, judged, table),
    line_from(:right, right.parts.stem, left.parts.stem, judged, table),
  ].filter(line => line.partners.any(partner => partner is not none))
}

spec fn Line.is_of(self, stem: [Sound], other: [Sound], judged: Stems, table: Table) -> Bool {
  @partners.size == stem.size
    and (every i, sound in stem { is_expected(@partners[i], sound, @from, judged, table) })
    and @is_as_expected
      == (not @partners.has(none)
        and @partners.filter_map(partner => if @from == :left {
          partner?.right
        } else {
          partner?.left
        }) == other.map(sound => sound.plain))
}

spec fn says_something(stem: [Sound], from: Side, judged: Stems, table: Table) -> Bool {
  any sound in stem { not is_expected(none, sound, from, judged, table) }
}

// A sound has a ? just when none of its partners leads.
spec fn is_expected(
  partner: Match?,
  sound: Sound,
  from: Side,
  judged: Stems,
  table: Table,
) -> Bool {
  if partner is some(shown) { return leads(shown, sound, from, judged, table) }
  every shown: Match { not leads(shown, sound, from, judged, table) }
}

// An expected sound has at least two roots behind it, and more than any other partner.
spec fn leads(shown: Match, sound: Sound, from: Side, judged: Stems, table: Table) -> Bool {
  has_sound(shown, sound, from) and table.roots(shown, judged) >= 2 and every other: Match {
    if other != shown and has_sound(other, sound, from) {
      table.roots(other, judged) < table.roots(shown, judged)
    }
  }
}

spec fn has_sound(shown: Match, sound: Sound, from: Side) -> Bool {
  shown.place == sound.place
    and if from == :left {
      shown.left == some(sound.plain)
    } else {
      shown.right == some(sound.plain)
    }
}

fn line_from(from: Side, stem: [Sound], other: [Sound], judged: Stems, table: Table) -> Line {
  claim result.from == from and result.is_of(stem, other, judged, table)

  partners = stem.map(sound => partner_of(sound, from, judged, table))
  is_as_expected = partners.all(partner => partner is not none)
    and partners.filter_map(partner => (try partner).sound_on(from.other))
      == other.map(sound => sound.plain)
  Line { from, partners, is_as_expected }
}

fn partner_of(sound: Sound, from: Side, judged: Stems, table: Table) -> Match? {
  claim is_expected(result, sound, from, judged, table)

  var leader: Match? = none, most: Size = 0
  for shown, _ in table.cells {
    invariant every done: Match {
      if has_sound(done, sound, from) and not _rest.has(done) {
        table.roots(done, judged) <= most
          and if leader is some(held) and done != held { table.roots(done, judged) < most }
      }
    }

    invariant if leader is some(held) {
      has_sound(held, sound, from) and not _rest.has(held) and table.roots(held, judged) == most
    }

    invariant if leader is none and most > 0 {
      any a: Match {
        any b: Match {
          a != b
            and has_sound(a, sound, from)
            and has_sound(b, sound, from)
            and table.roots(a, judged) == most
            and table.roots(b, judged) == most
        }
      }
    }

    if shown.place != sound.place or shown.sound_on(from) != some(sound.plain) { continue }
    root_count = table.all_roots(shown, judged)
    if root_count == most { leader = none }
    if root_count > most { (leader, most) = (shown, root_count) }
  }

  if most >= roots.for_regular { leader } else { none }
}

pub fn Line.label(self, partner: Match?) -> Text {
  shown = partner else return "?"
  shown.sound_on(@from.other) else alignment.nothing
}

// Giving, changing or withdrawing a pair's verdict leaves its lines alone, however it's lined up.
pub proof fn own_verdict_changes_no_line(
  pair: Pair,
  words: Lexicon,
  study: Study,
  table: Table,
  changed: Study,
  changed_table: Table,
) {
  require words.has(pair) and evidence.differ_only_about(pair, study, changed)
  require table.is_of(study, words) and changed_table.is_of(changed, words)
  claim lines(words.left[pair.left], words.right[pair.right], table)
    == lines(words.left[pair.left], words.right[pair.right], changed_table)

  judged = assessment.stems_of(words.left[pair.left], words.right[pair.right])
  prove every shown: Match {
    table.roots(shown, judged) == changed_table.roots(shown, judged)
  } by {
    evidence.own_verdict_changes_no_support(
      judged, shown, words, study, table, changed, changed_table,
    )
  }

  (left, right) = (words.left[pair.left].parts.stem, words.right[pair.right].parts.stem)
  line_goes_by_roots(:left, left, right, judged, table, changed_table)
  line_goes_by_roots(:right, right, left, judged, table, changed_table)
}

proof fn line_goes_by_roots(
  from: Side,
  stem: [Sound],
  other: [Sound],
  judged: Stems,
  before: Table,
  after: Table,
) {
  require every shown: Match { before.roots(shown, judged) == after.roots(shown, judged) }
  claim line_from(from, stem, other, judged, before) == line_from(from, stem, other, judged, after)

  (a, b) =
    (line_from(from, stem, other, judged, before), line_from(from, stem, other, judged, after))
  prove every i in 0..stem.size { a.partners[i] == b.partners[i] }
}
