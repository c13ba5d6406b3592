// The table's counts, in the order that they are shown.
import ./alignment { Match }
import ./evidence { Table }
import ./roots

// `count` is of pairs.
pub data Tally { key shown: Match, count: Size, roots: Size }

// They are in order of place and then of the left sound, with its commonest partner first.
pub fn of(table: Table) -> List<Tally> {
  claim every tally in result { tally.count == table.behind(tally.shown).size }
  claim every tally in result { tally.roots == roots.among(table.behind(tally.shown)) }
  claim every shown, _ in table.cells { result.any(tally => tally.shown == shown) }
  claim result.all_distinct(tally => tally.shown)
  claim every tally in result { tally.count > 0 }

  table.cells.keys()
    .map(shown => Tally {
      shown,
      count: table.behind(shown).size,
      roots: roots.count(table.behind(shown)),
    })
    .sorted_by(
      tally => (
        Int(tally.shown.place),
        tally.shown.left_label(),
        -tally.count,
        tally.shown.right_label(),
      )
    )
}

pub fn Tally.is_regular(self) -> Bool { @roots >= roots.for_regular }

pub fn Tally.amount(self) -> Text { amount(@count, @roots) }

// The roots are only given if there are fewer, as in "2 pairs, 1 root".
pub fn amount(pair_count: Size, root_count: Size) -> Text {
  pairs = pair_count.with_noun("pair", "pairs")
  if root_count < pair_count { "{pairs}, {root_count.with_noun("root", "roots")}" } else { pairs }
}

pub fn Tally.description(self) -> Text { "{@shown.full_label()}, {@amount()}" }
