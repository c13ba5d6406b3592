// The table's counts, in the order that they are shown.
import ./alignment { Match }
import ./assessment { regular_support }
import ./evidence { Table }

pub data Tally { key shown: Match, count: Size }

// They are in order of place and then of the left sound, with its commonest partner first.
pub fn of(table: Table) -> List<Tally> {
  claim every tally in result { tally.count == table.behind(tally.shown).size }
  claim every shown, _ in table.cells { result.any(tally => tally.shown == shown) }
  claim result.all_distinct(tally => tally.shown)
  claim every tally in result { tally.count > 0 }

  table.cells.keys()
    .map(shown => Tally { shown, count: table.behind(shown).size })
    .sorted_by(
      tally => (
        Int(tally.shown.place),
        tally.shown.left_label(),
        -tally.count,
        tally.shown.right_label(),
      )
    )
}

pub fn Tally.is_regular(self) -> Bool { @count >= regular_support }

pub fn Tally.description(self) -> Text {
  "{@shown.full_label()}, {@count.with_noun("pair", "pairs")}"
}
