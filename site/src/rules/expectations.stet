// The stem that one word of a pair leads the linguist to expect in the other language.
import ./alignment { Match, Side }
import ./assessment
import ./evidence { Stems, Table }
import ./lexicon { Entry }
import ./roots
import ./stems { Sound }

// `partners` has the correspondence that's expected for each sound of the stem on the side `from`,
// or none where the table doesn't say.
pub data Line { key from: Side, partners: List<Match?>, is_as_expected: Bool }

// It's given no alignment, so lining the pair up by hand can't change a line.
pub fn lines(left: Entry, right: Entry, table: Table) -> List<Line> {
  judged = assessment.stems_of(left, right)
  [
    line_from(:left, left.parts.stem, right.parts.stem, judged, table),
    line_from(:right, right.parts.stem, left.parts.stem, judged, table),
  ].filter(line => line.partners.any(partner => partner is not none))
}

fn line_from(from: Side, stem: [Sound], other: [Sound], judged: Stems, table: Table) -> Line {
  partners = stem.map(sound => partner_of(sound, from, judged, table))
  is_as_expected = partners.all(partner => partner is not none)
    and partners.filter_map(partner => (try partner).sound_on(from.other))
      == other.map(sound => sound.plain)
  Line { from, partners, is_as_expected }
}

fn partner_of(sound: Sound, from: Side, judged: Stems, table: Table) -> Match? {
  var leader: Match? = none, most: Size = 0
  for shown, _ in table.cells {
    if shown.place != sound.place or shown.sound_on(from) != some(sound.plain) { continue }
    root_count = table.roots_up_to(table.support(shown, judged), shown, judged)
    if root_count == most { leader = none }
    if root_count > most { (leader, most) = (shown, root_count) }
  }

  if most >= roots.for_regular { leader } else { none }
}

pub fn Line.label(self, partner: Match?) -> Text {
  shown = partner else return "?"
  shown.sound_on(@from.other) else alignment.nothing
}
