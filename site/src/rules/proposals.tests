import random
import ./alignment
import ./examples { from_spaced_rows, lexicon_of }
import ./study { Study }

// The first rows are accepted. As in real lists, about one of their sounds in seven is irregular,
// and as many of the later ones are lost on one side. The other rows are strangers.
fn untidy_study(consonants: Str, vowels: Str, rows: Int, accepted: Int, seed: Int = 1) -> Study {
  var rng = random.new(seed), lines = List<Text>()
  for row in 0..rows {
    var left = "", right = ""
    for position in 0..3 + rng.below(3) {
      sounds = (if position % 2 == 0 { consonants } else { vowels }).words().list()
      first = rng.below(sounds.size)
      second = if row >= accepted or rng.chance(0.15) { rng.below(sounds.size) } else { first }
      (is_lost, on_left) = (position >= 2 and rng.chance(0.15), rng.chance(0.5))
      if not (is_lost and on_left) { left.add(sounds[first]) }
      if not (is_lost and not on_left) { right.add(sounds[second]) }
    }

    lines.push("{row} {left} {right} {if row < accepted { "related" } else { "" }}")
  }

  from_spaced_rows(lines)
}

// Each pair that it finds has to be assessed again after every verdict.
test "the search by sound stays narrow when many later sounds are regularly lost" {
  set_time_limit(2m)
  consonants = "p b t d k g m n ŋ f s z l w y mb nd ŋg ts dz"
  made = untidy_study(consonants, "i e ɛ a ə ɔ o u ʉ", 1700, 300)
  words = lexicon_of(made)
  accepted = Set.of(made.rulings.keys().flat_map(pair => [pair.left, pair.right]))
  expect 0 < by_sound(words, Table(made, words), accepted).size < 1400 * 1400 / 100
}

type Letter = t | l | a | u
type Form = List<Letter> where 1 <= it.size <= 5
data Row { left: Form, right: Form, is_accepted: Bool }
type Rows = List<Row> where it.size <= 16

fn Row.text(self) -> Text {
  (left, right) = (@left.map(it => it.name).join(""), @right.map(it => it.name).join(""))
  "thing {left} {right} {if @is_accepted { "related" } else { "" }}"
}

fn has_two_roots(shown: Match, table: Table) -> Bool {
  behind = table.behind(shown).map(witness => witness.stems)
  behind.any(it => it.left != behind[0].left) and behind.any(it => it.right != behind[0].right)
}

// Whether the stems have any alignment with three links, where two roots show each column.
fn can_be_regular(left: Entry, right: Entry, table: Table) -> Bool {
  links = alignment.best_links(left.parts.stem, right.parts.stem, shown => {
    if not has_two_roots(shown, table) { return -100 }
    if shown.left is none or shown.right is none { 0 } else { 1 }
  })

  links.size >= 3
    and alignment.columns(left.parts.stem, right.parts.stem, links)
      .all(shown => has_two_roots(shown, table))
}

// Returns how many pairs there are.
fn expect_the_regular_pairs(made: Study) -> Int {
  words = lexicon_of(made)
  table = Table(made, words)
  var expected = List<(Int, Int)>()
  for _, left in words.left {
    for _, right in words.right {
      if can_be_regular(left, right, table) { expected.push((left.id, right.id)) }
    }
  }

  expect by_sound(words, table, Set()).map(pair => (pair.left, pair.right)).sorted() == expected
  expected.size
}

test "the search by sound finds each pair that can be wholly regular, and no other" (rows: Rows) {
  set_time_limit(5m)
  _ = expect_the_regular_pairs(from_spaced_rows(rows.map(row => row.text())))
}

test "it does so too where there are so few sounds that many columns and gaps are regular" {
  set_time_limit(2m)
  expect expect_the_regular_pairs(untidy_study("t l k", "a u", 40, 30, seed: each(0..10))) > 0
}

// A filler such as NA, in the empty cells of two lists, is read as one word with many meanings.
test "two words with thousands of meanings are paired at once" {
  var made = from_spaced_rows(["first NA NA"])
  meanings = List.filled_by(3000, i => "meaning {i}")
  for id in made.words.keys() { made.change_word(id, "NA", meanings) }
  expect by_meaning(lexicon_of(made)).values() == [meanings.join("; ")]
}
