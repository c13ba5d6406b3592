import random
import ./examples { lexicon_of, study_of }
import ./study { Study }

const consonants = "p b t d k g m n ŋ f s z l w y mb nd ŋg ts dz"
const vowels = "i e ɛ a ə ɔ o u ʉ"

// The first rows are accepted. As in real lists, about one of their sounds in seven is irregular,
// and as many of the later ones are lost on one side. The other rows are strangers.
fn untidy_study(rows: Int, accepted: Int) -> Study {
  var rng = random.new(1), lines = List<Text>()
  for row in 0..rows {
    var left = "", right = ""
    for position in 0..3 + rng.below(3) {
      sounds = (if position % 2 == 0 { consonants } else { vowels }).words().list()
      first = rng.below(sounds.size)
      second = if row >= accepted or rng.chance(0.15) { rng.below(sounds.size) } else { first }
      (is_lost, on_left) = (position >= 2 and rng.chance(0.15), rng.chance(0.5))
      if not (is_lost and on_left) { left.add(sounds[first]) }
      if not (is_lost and not on_left) { right.add(sounds[second]) }
    }

    lines.push("{row} {left} {right} {if row < accepted { "related" } else { "" }}")
  }

  study_of(lines)
}

// Each pair that it finds has to be assessed again after every verdict.
test "the search by sound stays narrow when many later sounds are regularly lost" {
  set_time_limit(2m)
  made = untidy_study(1700, 300)
  words = lexicon_of(made)
  accepted = Set.of(made.rulings.keys().flat_map(pair => [pair.left, pair.right]))
  expect 0 < by_sound(words, Table(made, words), accepted).size < 1400 * 1400 / 100
}
