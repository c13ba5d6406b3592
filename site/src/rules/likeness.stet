// How alike two sounds are to the ear, which is all there is to go on before the first verdict.
import ./alignment { Match }
import ./letters

pub table Likeness | points: Int {
  same             | 60
  similar          | 40
  lost             | 15
  different        | 10
}

// Sounds that often turn into each other. A letter may be in several groups.
const groups: List<Text> = [
  "pbɓfvβɸ", "tdɗθð", "dɗlrɾ", "szʃʒcjɟ", "kgxɣhqʔ'", "mnŋɲ", "wvβ", "yj", "iɪɩɨeɛ", "uʊʉoɔ",
  "aɑæɐəǝɛ",
]

// The core of mb or ŋgw is its first letter that isn't a nasal.
fn core_of(sound: Str) -> Char? {
  for c in sound.chars {
    if not letters.is_nasal("{c}") { return letters.base_of("{c}") }
  }

  letters.base_of(sound)
}

fn are_similar(a: Str, b: Str) -> Bool {
  if letters.is_nasal(a) and letters.base_of(a) == letters.base_of(b) { return true }
  first = core_of(a) else return false
  second = core_of(b) else return false
  first == second or groups.any(group => group.contains("{first}") and group.contains("{second}"))
}

pub fn of(column: Match) -> Likeness {
  left = column.left else return :lost
  right = column.right else return :lost
  if left == right { :same } else if are_similar(left, right) { :similar } else { :different }
}

// What a column is worth to an alignment. A gap is worth nothing, so that any two consonants are
// sooner lined up than both left out.
pub fn by_ear(column: Match) -> Int {
  likeness = of(column)
  if likeness == :lost { 0 } else { likeness.points }
}

test "sounds are compared by their cores" {
  expect are_similar("mb", "p") and are_similar("ŋgw", "k") and are_similar("aa", "a")
  expect are_similar("ᵐb", "b") and are_similar("ⁿd", "nd") and not are_similar("ᵐb", "l")
  expect are_similar("mb", "m") and are_similar("ã", "ə")
  expect not are_similar("mb", "nd") and not are_similar("t", "k") and not are_similar("i", "u")
}
