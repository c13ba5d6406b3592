import ./likeness { by_ear }
import ./stems { Spelling }

fn stem(form: Str) -> List<Sound> { Spelling("", stems.usual_sounds).take_apart(form).stem }

fn shown(left: Str, right: Str, links: [Link]) -> Text {
  columns(stem(left), stem(right), links).map(column => column.label().replace(" ", "")).join(" ")
}

fn aligned(left: Str, right: Str) -> Text {
  shown(left, right, best_links(stem(left), stem(right), by_ear))
}

test "a lost sound leaves a gap" {
  expect aligned("tanda", "lan") == "t:l a:a nd:n a:∅"
  expect aligned("uta", "kuda") == "∅:k u:u t:d a:a"
  expect aligned("bia", "bila") == "b:b i:i ∅:l a:a"
}

test "in a tie, the earlier sounds are linked" { expect aligned("bala", "ba") == "b:b a:a l:∅ a:∅" }

test "a vowel is never linked to a consonant" { expect aligned("a", "k") == "a:∅ ∅:k" }

test "a column counts at the later of its sounds' places" {
  laid_out =
    columns(stem("ata"), stem("ta"), [Link { left: 1, right: 0 }, Link { left: 2, right: 1 }])
  expect laid_out.map(column => column.place.code) == ["V1", "C2", "V2"]
}

test "linking two sounds by hand drops the links that cross, and doing it again parts them" {
  straight = [Link { left: 0, right: 0 }, Link { left: 1, right: 1 }]
  moved = toggled(straight, Link { left: 3, right: 1 })
  expect shown("bala", "ba", moved) == "b:b a:∅ l:∅ a:a"
  expect shown("bala", "ba", toggled(moved, Link { left: 3, right: 1 })) == "b:b a:∅ l:∅ a:∅ ∅:a"
  expect shown("bala", "ba", toggled(straight, Link { left: 2, right: 0 })) == "b:∅ a:∅ l:b a:∅ ∅:a"
}

// Tries every alignment.
fn most_worth(left: [Sound], right: [Sound]) -> Int {
  [first, ..] = left else return 0
  [second, ..] = right else return 0
  skipping = max(most_worth(left[1..], right), most_worth(left, right[1..]))
  if first.place.is_vowel != second.place.is_vowel { return skipping }
  max(skipping, by_ear(both(first, second)) + most_worth(left[1..], right[1..]))
}

type Piece = t | l | mb | k | a | i | e
type Short = List<Piece> where it.size <= 5

test "no alignment is worth more than the one that's found" (first: Short, second: Short) {
  left = stem(first.map(piece => piece.name).join(""))
  right = stem(second.map(piece => piece.name).join(""))
  expect columns(left, right, best_links(left, right, by_ear)).sum(by_ear)
    == most_worth(left, right)
}
