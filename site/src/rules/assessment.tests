import ./examples { from_spaced_rows, lexicon_of, row }
import ./study { Verdict }

// Between them, these make t : l, a : a and k : g regular.
const accepted: List<Text> = ["bow tak lag related", "ear tuk lug related", "ash tam lam related"]

// Assesses the first row.
fn assessed(first: Text, others: [Text] = []) -> Assessment {
  made = from_spaced_rows([first] + others)
  words = lexicon_of(made)
  table = Table(made, words)
  (left, right) = (words.left[row(0).left], words.right[row(0).right])
  assess(left, right, likely_links(left, right, table), table)
}

test "with an empty table, the fit goes by ear" {
  expect assessed("x taka taka").fit == 60

  // t : l is different, a : a the same, k : g similar, and the last a is lost.
  expect assessed("x taka lag").fit == (3 * 10 + 2 * 60 + 3 * 40 + 15) / 9
}

test "a regular pair overtakes a lookalike" {
  regular = assessed("x takak lagag", accepted)
  expect regular.columns.map(column => column.support) == [3, 2, 2, 0, 2]
  expect regular.fit == (3 * 100 + 2 * 90 + 3 * 90 + 60 + 3 * 90) / 12
  expect assessed("x takak takak", accepted).fit == (0 + 2 * 90 + 3 * 60 + 60 + 3 * 60) / 12
}

test "a pair's own verdict changes nothing in its assessment" (verdict: Verdict) {
  expect assessed("x tum lum {verdict.name}", accepted) == assessed("x tum lum", accepted)
}

test "a pair's own verdict doesn't choose between two equal rivals" {
  others: List<Text> = [
    "a mit mil related", "b mut mul related", "c mot mol related",
    "d bit bir related", "e but bur related", "f bot bor related",
  ]
  open = assessed("x katat kakar", others)
  expect open.columns[2].standing is :irregular(_)
  expect assessed("x katat kakar related", others) == open
}

test "it takes three pairs to make a column irregular, on either side" {
  t_to_l = Match { place: :first_consonant, left: "t", right: "l" }
  by_three = Standing.irregular(Rival { shown: t_to_l, support: 3, roots: 3 })
  expect assessed("x to to", accepted).columns[0].standing == by_three
  expect assessed("x lo lo", accepted).columns[0].standing == by_three
  expect assessed("x to to", accepted[..2]).columns[0].standing == :unseen
  expect assessed("x ot ot", accepted).columns[1].standing == :unseen
}

test "it takes six to outweigh a column that one other pair shows" {
  five = accepted + ["a ti li related", "b te le related", "c tɔ tɔ related"]
  expect assessed("x to to", five).columns[0].standing == :seen_once
  expect assessed("x to to", five + ["d tɛ lɛ related"]).columns[0].standing is :irregular(_)
}

test "the table changes how a pair is lined up" {
  losses: List<Text> = ["a kum um related", "b kim im related"]
  labels = assessed("x katab ab").columns.map(column => column.shown.label())
  expect labels == ["k : ∅", "a : a", "t : ∅", "a : ∅", "b : b"]
  expect assessed("x ktu gu").columns[0].shown.label() == "k : g"
  expect assessed("x ktu gu", losses + ["c ta ga related"]).columns[0].shown.label() == "k : ∅"
}

test "a correspondence that's been seen outweighs a lookalike" {
  labels = assessed("x lta la", accepted[..each(1, 2)]).columns.map(column => column.shown.label())
  expect labels == ["l : ∅", "t : l", "a : a"]
  expect assessed("x lta la").columns[0].shown.label() == "l : l"
}

test "two regular gaps don't part two sounds that are the same" {
  gaps: List<Text> = [
    "a kum um related", "b kim im related", "c om kom related", "d em kem related",
  ]
  expect assessed("x kab kab", gaps).columns[0].shown.label() == "k : k"
}

test "a verdict is doubted only for what wasn't seen when it was given" {
  early = assessed("x to to").seen()
  later = assessed("x to to", accepted)
  expect later.doubt_about(Ruling { verdict: :related, seen: early }) is some(:now_irregular(_))
  expect later.doubt_about(Ruling { verdict: :related, seen: later.seen() }) is none
  expect later.doubt_about(Ruling { verdict: :borrowed, seen: early }) is none
}

test "a rejected pair is doubted once it's regular, and a loan only if a sound has changed" {
  others = accepted + ["a mum mum related", "b mim mim related"]
  (changed, copied) = (assessed("x tum lum", others), assessed("x mam mam", others))
  expect changed.doubt_about(Ruling { verdict: :unrelated }) is some(:now_regular)
  expect changed.doubt_about(Ruling { verdict: :borrowed }) is some(:now_regular)
  expect copied.doubt_about(Ruling { verdict: :unrelated }) is some(:now_regular)
  expect copied.doubt_about(Ruling { verdict: :borrowed }) is none
  expect changed.doubt_about(Ruling { verdict: :unrelated, seen: changed.seen() }) is none
}

// These show t : l three times, with one root.
const one_root: List<Text> = ["a mu-ti li related", "b bu-ti le related", "c ki-ti lo related"]

test "the fit goes by roots" {
  expect assessed("x ta la", one_root).fit == (3 * 75 + 2 * 60) / 5
  expect assessed("x ta la", one_root + ["d tu lu related"]).fit == (3 * 90 + 2 * 60) / 5
}

test "six roots outweigh one, however many pairs that has" {
  others = one_root + "aeiouɔ".chars.map(vowel => "x t{vowel}m d{vowel}m related")
  expect assessed("x ta la", others).columns[0].standing is :irregular(_)
  expect assessed("x ta la", others[..8] + ["x tam dam related"]).columns[0].standing == :seen_once
}

test "the strongest rival has the most roots, and then comes first in the alphabet" {
  to_l = one_root + ["d tu lu related", "e tɔ lɔ related"]
  (vowels, strongest) = each(("ae", "t : l"), ("aeu", "t : d"), ("aeuo", "t : d"))
  others = to_l + vowels.chars.map(vowel => "x t{vowel}m d{vowel}m related")
  expect assessed("x ta ta", others).columns[0].standing is :irregular(rival)
    and rival.shown.label() == strongest
}

test "the likely alignment goes by roots" {
  to_g: List<Text> = ["d ka ga related", "e ko go related"]
  expect assessed("x tku gu", to_g + one_root.map(it => it.replace(" l", " g"))).columns
      .map(column => column.shown.label())
    == ["t : ∅", "k : g", "u : u"]
}

// A pair of two-sound stems. There are so few that they're often shared.
type Onset = t | d
type Vowel = a | e | i | o | u | aa | ee | ii
data Drawn { left: Vowel, onset: Onset, right: Vowel }
type Draws = List<Drawn> where it.size <= 24

fn Drawn.stems(self) -> (Text, Text) { ("t{@left.name}", "{@onset.name}{@right.name}") }

// The pairs and the roots for t with this partner, when `judged` is the pair in question.
fn model_counts(draws: [Drawn], onset: Onset, judged: Drawn) -> (Int, Int) {
  others = draws.filter(
    it => it.onset == onset
      and it.stems().0 != judged.stems().0
      and it.stems().1 != judged.stems().1
  )
  lefts = Vowel.all.count(vowel => others.any(it => it.left == vowel))
  rights = Vowel.all.count(vowel => others.any(it => it.right == vowel))
  (others.size, min(lefts, rights))
}

test "a column counts pairs, and stands by roots, as in a plain model" (
  judged: Drawn,
  draws: Draws,
) {
  rival_onset = if judged.onset == :t { Onset.d } else { Onset.t }
  (pairs, roots) = model_counts(draws, judged.onset, judged)
  (rival_pairs, rival_roots) = model_counts(draws, rival_onset, judged)
  column = assessed(
    "x {judged.stems().0} {judged.stems().1}",
    List.filled_by(draws.size, i => "{i} {draws[i].stems().0} {draws[i].stems().1} related"),
  ).columns[0]

  expect column.support == pairs
  if roots >= 2 {
    expect column.standing == :regular
  } else if (roots == 0 and rival_roots >= 3) or (roots == 1 and rival_roots >= 6) {
    expect column.standing is :irregular(rival) and rival.support == rival_pairs
  } else {
    expect column.standing == if roots == 1 { :seen_once } else { :unseen }
  }
}
