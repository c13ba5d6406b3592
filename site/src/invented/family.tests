import ../rules/assessment
import ../rules/comparison { Case }
import ../rules/examples { comparison_of, lexicon_of }
import ../rules/proposals
import ../rules/study { Pair, Ruling, Verdict }

test "a seed always gives the same family, and another seed a different one" {
  expect invent(1) == invent(1) and invent(1) != invent(2)
}

test "every inherited word is its root, after its language's laws" {
  seed = each(1..6)
  family = invent(seed)
  for id, word in family.study.words {
    origin = family.history.origins[id]
    if origin.is_loan { continue }
    spelling = family.study.languages[word.language].spelling()
    expected = spelling.take_apart(origin.root).stem.map(sound => {
      law = family.history.laws.first_where(
        law => law.place == sound.place and law.ancestor == sound.plain
      ) else panic("each sound has a law")
      law.outcome_in(word.language) else ""
    })

    expect spelling.take_apart(word.form).stem.map(sound => sound.plain)
      == expected.filter(sound => sound != "")
  }
}

// Works through the queue of the first two languages, and returns each pair in its turn.
fn play(edit family: Family, judge: fn(Case, Verdict) -> Verdict) -> List<Case> {
  words = lexicon_of(family.study)
  var turns = List<Case>()
  loop {
    compared = comparison_of(family.study)
    next = compared.queue.first() else return turns
    verdict =
      judge(next, family.history.truth_about(next.pair) else panic("each word has an origin"))
    family.study.rule(
      next.pair,
      compared.ruling_for(next.pair, verdict, next.assessment.links, words),
    )
    turns.push(next)
  }
}

test "a linguist who's always right meets every relative before any stranger" {
  var family = invent(first_seed)
  turns = play(edit family, (_, truth) => truth)
  verdicts = family.study.rulings.values().map(ruling => ruling.verdict)
  words = lexicon_of(family.study)
  relatives = words.left.keys().sum(
    left => words.right.keys()
      .count(right => family.history.truth_about(Pair { left, right }) == some(:related))
  )

  expect verdicts.count(verdict => verdict == :related) == relatives
  expect not verdicts[(verdicts.find(:unrelated) else 0)..].has(:related)
  expect turns.count(turn => turn.meaning is none) == 6
  expect turns.all(turn => turn.doubt is none)
}

test "a linguist who takes loans for relatives is brought back to them" {
  var family = invent(first_seed)
  turns = play(
    edit family,
    (turn, truth) => if truth == :borrowed and turn.assessment.irregular().is_empty() {
      :related
    } else {
      truth
    },
  )

  expect turns.count(turn => turn.doubt is not none) >= 4
  expect family.study.rulings.all(
    (pair, ruling) => family.history.truth_about(pair) == ruling.verdict
  )
}

test "the search by sound finds just what assessing every word against every other would" {
  set_time_limit(2m)
  var family = invent(each(first_seed, 5, 8))
  words = lexicon_of(family.study)
  meanings = proposals.by_meaning(words)
  accepted =
    meanings.keys().filter(pair => family.history.truth_about(pair) is some(:related))[..45]
  for pair in accepted { family.study.rule(pair, Ruling { verdict: :related }) }
  compared = comparison_of(family.study)

  var expected = Set<Pair>()
  for _, left in words.left {
    for _, right in words.right {
      pair = Pair { left: left.id, right: right.id }
      if meanings.has(pair) or accepted.any(other => other.has(left.id) or other.has(right.id)) {
        continue
      }

      assessed = compared.assess(pair, assessment.likely_links(left, right, compared.table), words)
      if assessed.is_regular() and assessed.links.size >= 3 { expected.add(pair) }
    }
  }

  expect not expected.is_empty()
  expect Set.of(compared.queue.filter(found => found.meaning is none).map(found => found.pair))
    == expected
}
