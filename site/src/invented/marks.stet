// Marks a linguist's verdicts on two invented languages against what really happened.
import ../rules/alignment { Match }
import ../rules/comparison { Comparison }
import ../rules/lexicon { Lexicon }
import ../rules/study { Pair, Verdict }
import ./history { History }

pub data Mistake { key pair: Pair, given: Verdict, truth: Verdict }

// What a sound of the ancestor became in the two languages, and whether the table has it as
// regular.
pub data MarkedLaw { ancestor: Text, shown: Match, is_found: Bool }

pub data Marks {
  right: Int = 0,
  mistakes: List<Mistake> = [],
  relatives: Int,
  relatives_found: Int = 0,
  laws: List<MarkedLaw>,
}

// `left` and `right` are the languages' ids.
pub fn of(past: History, compared: Comparison, words: Lexicon, left: Int, right: Int) -> Marks {
  var marks = Marks {
    relatives: count_relatives(past, words),
    laws: mark_laws(past, compared, left, right),
  }

  for found in compared.ruled {
    given = found.ruling?.verdict else continue
    truth = past.truth_about(found.pair) else continue
    if given != truth {
      marks.mistakes.push(Mistake { pair: found.pair, given, truth })
      continue
    }

    marks.right += 1
    if truth == :related { marks.relatives_found += 1 }
  }

  marks
}

fn count_relatives(past: History, words: Lexicon) -> Int {
  words.left.keys().sum(
    left => words.right.count(
      (right, _) => past.truth_about(Pair { left, right }) is some(:related)
    )
  )
}

fn mark_laws(past: History, compared: Comparison, left: Int, right: Int) -> List<MarkedLaw> {
  regular = compared.regular()
  past.laws.map(law => {
    shown = Match { place: law.place, left: law.outcome_in(left), right: law.outcome_in(right) }
    MarkedLaw { ancestor: law.ancestor, shown, is_found: regular.has(shown) }
  })
}
