// What really happened in an invented family, against which verdicts can be marked.
import json { Json }
import ../rules/alignment
import ../rules/stems { Place }
import ../rules/study { Pair, Verdict }

// Words with the same root go back to one stem, by inheritance or by borrowing.
pub data Origin { root: Text, is_loan: Bool }

// What one sound of the ancestor became in each language, by the language's id.
pub data Law { place: Place, ancestor: Text, outcomes: List<Text> }

// The origins are keyed by the words' ids.
pub data History { origins: Map<Int, Origin> = Map(), laws: List<Law> = [] }
pub History is Json

pub fn History.truth_about(self, pair: Pair) -> Verdict? {
  left = try @origins.get(pair.left)
  right = try @origins.get(pair.right)
  if left.root != right.root { return :unrelated }
  if left.is_loan or right.is_loan { :borrowed } else { :related }
}

// It's none where the language has lost the sound.
pub fn Law.outcome_in(self, language: Int) -> Text? {
  outcome = try @outcomes.get(language)
  if outcome == alignment.nothing { none } else { outcome }
}
