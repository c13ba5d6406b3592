// The study that's open, and all that's worked out from it.
import ../rules/cognates { Cognates }
import ../rules/comparison { Comparison }
import ../rules/lexicon { Lexicon }
import ../rules/proposals
import ../rules/tallies
import ../rules/twins
import ../rules/vocabulary
import ./saved

pub live study = saved.book.study()
pub live sides = saved.book.sides_to_compare()

// These stand between the study and the lexicon, so that a verdict doesn't take every word apart
// again.
pub live languages = @study.languages
pub live words = @study.words

// These are of every language.
live all_twins = twins.all(@words, @languages)
pub live cognates = Cognates(@study, @all_twins)
pub live grid = vocabulary.grid(@study, @cognates)

// These are of the two languages that are being compared.
pub live lexicon = if @sides is some(both) {
  Lexicon(@words, @languages, both.left, both.right)
} else {
  Lexicon.empty()
}

live meanings = proposals.by_meaning(@lexicon)
pub live comparison = Comparison(@study, @lexicon, @meanings, @cognates)
pub live counts = tallies.of(@comparison.table)

pub live left_name = name_of(@sides?.left)
pub live right_name = name_of(@sides?.right)

pub fn name_of(language: Int?) -> Text { @languages.get(language else return "")?.name else "" }
