// The notebook in the browser's storage, and what's worked out from it.
import storage
import ../rules/comparison { Comparison }
import ../rules/lexicon { Entry, Lexicon }
import ../rules/proposals
import ../rules/study { Language, Pair, Ruling, Word }
import ../rules/tallies
import ./notebook { Notebook }

live store = storage.slot("notebook", Notebook(), area: :unsent)

pub live book = @store.value
pub live current = @book.study()
pub live sides = @book.compared()

// These stand between the study and the lexicon, so that a verdict doesn't take every word apart
// again.
pub live languages = @current.languages
pub live all_words = @current.words

pub live words = if @sides is some(both) {
  Lexicon { left: entries_of(both.left), right: entries_of(both.right) }
} else {
  Lexicon {}
}

live meanings = proposals.by_meaning(@words)
pub live compared = Comparison(@current, @words, @meanings)
pub live counts = tallies.of(@compared.table)

pub live left_name = name_of(@sides?.left)
pub live right_name = name_of(@sides?.right)

fn entries_of(language: Int) -> Map<Int, Entry> {
  lexicon.entries(@all_words, language, @languages[language])
}

pub fn name_of(language: Int?) -> Text { @languages.get(language else return "")?.name else "" }

pub fn rule(pair: Pair, ruling: Ruling) { @store.change(it => it.study().rule(pair, ruling)) }
