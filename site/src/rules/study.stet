// All that a linguist has entered: languages, words and verdicts. Everything else is worked out
// from these.
import json { Json }
import unicode
import ./alignment { Link, Match }
import ./glosses
import ./letters { Letter }
import ./lexicon { Entry }
import ./stems { OlderSpelling, Spelling }
import ./twins { Twins }

part older/upgrade

pub data Language { name: Text, prefixes: Text, sounds: Text }

// A form that's listed under several meanings is one word, so that it's never counted twice.
// `plurals` has the forms that pasting left out in its favour, which may come again.
pub data Word { language: Int, form: Text, meanings: List<Text>, plurals: List<Text> = [] }

// The ids of two words. `left` is from the language that was added first.
pub data Pair { left: Int, right: Int }

pub table Verdict | label: Str {
  related         | "Related"
  borrowed        | "Borrowed"
  unrelated       | "Unrelated"
}

// Which word of a borrowed pair is the loan. Until the linguist says, both are taken to be.
pub type Loan = both | left | right

// What was on the screen when a verdict was given. The stems are keys, and the links only apply
// for as long as the words still have those stems.
pub data Seen {
  left_stem: Text = "",
  right_stem: Text = "",
  links: List<Link> = [],
  irregular: List<Match> = [],
  was_regular: Bool = false,
}

pub data Ruling { verdict: Verdict, loan: Loan = :both, seen: Seen = Seen {} }

pub type Study {
  pub readonly languages: Map<Int, Language> = Map(),
  pub readonly words: Map<Int, Word> = Map(),
  pub readonly rulings: Map<Pair, Ruling> = Map(),
  // These are still loans, though what made them so has gone. Those in `parted_loans` were parted
  // from a twin, and the others' verdicts went with a word that was removed.
  pub readonly kept_loans: Set<Int> = Set(),
  pub readonly parted_loans: Set<Int> = Set(),
  next_id: Int = 0,
  // These say which version saved the study, as in older/versions.stet. `upgrade` sets both.
  reads_colons: Bool = false,
  reads_whole_stems: Bool = false,
}
  // An id is never used twice, so a verdict can't pass to a word that's added later.
  claim every id, _ in @words { id < @next_id }
  claim every id, _ in @languages { id < @next_id }
  claim every pair, _ in @rulings { @words.has(pair.left) and @words.has(pair.right) }

pub Study is Json

pub fn Study.new() -> Study { Study { reads_colons: true, reads_whole_stems: true } }

pub fn Language.spelling(self) -> Spelling { Spelling(@prefixes, @sounds) }

pub fn Word.meaning(self) -> Text { @meanings.join("; ") }

// A correction or a new prefix may since have given the two different stems, and so may a hyphen
// that `form` brings. Then they are two words.
pub fn Word.has_plural(self, form: Str, spelling: Spelling) -> Bool {
  key = stems.word_key(form)
  plural = @plurals.last_where(plural => stems.word_key(plural) == key) else return false
  spelling.numbered_stem(if stems.has_hyphen(form) { form } else { plural })
    == spelling.numbered_stem(@form)
}

pub fn Pair.has(self, word: Int) -> Bool { @left == word or @right == word }

pub fn Study.language_named(self, name: Str) -> Int? {
  for id, language in @languages {
    if unicode.name_key(language.name) == unicode.name_key(name) { return id }
  }

  none
}

pub fn Study.add_language(edit self, language: Language) -> Int {
  @languages[@next_id] = language
  @next_id += 1
  @next_id - 1
}

pub fn Study.change_language(edit self, id: Int, language: Language) {
  claim @has_every_loan_of(old self)

  before = copy self
  if @languages.has(id) { @languages[id] = language }
  @keep_parted(before, id)
}

pub fn Study.remove_language(edit self, id: Int) {
  claim every other, word in old @words {
    @words.get(other) == if word.language == id { none } else { some(word) }
  }

  claim every pair, ruling in old @rulings {
    if @words.has(pair.left) and @words.has(pair.right) { @rulings.get(pair) == ruling }
  }

  claim every other, _ in @words { @is_direct_loan(other) == old @is_direct_loan(other) }
  claim @has_every_loan_of(old self)

  loans = @direct_loans()
  @languages.retain((other, _) => other != id)
  @words.retain((_, word) => word.language != id)
  @rulings.retain((pair, _) => @words.has(pair.left) and @words.has(pair.right))
  @kept_loans = @stranded(loans)
}

// The ids of a language's words, by their keys.
pub fn Study.ids_by_key(self, language: Int) -> Map<Text, Int> {
  var ids = Map<Text, Int>()
  for id, word in @words {
    if word.language == language { ids[stems.word_key(word.form)] = id }
  }

  ids
}

pub fn Study.add_word(edit self, word: Word) -> Int {
  claim identical(@rulings, old @rulings)
  claim @words.get(result) == word
  claim every id, earlier in old @words { @words.get(id) == earlier }

  @words[@next_id] = word
  @next_id += 1
  @next_id - 1
}

pub fn Study.change_word(edit self, id: Int, form: Str, meanings: List<Text>) {
  claim identical(@rulings, old @rulings)
  claim every other, earlier in old @words {
    @words.get(other) == if other == id { Word { ..earlier, form, meanings } } else { earlier }
  }

  claim @has_every_loan_of(old self)

  word = copy @words.get(id) else return
  before = copy self
  @words[id] = Word { ..word, form, meanings }
  @keep_parted(before, word.language)
}

// `forms` has new forms for a language's words, by their ids. They go in together, so twins that
// change alike are never parted.
pub fn Study.change_forms(edit self, language: Int, forms: Map<Int, Text>) {
  claim identical(@rulings, old @rulings) and identical(@languages, old @languages)
  claim every id, earlier in old @words {
    @words.get(id) == earlier
      or (forms.has(id) and @words.get(id) == Word { ..earlier, form: forms[id] })
  }

  claim every id in old @kept_loans { @kept_loans.has(id) }
  claim @has_every_loan_of(old self)

  if forms.is_empty() { return }
  before = copy self
  for id, form in forms {
    invariant @differs_only_in(language, before)
    invariant every other, earlier in before.words {
      @words.get(other) == earlier
        or (forms.has(other) and @words.get(other) == Word { ..earlier, form: forms[other] })
    }

    if edit @words.get(id) is some(word) and word.language == language { word.form = form }
  }

  @keep_parted(before, language)
}

// A word that's no longer a loan's twin is kept as a loan, unless it's a direct one. A word that
// has been parted from no loan goes on following its twin's verdict.
fn Study.keep_parted(edit self, before: Study, language: Int) {
  proved require @differs_only_in(language, before)
  claim identical(self, Study { ..old self, kept_loans: @kept_loans, parted_loans: @parted_loans })
  claim every id in old @kept_loans { @kept_loans.has(id) }
  claim @has_every_loan_of(before)

  @keep_lost_twins(twins.of_loans(before, language), language)
}

// `earlier` has direct loans of that language, each with a twin that it had.
fn Study.keep_lost_twins(edit self, earlier: Set<Twins>, language: Int) {
  claim identical(self, Study { ..old self, kept_loans: @kept_loans, parted_loans: @parted_loans })
  claim every id in old @kept_loans { @kept_loans.has(id) }
  claim every it in earlier { @is_direct_loan(it.twin) or @are_twins(it.word, it.twin) }

  loans = @direct_loans()
  lost = earlier.difference(twins.of_loans(self, language))
  parted = lost.map(it => it.twin).filter(word => not loans.has(word))
  @kept_loans.extend(parted)
  @parted_loans.extend(parted)
}

spec fn Study.differs_only_in(self, language: Int, before: Study) -> Bool {
  identical(@rulings, before.rulings)
    and identical(@kept_loans, before.kept_loans)
    and (every id, other in before.languages { id == language or @languages.get(id) == other })
    and every id, word in before.words { word.language == language or @words.get(id) == word }
}

pub fn Study.add_meaning(edit self, id: Int, meaning: Str) {
  claim identical(self, Study { ..old self, words: @words })
  claim every other, earlier in old @words {
    @words.has(other)
      and @words[other] == Word { ..earlier, meanings: @words[other].meanings }
      and every kept in earlier.meanings { @words[other].meanings.has(kept) }
  }

  if edit @words.get(id) is some(word) { word.meanings.push(meaning) }
}

pub fn Study.add_plural(edit self, id: Int, form: Str) {
  if edit @words.get(id) is some(word) { word.plurals.push(form) }
}

pub fn Study.remove_word(edit self, id: Int) {
  claim every pair, ruling in old @rulings { pair.has(id) or @rulings.get(pair) == ruling }
  claim not @words.has(id)
  claim every other, word in old @words { other == id or @words.get(other) == word }

  // No loan is cleared, and only a loan can leave a new one behind.
  claim every other, _ in @words {
    if old @is_direct_loan(other) {
      @is_direct_loan(other)
    } else {
      old @is_direct_loan(id) or not @is_direct_loan(other)
    }
  }

  claim @has_every_loan_of(old self)

  loans = @direct_loans_and_twins_of(id)
  @rulings.retain((pair, _) => not pair.has(id))
  @words.retain((other, _) => other != id)
  @kept_loans = @stranded(loans)
}

// A loan's twin is a loan only by way of it, and has to stay one without it.
fn Study.direct_loans_and_twins_of(self, id: Int) -> Set<Int> {
  claim every other: Int {
    if @is_direct_loan(other) {
      result.has(other)
    } else {
      @is_direct_loan(id) or not result.has(other)
    }
  }

  claim every other, _ in @words {
    if @is_direct_loan(id) and @are_twins(id, other) { result.has(other) }
  }

  var loans = @direct_loans()
  if not loans.has(id) { return loans }
  loans.extend(twins.of_word(id, self))
  loans
}

// A word's history is the same after its lender has left the study. So these are the loans that are
// still listed, and that were kept already or that no verdict now stands for.
fn Study.stranded(self, loans: Set<Int>) -> Set<Int> {
  claim every id: Int {
    result.has(id)
      == (loans.has(id)
        and @words.has(id)
        and (@kept_loans.has(id) or not is_ruled_loan(id, @rulings)))
  }

  ruled = ruled_loans(@rulings)
  var stranded = copy loans
  stranded.retain(id => @words.has(id) and (@kept_loans.has(id) or not ruled.has(id)))
  stranded
}

// A kept loan has no verdict to withdraw, so this stands in for that.
pub fn Study.clear_kept_loan(edit self, id: Int) {
  claim identical(self, Study { ..old self, kept_loans: @kept_loans, parted_loans: @parted_loans })
  claim every word: Int {
    @kept_loans.has(word) == (word != id and (old @kept_loans).has(word))
  }

  _ = @kept_loans.swap_remove(id)
  _ = @parted_loans.swap_remove(id)
}

// The rulings are kept in order, with the latest last. Nothing happens if either word has gone, as
// it may have in another tab.
pub fn Study.rule(edit self, pair: Pair, ruling: Ruling) {
  claim if @words.has(pair.left) and @words.has(pair.right) { @rulings.get(pair) == ruling }
  claim every other, earlier in old @rulings { other == pair or @rulings.get(other) == earlier }
  claim every other: Pair {
    other == pair or @rulings.has(other) == (old @rulings).has(other)
  }

  claim identical(self, Study { ..old self, rulings: @rulings })

  if not @words.has(pair.left) or not @words.has(pair.right) { return }
  @withdraw(pair)
  @rulings[pair] = ruling
}

pub fn Study.withdraw(edit self, pair: Pair) {
  claim not @rulings.has(pair)
  claim every other: Pair {
    other == pair or @rulings.get(other) == (old @rulings).get(other)
  }

  claim identical(self, Study { ..old self, rulings: @rulings })

  @rulings.retain((other, _) => other != pair)
}

// A direct loan is one in its own right, by a verdict or because it's been kept as one.
pub spec fn Study.is_direct_loan(self, word: Int) -> Bool {
  @kept_loans.has(word) or is_ruled_loan(word, @rulings)
}

// A direct loan's twin, which is its singular or plural, is kept out of the table too.
pub spec fn Study.is_loan_or_twin(self, id: Int) -> Bool {
  @is_direct_loan(id) or any loan, _ in @words { @is_direct_loan(loan) and @are_twins(loan, id) }
}

pub spec fn Study.are_twins(self, first: Int, second: Int) -> Bool {
  twins.are_among(@words, @languages, first, second)
}

pub spec fn share_a_sense(a: Word, b: Word, language: Language) -> Bool {
  share_a_stem(a, b, language) and share_a_meaning(a, b)
}

spec fn share_a_stem(a: Word, b: Word, language: Language) -> Bool {
  opaque
  language.spelling().take_apart(a.form).stem_key()
      == language.spelling().take_apart(b.form).stem_key()
    and stems.number_of(a.form) == stems.number_of(b.form)
}

pub spec fn share_a_meaning(a: Word, b: Word) -> Bool {
  opaque
  any meaning in a.meanings {
    any other in b.meanings { glosses.key(meaning) == glosses.key(other) }
  }
}

// Each word that was kept out of the table as a loan still is, unless it has been removed.
pub spec fn Study.has_every_loan_of(self, earlier: Study) -> Bool {
  every id, _ in earlier.words {
    if @words.has(id) and earlier.is_loan_or_twin(id) { @is_loan_or_twin(id) }
  }
}

pub spec fn is_ruled_loan(word: Int, rulings: Map<Pair, Ruling>) -> Bool {
  any pair, ruling in rulings {
    ruling.verdict == :borrowed
      and ((word == pair.left and ruling.loan != :right)
        or (word == pair.right and ruling.loan != :left))
  }
}

// These leave out their twins. `Lexicon.loans_and_compared_twins` adds those of two languages, and
// `Cognates.loans_and_all_twins` adds everyone's.
pub fn Study.direct_loans(self) -> Set<Int> {
  claim every word: Int { result.has(word) == @is_direct_loan(word) }

  var loans = ruled_loans(@rulings)
  for id in @kept_loans { loans.add(id) }
  loans
}

pub fn ruled_loans(rulings: Map<Pair, Ruling>) -> Set<Int> {
  claim every word: Int { result.has(word) == is_ruled_loan(word, rulings) }

  var loans = Set<Int>()
  for pair, ruling in rulings {
    if ruling.verdict != :borrowed { continue }
    if ruling.loan != :right { loans.add(pair.left) }
    if ruling.loan != :left { loans.add(pair.right) }
  }

  loans
}
