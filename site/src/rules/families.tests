// Drawn families of four languages, checked after each step against a plain model of README.md's
// rules on sets. The model calls none of the code under test.
import ./cognates { Cognates }
import ./comparison
import ./examples { cognates_of, comparison_of, one_of }
import ./lexicon
import ./proposals
import ./study { Language, Loan, Pair, Ruling, Study, Verdict, Word }
import ./vocabulary { Sharing }

table Form | text: Str | stem: Str {
  singular | "mu-tak"  | "tak"
  plural   | "mi-ták"  | "tak"
  numbered | "mi-tak2" | "tak2"
  lag      | "e-lag"   | "lag"
}

table Meanings | text: Str {
  bow          | "bow"
  capital_bow  | "Bow"
  ash          | "ash"
  both         | "ash bow"
}

type Tongue = ama | bele | cuma | duma

type Step =
  | accept(pair: u8)
  | reject(pair: u8)
  | judge(pair: u8, Verdict, Loan)
  | withdraw(pair: u8)
  | correct(word: u8, Form, Meanings)
  | remove(word: u8)

data Family { words: List<(Tongue, Form, Meanings)>, accepted: List<u8>, steps: List<Step> }
  where words.size <= 9 and accepted.size <= 5 and steps.size <= 10

fn listed(meanings: Meanings) -> List<Text> { meanings.text.words().list().map(it => Text(it)) }

fn all_pairs(made: Study) -> List<Pair> {
  ids = made.words.keys()
  ids
    .flat_map(left => ids.map(right => Pair { left, right }))
    .filter(pair => made.words[pair.left].language < made.words[pair.right].language)
}

fn judge(edit made: Study, index: u8, verdict: Verdict, loan: Loan = :both) {
  made.rule(one_of(all_pairs(made), index) else return, Ruling { verdict, loan })
}

fn take_step(edit made: Study, step: Step) {
  match step {
    :accept(pair) => judge(edit made, pair, :related)
    :reject(pair) => judge(edit made, pair, :unrelated)
    :judge(pair, verdict, loan) => judge(edit made, pair, verdict, loan: loan)
    :withdraw(pair) => made.withdraw(one_of(made.rulings.keys(), pair) else return)
    :correct(word, form, meanings) =>
      made.change_word(one_of(made.words.keys(), word) else return, form.text, listed(meanings))
    :remove(word) => made.remove_word(one_of(made.words.keys(), word) else return)
  }
}

fn has_meaning(word: Word, meaning: Str) -> Bool {
  word.meanings.any(it => it.lower_ascii() == meaning.lower_ascii())
}

fn is_same_word(a: Word, b: Word) -> Bool {
  a.language == b.language
    and Form.all.first_where(it => it.text == a.form)?.stem
      == Form.all.first_where(it => it.text == b.form)?.stem
    and a.meanings.any(meaning => has_meaning(b, meaning))
}

fn is_borrowed(made: Study, id: Int) -> Bool {
  made.words.any(
    (loan, word) => is_same_word(word, made.words[id])
      and (made.kept_loans.has(loan)
        or made.rulings.any(
          (pair, ruling) => ruling.verdict == :borrowed
            and ((ruling.loan != :right and pair.left == loan)
              or (ruling.loan != :left and pair.right == loan))
        ))
  )
}

fn is_ruled(made: Study, a: Int, b: Int, verdict: Verdict) -> Bool {
  made.rulings.any(
    (pair, ruling) => ruling.verdict == verdict and a != b and pair.has(a) and pair.has(b)
  )
}

// `reach` has each word that isn't a loan, with all that chains connect to it.
data Model { made: Study, reach: Map<Int, List<Int>> }

fn model_of(made: Study) -> Model {
  inherited = made.words.keys().filter(id => not is_borrowed(made, id))
  var reach = Map<Int, List<Int>>()
  for id in inherited {
    var found: List<Int> = [id]
    for _ in inherited {
      found = inherited.filter(
        a => found.any(
          b => is_same_word(made.words[a], made.words[b]) or is_ruled(made, a, b, :related)
        )
      )
    }

    reach[id] = found
  }

  Model { made, reach }
}

fn Model.set_of(self, id: Int) -> List<Int> {
  found = @reach.get(id) else []
  if Set.of(found.map(word => @made.words[word].language)).size >= 2 { found } else { [] }
}

fn Model.are_apart(self, some_words: [Int], others: [Int]) -> Bool {
  some_words.any(a => others.any(b => is_ruled(@made, a, b, :unrelated)))
}

fn Model.has_conflict(self, id: Int) -> Bool { @are_apart(@set_of(id), @set_of(id)) }

fn Model.expect_sets(self, found: Cognates) {
  sets = @made.words.keys().map(id => @set_of(id)).filter(set => not set.is_empty())
  expect found.sets.values() == Set.of(sets).keys()
  for id, _ in @made.words {
    set = @set_of(id)
    expect found.is_marked(id) == @has_conflict(id)
    expect found.verdicts_within(id, @made)
      == @made.rulings.keys().filter(pair => set.has(pair.left) and set.has(pair.right))
  }

  expect found.conflicts == @made.rulings.keys().filter(
    pair => @made.rulings[pair].verdict == :unrelated and @set_of(pair.left).has(pair.right)
  )
}

fn Model.expect_queue(self, left: Int, right: Int) {
  compared = comparison_of(@made, left: left, right: right)
  implied = all_pairs(@made).filter(
    pair => (@made.words[pair.left].language, @made.words[pair.right].language) == (left, right)
      and not @made.rulings.has(pair)
      and @set_of(pair.left).has(pair.right)
      and not @has_conflict(pair.left)
  )

  open = compared.queue.filter(it => it.ruling is none)
  expect Set.of(open.map(it => it.pair)).size == open.size
  expect open.count(it => it.is_implied) == implied.size
  first = open[..implied.size]
  expect first.all(it => it.is_implied and implied.has(it.pair))
  expect first.map(it => -it.assessment.fit) == first.map(it => -it.assessment.fit).sorted()
  expect compared.table.witnesses.all(witness => not implied.has(witness.stems.pair))
}

fn Model.sharing(self, meaning: Str, left: Int, right: Int) -> Sharing? {
  words = @reach.keys().filter(id => has_meaning(@made.words[id], meaning))
  lefts = words.filter(id => @made.words[id].language == left)
  rights = words.filter(id => @made.words[id].language == right)
  if lefts.is_empty() or rights.is_empty() { return none }
  if (lefts + rights).any(id => @has_conflict(id)) { return :open }
  if lefts.any(a => rights.any(b => @set_of(a).has(b))) { return :shared }
  if lefts.all(a => rights.all(b => @are_apart(@reach[a], @reach[b]))) { :different } else { :open }
}

fn Model.expect_grid(self, found: Cognates) {
  cells = vocabulary.grid(@made, found)
  expect cells.map(cell => "{cell.left}{cell.right}") == ["01", "02", "03", "12", "13", "23"]
  for cell in cells {
    for sharing in Sharing.all {
      behind =
        ["ash", "bow"].filter(meaning => @sharing(meaning, cell.left, cell.right) == some(sharing))
      expect cell.behind(sharing).map(meaning => meaning.key).sorted().join(" ") == behind.join(" ")
      expect cell.count(sharing) == behind.size
    }
  }
}

test "the sets and all that follows from them agree with a plain model" (family: Family) {
  set_time_limit(5m)
  var made = Study()
  for tongue in Tongue.all {
    _ = made.add_language(Language { name: tongue.name, prefixes: "", sounds: "" })
  }

  for (tongue, form, meanings) in family.words {
    _ = made.add_word(Word { language: Int(tongue), form: form.text, meanings: listed(meanings) })
  }

  for pair in family.accepted { judge(edit made, pair, :related) }
  for step in family.steps {
    take_step(edit made, step)
    (model, found) = (model_of(made), cognates_of(made))
    model.expect_sets(found)
    model.expect_grid(found)
    for (left, right) in [(0, 1), (0, 3), (1, 2)] { model.expect_queue(left, right) }
  }
}
