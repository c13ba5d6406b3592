// How much of their vocabulary every two languages share.
import ./cognates { Cognates, are_connected }
import ./senses
import ./study { Study }

pub type Sharing = shared | different | open

// One meaning, with each language's words for it that aren't loans.
pub data Meaning { key key: Text, lefts: List<Int>, rights: List<Int>, sharing: Sharing }

// `left` and `right` are the ids of two languages, with the earlier one on the left.
pub data Cell { left: Int, right: Int, meanings: List<Meaning> }

// A word of that language which has the meaning, and isn't a loan.
spec fn counts(study: Study, language: Int, key: Text, id: Int) -> Bool {
  senses.is_holder(study.words, language, key, id) and not study.is_loan_or_twin(id)
}

// There's an unrelated verdict between the two, or between words that chains connect to them.
spec fn are_kept_apart(study: Study, a: Int, b: Int) -> Bool {
  opaque
  any pair, ruling in study.rulings {
    ruling.verdict == :unrelated
      and ((are_connected(study, a, pair.left) and are_connected(study, b, pair.right))
        or (are_connected(study, a, pair.right) and are_connected(study, b, pair.left)))
  }
}

// The first of README.md's four rules that applies.
spec fn sharing_by_the_rules(study: Study, lefts: [Int], rights: [Int]) -> Sharing {
  if any id in lefts + rights { cognates.has_conflict(study, id) } { return :open }
  if any a in lefts {
    any b in rights { cognates.are_in_one_set(study, a, b) }
  } {
    return :shared
  }

  if every a in lefts {
    every b in rights { are_kept_apart(study, a, b) }
  } {
    return :different
  }

  :open
}

spec fn are_the_words(ids: [Int], study: Study, language: Int, key: Text) -> Bool {
  opaque
  ids.size > 0 and every id: Int { ids.has(id) == counts(study, language, key, id) }
}

// A cell has each meaning that both languages have a word for, once, and decides it by the rules.
spec fn Cell.is_of(self, study: Study) -> Bool {
  opaque
  @meanings.all_distinct(meaning => meaning.key)
    and (every meaning in @meanings {
      are_the_words(meaning.lefts, study, @left, meaning.key)
        and are_the_words(meaning.rights, study, @right, meaning.key)
        and meaning.sharing == sharing_by_the_rules(study, meaning.lefts, meaning.rights)
    })
    and every key: Text {
      every a, _ in study.words {
        every b, _ in study.words {
          if counts(study, @left, key, a) and counts(study, @right, key, b) {
            any meaning in @meanings { meaning.key == key }
          }
        }
      }
    }
}

pub fn grid(study: Study, gathered: Cognates) -> List<Cell> {
  claim every cell in result {
    if gathered.is_of(study) { cell.is_of(study) }
  }

  claim every left, _ in study.languages {
    every right, _ in study.languages {
      (left < right) == any cell in result { cell.left == left and cell.right == right }
    }
  }

  apart = groups_kept_apart(study, gathered)
  lists = study.languages.keys().map(id => inherited_words(study, gathered, id))
  var cells = List<Cell>()
  for i, left in lists {
    invariant every cell in cells {
      cell.left < cell.right and (if gathered.is_of(study) { cell.is_of(study) })
    }

    invariant every done in lists[..i] {
      every right in lists { has_cell(cells, done.language, right.language) }
    }

    for j, right in lists {
      invariant every cell in cells {
        cell.left < cell.right and (if gathered.is_of(study) { cell.is_of(study) })
      }

      invariant every done in lists[..i] {
        every other in lists { has_cell(cells, done.language, other.language) }
      }

      invariant every done in lists[..j] { has_cell(cells, left.language, done.language) }

      if left.language < right.language { cells.push(cell_for(left, right, gathered, apart)) }
    }
  }

  cells
}

spec fn has_cell(cells: [Cell], left: Int, right: Int) -> Bool {
  left >= right or any cell in cells { cell.left == left and cell.right == right }
}

// One language's words that aren't loans, by the keys of the meanings that have any.
data Inherited { language: Int, words: Map<Text, List<Int>> }

spec fn Inherited.is_of(self, study: Study) -> Bool {
  (every key, ids in @words { are_the_words(ids, study, @language, key) }) and every key: Text {
    every id: Int {
      if counts(study, @language, key, id) { @words.has(key) }
    }
  }
}

fn inherited_words(study: Study, gathered: Cognates, language: Int) -> Inherited {
  claim result.language == language
  claim if gathered.is_of(study) { result.is_of(study) }

  words = without(senses.holders(study.words, language), gathered.loans_and_all_twins)
  Inherited { language, words }
}

fn without(holders: Map<Text, Set<Int>>, loans: Set<Int>) -> Map<Text, List<Int>> {
  claim every key, ids in result {
    holders.has(key)
      and ids.size > 0
      and every id: Int { ids.has(id) == (holders[key].has(id) and not loans.has(id)) }
  }

  claim every key, ids in holders {
    every id in ids { loans.has(id) or result.has(key) }
  }

  var kept = Map<Text, List<Int>>()
  for key, all in holders {
    ids = all.keys().filter(id => not loans.has(id))
    if not ids.is_empty() { kept[key] = ids }
  }

  kept
}

spec fn tells_apart(apart: Set<(Int, Int)>, gathered: Cognates, study: Study) -> Bool {
  every a: Int {
    every b: Int {
      apart.has((gathered.groups.of(a), gathered.groups.of(b))) == are_kept_apart(study, a, b)
    }
  }
}

// Every two groups that have an unrelated verdict between them, both ways round.
fn groups_kept_apart(study: Study, gathered: Cognates) -> Set<(Int, Int)> {
  claim if gathered.is_of(study) { tells_apart(result, gathered, study) }

  var apart = Set<(Int, Int)>()
  for pair, ruling in study.rulings {
    invariant every ends: (Int, Int) {
      apart.has(ends) == any done, given in study.rulings {
        not _rest.has(done)
          and given.verdict == :unrelated
          and (ends == (gathered.groups.of(done.left), gathered.groups.of(done.right))
            or ends == (gathered.groups.of(done.right), gathered.groups.of(done.left)))
      }
    }

    if ruling.verdict != :unrelated { continue }
    (a, b) = (gathered.groups.of(pair.left), gathered.groups.of(pair.right))
    apart.add((a, b))
    apart.add((b, a))
  }

  apart
}

fn cell_for(left: Inherited, right: Inherited, gathered: Cognates, apart: Set<(Int, Int)>) -> Cell {
  claim result.left == left.language and result.right == right.language
  claim every study: Study {
    if gathered.is_of(study)
        and left.is_of(study)
        and right.is_of(study)
        and tells_apart(apart, gathered, study) {
      result.is_of(study)
    }
  }

  Cell {
    left: left.language,
    right: right.language,
    meanings: meanings_of(left.words, right.words, gathered, apart),
  }
}

fn meanings_of(
  left: Map<Text, List<Int>>,
  right: Map<Text, List<Int>>,
  gathered: Cognates,
  apart: Set<(Int, Int)>,
) -> List<Meaning> {
  claim result.all_distinct(meaning => meaning.key)
  claim every key, _ in left {
    if right.has(key) {
      any meaning in result { meaning.key == key }
    }
  }

  claim every meaning in result {
    left.has(meaning.key)
      and identical(left[meaning.key], meaning.lefts)
      and right.has(meaning.key)
      and identical(right[meaning.key], meaning.rights)
      and meaning.sharing == sharing_of(meaning.lefts, meaning.rights, gathered, apart)
  }

  var meanings = List<Meaning>()
  for key, lefts in left {
    rights = right.get(key) else continue
    meanings.push(Meaning {
      key,
      lefts,
      rights,
      sharing: sharing_of(lefts, rights, gathered, apart),
    })
  }

  meanings
}

fn sharing_of(lefts: [Int], rights: [Int], gathered: Cognates, apart: Set<(Int, Int)>) -> Sharing {
  claim every study: Study {
    if gathered.is_of(study) and tells_apart(apart, gathered, study) {
      result == sharing_by_the_rules(study, lefts, rights)
    }
  }

  if lefts.any(id => gathered.is_marked(id)) or rights.any(id => gathered.is_marked(id)) {
    return :open
  }

  if lefts.any(a => rights.any(b => gathered.share_a_set(a, b))) { return :shared }
  are_apart =
    lefts.all(a => rights.all(b => apart.has((gathered.groups.of(a), gathered.groups.of(b)))))
  if are_apart { :different } else { :open }
}

// The meanings behind a count.
pub fn Cell.behind(self, sharing: Sharing) -> List<Meaning> {
  claim every meaning: Meaning {
    result.has(meaning) == (@meanings.has(meaning) and meaning.sharing == sharing)
  }

  claim if @meanings.all_distinct(meaning => meaning.key) {
    result.all_distinct(meaning => meaning.key)
  }

  @meanings.filter(meaning => meaning.sharing == sharing)
}

pub fn Cell.count(self, sharing: Sharing) -> Size {
  claim result == @behind(sharing).size

  @meanings.count(meaning => meaning.sharing == sharing)
}

pub fn Cell.percentage(self) -> Int? {
  spec shared = @count(:shared)
  spec total = shared + @count(:different)
  claim (result is none) == (total == 0)

  // It's the nearest whole number, and a half goes up.
  claim if result is some(percent) {
    (2 * percent - 1) * total <= 200 * shared < (2 * percent + 1) * total
  }

  percent_of(@count(:shared), @count(:different))
}

fn percent_of(shared: Int, different: Int) -> Int? {
  total = shared + different
  if total == 0 { none } else { (200 * shared + total) / (2 * total) }
}

pub fn Cell.percentage_label(self) -> Text {
  if @percentage() is some(percent) { "{percent}%" } else { "–" }
}
