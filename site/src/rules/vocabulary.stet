// How much of their vocabulary every two languages share.
import ./cognates { Cognates }
import ./senses
import ./study { Study }

pub type Sharing = shared | different | open

// One meaning, with each language's words for it that aren't loans.
pub data Meaning { key key: Text, lefts: List<Int>, rights: List<Int>, sharing: Sharing }

// `left` and `right` are the ids of two languages, with the earlier one on the left.
pub data Cell { left: Int, right: Int, meanings: List<Meaning> }

pub fn grid(study: Study, gathered: Cognates) -> List<Cell> {
  apart = groups_kept_apart(study, gathered)
  lists = Map.of(study.languages.keys(), id => (id, inherited_words(study, gathered, id)))
  var cells = List<Cell>()
  for left, lefts in lists {
    for right, rights in lists {
      if left >= right { continue }
      cells.push(Cell { left, right, meanings: meanings_of(lefts, rights, gathered, apart) })
    }
  }

  cells
}

// One language's words that aren't loans, by the keys of the meanings that have any.
fn inherited_words(study: Study, gathered: Cognates, language: Int) -> Map<Text, List<Int>> {
  var found = Map<Text, List<Int>>()
  for key, holders in senses.holders(study.words, language) {
    ids = holders.keys().filter(id => not gathered.loans.has(id))
    if not ids.is_empty() { found[key] = ids }
  }

  found
}

// Every two groups that have an unrelated verdict between them, both ways round.
fn groups_kept_apart(study: Study, gathered: Cognates) -> Set<(Int, Int)> {
  var apart = Set<(Int, Int)>()
  for pair, ruling in study.rulings {
    if ruling.verdict != :unrelated { continue }
    (a, b) = (gathered.groups.of(pair.left), gathered.groups.of(pair.right))
    apart.add((a, b))
    apart.add((b, a))
  }

  apart
}

fn meanings_of(
  left_words: Map<Text, List<Int>>,
  right_words: Map<Text, List<Int>>,
  gathered: Cognates,
  apart: Set<(Int, Int)>,
) -> List<Meaning> {
  var meanings = List<Meaning>()
  for key, lefts in left_words {
    rights = right_words.get(key) else continue
    meanings.push(Meaning {
      key,
      lefts,
      rights,
      sharing: sharing_of(lefts, rights, gathered, apart),
    })
  }

  meanings
}

fn sharing_of(lefts: [Int], rights: [Int], gathered: Cognates, apart: Set<(Int, Int)>) -> Sharing {
  if lefts.any(id => gathered.is_marked(id)) or rights.any(id => gathered.is_marked(id)) {
    return :open
  }

  if lefts.any(a => rights.any(b => gathered.share_a_set(a, b))) { return :shared }
  are_apart =
    lefts.all(a => rights.all(b => apart.has((gathered.groups.of(a), gathered.groups.of(b)))))
  if are_apart { :different } else { :open }
}

// The meanings behind a count.
pub fn Cell.behind(self, sharing: Sharing) -> List<Meaning> {
  @meanings.filter(meaning => meaning.sharing == sharing)
}

pub fn Cell.count(self, sharing: Sharing) -> Size {
  claim result == @behind(sharing).size

  @meanings.count(meaning => meaning.sharing == sharing)
}

pub fn Cell.percentage(self) -> Int? {
  spec shared = @count(:shared)
  spec total = shared + @count(:different)
  claim (result is none) == (total == 0)

  // It's the nearest whole number, and a half goes up.
  claim if result is some(percent) {
    (2 * percent - 1) * total <= 200 * shared < (2 * percent + 1) * total
  }

  percent_of(@count(:shared), @count(:different))
}

fn percent_of(shared: Int, different: Int) -> Int? {
  total = shared + different
  if total == 0 { none } else { (200 * shared + total) / (2 * total) }
}

pub fn Cell.percentage_label(self) -> Text {
  if @percentage() is some(percent) { "{percent}%" } else { "–" }
}
