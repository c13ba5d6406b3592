// Finds the pairs that are worth a linguist's time.
import unicode
import ./assessment { regular_support }
import ./evidence { Table }
import ./lexicon { Entry, Lexicon }
import ./study { Pair }

// Meanings are compared without regard to case or spacing.
pub fn shared_meanings(left: Entry, right: Entry) -> List<Text> {
  keys = right.word.meanings.map(meaning => unicode.name_key(meaning))
  left.word.meanings.filter(meaning => keys.has(unicode.name_key(meaning)))
}

// Every pair whose words share a meaning, with the meanings that they share.
pub fn by_meaning(words: Lexicon) -> Map<Pair, Text> {
  var holders = Map<Text, List<Int>>()
  for id, entry in words.right {
    for meaning in entry.word.meanings {
      holders.get_or_insert(unicode.name_key(meaning), []).push(id)
    }
  }

  var pairs = Map<Pair, Text>()
  for id, left in words.left {
    for meaning in left.word.meanings {
      for right in holders.get(unicode.name_key(meaning)) else [] {
        pairs[Pair { left: id, right }] = shared_meanings(left, words.right[right]).join("; ")
      }
    }
  }

  pairs
}

// The right-hand stems as a tree of their sounds, whose root is the first branch.
data Branch { next: Map<Text, Size> = Map(), words: List<Int> = [] }

fn tree_of(entries: Map<Int, Entry>, left_out: Set<Int>) -> List<Branch> {
  claim every branch in result {
    every id in branch.words { entries.has(id) and not left_out.has(id) }
  }

  var tree: List<Branch> = [Branch {}]
  for id, entry in entries {
    if left_out.has(id) { continue }
    var at: Size = 0
    for sound in entry.parts.stem {
      if not tree[at].next.has(sound.plain) {
        tree[at].next[sound.plain] = tree.size
        tree.push(Branch {})
      }

      at = tree[at].next[sound.plain]
    }

    tree[at].words.push(id)
  }

  tree
}

// What each left-hand sound regularly becomes, at any place. None is nothing, on either side.
type Outcomes = Map<Text?, Set<Text?>>

fn outcomes_of(table: Table) -> Outcomes {
  var outcomes = Outcomes()
  for shown, cell in table.cells {
    if cell.size >= regular_support { outcomes.get_or_insert(shown.left, Set()).add(shown.right) }
  }

  outcomes
}

// The pairs, whatever they mean, where regular correspondences could turn the left stem into the
// right one. Following them down a tree is far quicker than aligning every word with every other.
// It ignores places, so each pair still has to be assessed.
pub fn by_sound(words: Lexicon, table: Table, left_out: Set<Int>) -> List<Pair> {
  claim every pair in result {
    words.has(pair) and not left_out.has(pair.left) and not left_out.has(pair.right)
  }

  tree = tree_of(words.right, left_out)
  outcomes = outcomes_of(table)
  var pairs = List<Pair>()
  for id, entry in words.left {
    if left_out.has(id) { continue }
    for right in predicted(entry, tree, outcomes) { pairs.push(Pair { left: id, right }) }
  }

  pairs
}

// A walk has used up `done` sounds of the left stem, and has reached the branch `at`.
data Walk { done: Size, at: Size }

fn predicted(entry: Entry, tree: [Branch], outcomes: Outcomes) -> List<Int> {
  claim every id in result {
    any branch in tree { branch.words.has(id) }
  }

  stem = entry.parts.stem
  var found = List<Int>(), tried = Set<Walk>(), to_try: List<Walk> = [Walk { done: 0, at: 0 }]
  while to_try.pop() is some(walk) {
    if tried.has(walk) { continue }
    tried.add(walk)
    for at in reached(tree, walk.at, outcomes, none) { to_try.push(Walk { done: walk.done, at }) }
    if stem.get(walk.done) is some(sound) {
      for at in reached(tree, walk.at, outcomes, sound.plain) {
        to_try.push(Walk { done: walk.done + 1, at })
      }
    } else {
      found.extend(tree[walk.at].words)
    }
  }

  found
}

// The branches that one left-hand sound can lead to.
fn reached(tree: [Branch], from: Size, outcomes: Outcomes, sound: Text?) -> List<Size> {
  var branches = List<Size>()
  for outcome in outcomes.get(sound) else return [] {
    if outcome is some(right) {
      if tree[from].next.get(right) is some(at) { branches.push(at) }
    } else {
      branches.push(from)
    }
  }

  branches
}
