// Finds the pairs that are worth a linguist's time.
import ./alignment { Match }
import ./evidence { Table }
import ./glosses
import ./lexicon { Entry, Lexicon }
import ./stems { Sound }
import ./study { Pair }

// They are spelled as the left word has them.
pub fn shared_meanings(left: Entry, right: Entry) -> List<Text> {
  keys = Set.of(right.meaning_keys)
  left.word.meanings.filter(meaning => keys.has(glosses.key(meaning)))
}

// Every pair whose words share a meaning, with the meanings that they share.
pub fn by_meaning(words: Lexicon) -> Map<Pair, Text> {
  var holders = Map<Text, List<Int>>()
  for id, entry in words.right {
    for meaning in entry.word.meanings { holders.get_or_insert(glosses.key(meaning), []).push(id) }
  }

  var pairs = Map<Pair, Text>()
  for id, left in words.left {
    for meaning in left.word.meanings {
      for right in holders.get(glosses.key(meaning)) else [] {
        pair = Pair { left: id, right }
        if pairs.has(pair) { continue }
        pairs[pair] = shared_meanings(left, words.right[right]).join("; ")
      }
    }
  }

  pairs
}

// Words with different meanings match by chance more often, so they need three sounds lined up.
pub const least_links = 3

// The right-hand stems as a tree of their sounds, whose root is the first branch.
data Branch { next: List<Twig> = [], words: List<Int> = [] }
data Twig { sound: Sound, to: Size }

fn tree_of(entries: Map<Int, Entry>, left_out: Set<Int>) -> List<Branch> {
  claim every branch in result {
    every id in branch.words { entries.has(id) and not left_out.has(id) }
  }

  var tree: List<Branch> = [Branch {}]
  for id, entry in entries {
    if left_out.has(id) { continue }
    var at: Size = 0
    for sound in entry.parts.stem {
      to = tree[at].next.first_where(twig => twig.sound.plain == sound.plain)?.to else tree.size
      if to == tree.size {
        tree[at].next.push(Twig { sound, to })
        tree.push(Branch {})
      }

      at = to
    }

    tree[at].words.push(id)
  }

  tree
}

// The pairs, whatever they mean, that can be lined up so that two roots in the table show each
// column. Following the columns down a tree is far quicker than aligning every word with every
// other. That needn't be a pair's likely alignment, so each still has to be assessed.
pub fn by_sound(words: Lexicon, table: Table, left_out: Set<Int>) -> List<Pair> {
  claim every pair in result {
    words.has(pair) and not left_out.has(pair.left) and not left_out.has(pair.right)
  }

  tree = tree_of(words.right, left_out)
  regular = Set.of(table.regular())
  var pairs = List<Pair>()
  for id, entry in words.left {
    if left_out.has(id) { continue }
    for right in predicted(entry.parts.stem, tree, regular) { pairs.push(Pair { left: id, right }) }
  }

  pairs
}

// A walk has used up `done` sounds of the left stem, and has reached the branch `at`. Its links are
// only counted until there are enough.
data Walk { done: Size, at: Size, links: Size }

fn predicted(stem: [Sound], tree: [Branch], regular: Set<Match>) -> List<Int> {
  claim every id in result {
    any branch in tree { branch.words.has(id) }
  }

  var found = List<Int>(), tried = Set<Walk>()
  var to_try: List<Walk> = [Walk { done: 0, at: 0, links: 0 }]
  while to_try.pop() is some(walk) {
    if walk.links + stem.size - walk.done < least_links or tried.has(walk) { continue }
    tried.add(walk)
    if walk.done == stem.size { found.extend(tree[walk.at].words) }
    to_try.append(walk.steps(stem, tree[walk.at], regular))
  }

  found
}

// Where one more regular column can lead.
fn Walk.steps(self, stem: [Sound], branch: Branch, regular: Set<Match>) -> List<Walk> {
  var steps = List<Walk>()
  for twig in branch.next {
    if regular.has(alignment.right_alone(twig.sound)) { steps.push(Walk { ..self, at: twig.to }) }
  }

  sound = stem.get(@done) else return steps
  if regular.has(alignment.left_alone(sound)) { steps.push(Walk { ..self, done: @done + 1 }) }
  for twig in branch.next {
    if sound.place.is_vowel != twig.sound.place.is_vowel { continue }
    if regular.has(alignment.both(sound, twig.sound)) {
      steps.push(Walk { done: @done + 1, at: twig.to, links: min(@links + 1, least_links) })
    }
  }

  steps
}
