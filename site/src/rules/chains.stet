// Follows joins from word to word. It knows the words only by their ids.

part proofs/chains

// The words that each word is joined to. One that's joined to none isn't listed.
pub type Joins { neighbours: Map<Int, List<Int>> = Map() }
  claim every word, others in @neighbours {
    every other in others { @neighbours.has(other) and @neighbours[other].has(word) }
  }

pub fn Joins.new() -> Joins { Joins {} }

pub spec fn Joins.has(self, a: Int, b: Int) -> Bool { @neighbours.has(a) and @neighbours[a].has(b) }

pub fn Joins.add(edit self, a: Int, b: Int) {
  claim every from: Int {
    every to: Int {
      @has(from, to) == ((old self).has(from, to) or (from, to) == (a, b) or (from, to) == (b, a))
    }
  }

  @neighbours.get_or_insert(a, []).push(b)
  @neighbours.get_or_insert(b, []).push(a)
}

// Words in a row, of any length.
pub spec data Chain { words: List<Int> }

pub spec fn Joins.leads(self, words: [Int], from: Int, to: Int) -> Bool {
  words.size > 0
    and words[0] == from
    and words[words.size - 1] == to
    and every i in 1..words.size { @has(words[i - 1], words[i]) }
}

pub spec fn Joins.connects(self, from: Int, to: Int) -> Bool {
  any chain: Chain { @leads(chain.words, from, to) }
}

// The words that chains connect are a group, which goes by the id of one of them.
pub type Groups { names: Map<Int, Int> }

pub fn Groups.of(self, word: Int) -> Int { @names.get(word) else word }

pub fn Joins.groups(self) -> Groups {
  claim every a: Int {
    every b: Int { (result.of(a) == result.of(b)) == @connects(a, b) }
  }

  var names = Map<Int, Int>()
  for start, _ in @neighbours {
    // A group is named all at once, so no join leads out of what's been named.
    invariant @is_named_by(names)

    if names.has(start) { continue }
    spec before = names
    reached = @distances_from(start)
    for word, _ in reached {
      invariant every other: Int {
        names.get(other)
          == if reached.has(other) and not _rest.has(other) {
            some(start)
          } else {
            before.get(other)
          }
      }

      names[word] = start
    }

    proof one_more_group(self, start, before, names)
  }

  proof names_tell_groups(self, Groups { names })
  Groups { names }
}

// A chain with the fewest words, from its first to its last.
pub fn Joins.shortest_chain(self, from: Int, to: Int) -> List<Int>? {
  claim (result is not none) == @connects(from, to)
  claim if result is some(found) { @leads(found, from, to) }
  claim every other: Chain {
    if result is some(found) and @leads(other.words, from, to) { found.size <= other.words.size }
  }

  distances = @distances_from(to)
  if not distances.has(from) { return none }
  var words: List<Int> = [from], at = from
  while at != to {
    invariant distances.has(at) and @leads(words, from, at)
    invariant words.size + distances[at] == distances[from] + 1

    at = @neighbours[at].first_where(other => distances[other] == distances[at] - 1)
      else panic("a word is reached by way of a nearer one")
    words.push(at)
  }

  prove every other: Chain {
    if @leads(other.words, from, to) { words.size <= other.words.size }
  } by {
    no_shortcut(self, distances, other.words, from, to)
  }

  words
}

// How many joins it takes to get to each word that can be reached.
fn Joins.distances_from(self, start: Int) -> Map<Int, Int> {
  claim result.get(start) == some(0) and @is_measured_by(result)
  claim every word: Int { result.has(word) == @connects(start, word) }

  var distances = Map<Int, Int>(), queue: List<Int> = [start], done: Size = 0
  distances[start] = 0
  proof connects_itself(self, start)
  while done < queue.size {
    invariant done <= queue.size and @is_searching(start, distances, queue, done)

    word = queue[done]
    others = @neighbours.get(word) else []
    for i, other in others {
      invariant done < queue.size
        and queue[done] == word
        and @is_searching(start, distances, queue, done)
      invariant every earlier in others[..i] { distances.has(earlier) }

      proof connects_onward(self, start, word, other)
      if distances.has(other) { continue }
      distances[other] = distances[word] + 1
      queue.push(other)
    }

    done += 1
  }

  proof reaches_all(self, distances, start)
  distances
}
