// Why a search finds just the words that chains connect, and by the fewest joins.
part of chains

// One join adds at most one to a distance, and never leads to a word that has none.
spec fn Joins.is_measured_by(self, distances: Map<Int, Int>) -> Bool {
  every word, _ in distances { @is_searched(word, distances) }
}

spec fn Joins.is_searched(self, word: Int, distances: Map<Int, Int>) -> Bool {
  every other: Int {
    if @has(word, other) {
      distances.has(other) and distances[other] <= distances[word] + 1
    }
  }
}

// The queue has the words that were reached, nearest first, and `done` of them have been searched.
spec fn Joins.is_searching(
  self,
  start: Int,
  distances: Map<Int, Int>,
  queue: [Int],
  done: Int,
) -> Bool {
  distances.get(start) == some(0)
    and (every word in queue { distances.has(word) })
    and (every word, _ in distances { queue.has(word) and @connects(start, word) })
    and (every j in 0..queue.size {
      every i in 0..j { distances[queue[i]] <= distances[queue[j]] }
    })
    and (if 0 <= done < queue.size {
      every word in queue { distances[word] <= distances[queue[done]] + 1 }
    })
    and every i, word in queue { i >= done or @is_searched(word, distances) }
}

proof fn no_shortcut(joins: Joins, distances: Map<Int, Int>, words: [Int], from: Int, to: Int) {
  require joins.is_measured_by(distances) and joins.leads(words, from, to) and distances.has(to)
  claim distances.has(from) and distances[from] < distances[to] + words.size

  if words.size > 1 { no_shortcut(joins, distances, words[1..], words[1], to) }
}

proof fn reaches_all(joins: Joins, distances: Map<Int, Int>, start: Int) {
  require joins.is_measured_by(distances) and distances.has(start)
  claim every word: Int {
    if joins.connects(start, word) { distances.has(word) }
  }
}

proof fn chain_connects(joins: Joins, chain: Chain, from: Int, to: Int) {
  require joins.leads(chain.words, from, to)
  claim joins.connects(from, to)
}

proof fn connects_itself(joins: Joins, word: Int) {
  claim joins.connects(word, word)

  chain_connects(joins, Chain { words: [word] }, word, word)
}

proof fn connects_onward(joins: Joins, from: Int, by_way_of: Int, to: Int) {
  require joins.connects(from, by_way_of) and joins.has(by_way_of, to)
  claim joins.connects(from, to)

  prove every chain: Chain {
    if joins.leads(chain.words, from, by_way_of) { joins.connects(from, to) }
  } by {
    chain_connects(joins, Chain { words: chain.words + [to] }, from, to)
  }
}

proof fn connects_back(joins: Joins, a: Int, b: Int) {
  claim joins.connects(a, b) == joins.connects(b, a)

  prove every chain: Chain {
    if joins.leads(chain.words, a, b) { joins.connects(b, a) }
  } by {
    chain_connects(joins, Chain { words: chain.words.reversed() }, b, a)
  }

  prove every chain: Chain {
    if joins.leads(chain.words, b, a) { joins.connects(a, b) }
  } by {
    chain_connects(joins, Chain { words: chain.words.reversed() }, a, b)
  }
}

proof fn connects_through(joins: Joins, from: Int, by_way_of: Int, to: Int) {
  require joins.connects(from, by_way_of) and joins.connects(by_way_of, to)
  claim joins.connects(from, to)

  prove every chain: Chain {
    if joins.leads(chain.words, by_way_of, to) { joins.connects(from, to) }
  } by {
    connects_along(joins, from, chain.words, by_way_of, to)
  }
}

proof fn connects_along(joins: Joins, from: Int, words: [Int], first: Int, last: Int) {
  require joins.connects(from, first) and joins.leads(words, first, last)
  claim joins.connects(from, last)

  if words.size > 1 {
    connects_onward(joins, from, first, words[1])
    connects_along(joins, from, words[1..], words[1], last)
  }
}

// A word's name is connected to it, and is the name of all that it's joined to.
spec fn Joins.is_named_by(self, names: Map<Int, Int>) -> Bool {
  every word, name in names {
    @connects(name, word) and every other: Int {
      if @has(word, other) { names.get(other) == name }
    }
  }
}

proof fn one_more_group(joins: Joins, start: Int, before: Map<Int, Int>, after: Map<Int, Int>) {
  require joins.is_named_by(before)
  require every word: Int {
    after.get(word) == if joins.connects(start, word) { some(start) } else { before.get(word) }
  }

  claim joins.is_named_by(after) and after.has(start)

  connects_itself(joins, start)
  prove every a: Int {
    every b: Int {
      if joins.has(a, b) and joins.connects(start, a) { joins.connects(start, b) }
    }
  } by {
    connects_onward(joins, start, a, b)
  }
}

proof fn names_tell_groups(joins: Joins, groups: Groups) {
  require joins.is_named_by(groups.names)
  require every word, _ in joins.neighbours { groups.names.has(word) }
  claim every a: Int {
    every b: Int { (groups.of(a) == groups.of(b)) == joins.connects(a, b) }
  }

  prove every word: Int { joins.connects(groups.of(word), word) } by {
    connects_itself(joins, word)
  }

  prove every a: Int {
    every b: Int {
      if groups.of(a) == groups.of(b) { joins.connects(a, b) }
    }
  } by {
    connects_back(joins, a, groups.of(a))
    connects_through(joins, a, groups.of(a), b)
  }

  prove every a: Int {
    every b: Int {
      every chain: Chain {
        if joins.leads(chain.words, a, b) { groups.of(a) == groups.of(b) }
      }
    }
  } by {
    one_name_along(joins, groups.names, chain.words, a, b)
  }
}

proof fn one_name_along(joins: Joins, names: Map<Int, Int>, words: [Int], from: Int, to: Int) {
  require joins.is_named_by(names) and joins.leads(words, from, to)
  require every word, _ in joins.neighbours { names.has(word) }
  claim from == to or (names.has(from) and names.get(from) == names.get(to))

  if words.size > 1 { one_name_along(joins, names, words[1..], words[1], to) }
}
