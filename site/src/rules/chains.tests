fn joins_of(pairs: [(Int, Int)]) -> Joins {
  var joins = Joins()
  for (a, b) in pairs { joins.add(a, b) }
  joins
}

test "a chain takes the short way round a ring, whichever way was joined first" {
  ring: List<(Int, Int)> = [(1, 2), (2, 3), (3, 4), (4, 5), (5, 1)]
  joins = joins_of(each(ring, ring.reversed()))
  expect joins.shortest_chain(1, 4) == some([1, 5, 4])
  expect joins.shortest_chain(3, 1) == some([3, 2, 1])
  expect joins.shortest_chain(1, 6) is none
}

const word_count = 8

type Drawn = Int where 0 <= it < word_count

// The model keeps shortening the distances by way of a third word.
test "groups and chains agree with a table of distances" (pairs: List<(Drawn, Drawn)>) {
  var far =
    List.filled_by(word_count, a => List.filled_by(word_count, b => if a == b { 0 } else { 99 }))
  for (a, b) in pairs {
    if a != b { (far[a][b], far[b][a]) = (1, 1) }
  }

  for via in 0..word_count {
    for a in 0..word_count {
      for b in 0..word_count { far[a][b] = min(far[a][b], far[a][via] + far[via][b]) }
    }
  }

  joins = joins_of(pairs.map(((a, b)) => (Int(a), Int(b))))
  groups = joins.groups()
  for a in 0..word_count {
    for b in 0..word_count {
      expect (groups.of(a) == groups.of(b)) == (far[a][b] < 99)
      expect (joins.shortest_chain(a, b)?.size else 100) == far[a][b] + 1
    }
  }
}
