// Counts the roots of some accepted pairs. "Tree" and "medicine" with the same stems are one piece
// of history, and so is one word with two partners, so every threshold goes by roots.
import ./evidence { Stems, Witness }

// One root may be chance, so it takes two to make a correspondence regular.
pub const for_regular = 2

// Pairs have as many roots as different stems, in whichever language they have fewer.
pub spec fn among(witnesses: [Witness]) -> Int {
  opaque

  claim 0 <= result <= witnesses.size and (result == 0) == witnesses.is_empty()

  min(
    SpecSet.of(witnesses.map(witness => witness.stems.left)).size(),
    SpecSet.of(witnesses.map(witness => witness.stems.right)).size(),
  )
}

// Two of these pairs have different stems in both languages, so they aren't all one root.
pub spec fn recurs(witnesses: [Witness]) -> Bool {
  any a in witnesses {
    any b in witnesses {
      a.stems.left != b.stems.left and a.stems.right != b.stems.right
    }
  }
}

pub fn count(witnesses: [Witness]) -> Size {
  claim result == among(witnesses)

  lefts = Set.of(witnesses.map(witness => witness.stems.left))
  rights = Set.of(witnesses.map(witness => witness.stems.right))
  proof are_counted_by(lefts, rights, witnesses)
  min(lefts.size, rights.size)
}

// Leaves out the pairs that share a word or a stem with `judged`. Most thresholds are met within a
// few pairs, so this stops once it has found enough.
pub fn up_to(enough: Size, judged: Stems, witnesses: [Witness]) -> Size {
  claim result == min(enough, among(independent_of(judged, witnesses)))

  var lefts = Set<Text>(), rights = Set<Text>()
  for at, witness in witnesses {
    invariant are_stems_of(lefts, rights, independent_of(judged, witnesses[..at]))

    if min(lefts.size, rights.size) >= enough {
      proof are_counted_by(lefts, rights, independent_of(judged, witnesses[..at]))
      proof grow_with_the_pairs(
        independent_of(judged, witnesses[..at]),
        independent_of(judged, witnesses),
      )
      return enough
    }

    if not witness.stems.is_independent_of(judged) { continue }
    lefts.add(witness.stems.left)
    rights.add(witness.stems.right)
  }

  proof are_counted_by(lefts, rights, independent_of(judged, witnesses))
  min(enough, min(lefts.size, rights.size))
}

// An alignment tries many columns, and needs no more than this, which builds no set.
pub fn up_to_two(judged: Stems, witnesses: [Witness]) -> Size {
  claim result == min(2, among(independent_of(judged, witnesses)))

  proof two_recur(independent_of(judged, witnesses))
  first = witnesses.first_where(it => it.stems.is_independent_of(judged)) else return 0
  if witnesses.any(it => it.stems.left != first.stems.left and it.stems.is_independent_of(judged))
      and witnesses.any(
        it => it.stems.right != first.stems.right and it.stems.is_independent_of(judged)
      ) {
    return 2
  }

  1
}

spec fn independent_of(judged: Stems, witnesses: [Witness]) -> [Witness] {
  witnesses.filter(witness => witness.stems.is_independent_of(judged))
}

spec fn are_stems_of(lefts: Set<Text>, rights: Set<Text>, witnesses: [Witness]) -> Bool {
  every stem: Text {
    lefts.has(stem) == witnesses.map(witness => witness.stems.left).has(stem)
      and rights.has(stem) == witnesses.map(witness => witness.stems.right).has(stem)
  }
}

proof fn are_counted_by(lefts: Set<Text>, rights: Set<Text>, witnesses: [Witness]) {
  require are_stems_of(lefts, rights, witnesses)
  claim among(witnesses) == min(lefts.size, rights.size)

  sizes_agree(lefts, witnesses.map(witness => witness.stems.left))
  sizes_agree(rights, witnesses.map(witness => witness.stems.right))
}

proof fn sizes_agree(set: Set<Text>, stems: [Text]) {
  require every stem: Text { set.has(stem) == stems.has(stem) }
  claim set.size == SpecSet.of(stems).size()
}

pub proof fn two_recur(witnesses: [Witness]) {
  claim (among(witnesses) >= 2) == recurs(witnesses)

  // Two stems differ in each language, and then some two pairs differ in both.
  two_differ(witnesses.map(witness => witness.stems.left))
  two_differ(witnesses.map(witness => witness.stems.right))
}

proof fn two_differ(stems: [Text]) {
  claim (SpecSet.of(stems).size() >= 2) == any stem in stems { stem != stems[0] }
}

pub proof fn grow_with_the_pairs(fewer: [Witness], more: [Witness]) {
  require every witness in fewer { more.has(witness) }
  claim among(fewer) <= among(more)

  subset_is_smaller(
    fewer.map(witness => witness.stems.left),
    more.map(witness => witness.stems.left),
  )
  subset_is_smaller(
    fewer.map(witness => witness.stems.right),
    more.map(witness => witness.stems.right),
  )
}

proof fn subset_is_smaller(fewer: [Text], more: [Text]) {
  require every stem in fewer { more.has(stem) }
  claim SpecSet.of(fewer).size() <= SpecSet.of(more).size()

  pigeonhole(SpecSet.of(fewer).keys(), stem => stem, SpecSet.of(more).keys())
}
