import ./examples { cognates_of, from_csv_rows, give, id_of, pair_of }
import ./study { Ruling }

fn sets_of(made: Study) -> List<Text> {
  found = cognates_of(made)
  found.sets.values().map(
    ids => ids.map(id => made.words[id].form).join(" ")
      + if found.is_marked(ids[0]) { " !" } else { "" }
  )
}

const ear: List<Text> = ["ear,-tom,-lom,-rum"]

test "a chain of related verdicts makes one set, until a link is withdrawn" {
  var made = from_csv_rows(ear, ["-tom -lom related", "-lom -rum related"])
  expect sets_of(made) == ["-tom -lom -rum"]
  made.withdraw(pair_of(made, "-lom", "-rum"))
  expect sets_of(made) == ["-tom -lom"]
}

test "an unrelated verdict within a set is a conflict, in any order" {
  verdicts: List<Text> = ["-tom -lom related", "-lom -rum related", "-tom -rum unrelated"]
  order = each([0, 1, 2], [0, 2, 1], [1, 0, 2], [1, 2, 0], [2, 0, 1], [2, 1, 0])
  var made = from_csv_rows(ear, order[..2].map(i => verdicts[i]))
  expect cognates_of(made).conflicts.is_empty()
  give(edit made, verdicts[order[2]])
  expect sets_of(made) == ["-tom -lom -rum !"]
  expect cognates_of(made).conflicts == [pair_of(made, "-tom", "-rum")]
  give(edit made, "-tom -rum related")
  expect sets_of(made) == ["-tom -lom -rum"]
}

test "no chain passes through a loan" {
  var made = from_csv_rows(
    ["book,-kalat,-karat,-kalad,-karati"],
    verdicts: ["-kalat -karat related", "-karat -kalad related", "-karat -karati borrowed"],
    languages: "Ama,Bele,Cuma,Duma",
  )
  expect sets_of(made).is_empty()
  made.rule(pair_of(made, "-karat", "-karati"), Ruling { verdict: :borrowed, loan: :right })
  expect sets_of(made) == ["-kalat -karat -kalad"]
}

const letters: List<Text> = [
  "letter,e-kalat,-kalata,",
  "paper,bi-kalat,,ma-karad",
  "book,e-kalat / bi-kalat,,",
]

test "a singular is joined to its plural for as long as they share a meaning" {
  expect sets_of(from_csv_rows(letters)).is_empty()
  var made = from_csv_rows(letters, ["e-kalat -kalata related", "bi-kalat ma-karad related"])
  expect sets_of(made) == ["e-kalat bi-kalat -kalata ma-karad"]
  made.change_word(id_of(made, "bi-kalat"), "bi-kalat", ["paper"])
  expect sets_of(made) == ["e-kalat -kalata", "bi-kalat ma-karad"]
}

test "a loan's plural is in no set, even once the two are parted" {
  var made = from_csv_rows(letters, ["e-kalat -kalata borrowed", "bi-kalat ma-karad related"])
  expect sets_of(made).is_empty()
  made.change_word(id_of(made, "bi-kalat"), "bi-kalat", ["paper"])
  expect sets_of(made).is_empty()
  made.clear_kept_loan(id_of(made, "bi-kalat"))
  expect sets_of(made) == ["bi-kalat ma-karad"]
}
