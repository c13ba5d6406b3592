import ./examples { cognates_of, from_csv_rows, give, pair_of }
import ./study { Ruling }

// Each cell's shared, different and open counts and its percentage, from Ama and Bele on.
fn figures(made: Study) -> List<Text> {
  grid(made, cognates_of(made)).map(
    cell => "{Sharing.all.map(sharing => "{cell.count(sharing)}").join(" ")} {cell.percentage_label()}"
  )
}

test "a chain shares a meaning, and a conflict opens it for every two languages" {
  var made = from_csv_rows(["ear,-tom,-lom,-rum"], ["-tom -lom related", "-lom -rum related"])
  expect figures(made) == ["1 0 0 100%", "1 0 0 100%", "1 0 0 100%"]
  give(edit made, "-tom -rum unrelated")
  expect figures(made) == ["0 0 1 –", "0 0 1 –", "0 0 1 –"]
  made.withdraw(pair_of(made, "-tom", "-rum"))
  made.withdraw(pair_of(made, "-lom", "-rum"))
  expect figures(made) == ["1 0 0 100%", "0 0 1 –", "0 0 1 –"]
}

test "a set whose words differ in meaning shares neither" {
  made = from_csv_rows(
    ["tree,mu-ti,e-di,", "medicine,,e-di,o-ri", "ear,-tom,,-tom"],
    ["mu-ti e-di related", "e-di o-ri related"],
  )
  expect figures(made) == ["1 0 0 100%", "0 0 1 –", "1 0 0 100%"]
}

test "a loan is ignored" {
  var made = from_csv_rows(
    ["book,-kalat,-karat,-kalad,-karati"],
    verdicts: ["-kalat -karat related", "-karat -kalad related", "-karat -karati borrowed"],
    languages: "Ama,Bele,Cuma,Duma",
  )
  expect figures(made) == ["0 0 0 –", "0 0 1 –", "0 0 0 –", "0 0 0 –", "0 0 0 –", "0 0 0 –"]
  made.rule(pair_of(made, "-karat", "-karati"), Ruling { verdict: :borrowed, loan: :right })
  expect figures(made)
    == ["1 0 0 100%", "1 0 0 100%", "0 0 0 –", "1 0 0 100%", "0 0 0 –", "0 0 0 –"]
}

test "a meaning is different only once each word is kept apart from each" {
  var made = from_csv_rows(["arm,-boko / -tama,-wo,"], ["-boko -wo unrelated"])
  expect figures(made) == ["0 0 1 –"]
  give(edit made, "-tama -wo unrelated")
  expect figures(made) == ["0 1 0 0%"]
}

test "a verdict on a singular keeps its plural apart too, though they are no set" {
  made = from_csv_rows(
    ["letter,e-kalat,,", "paper,bi-kalat,,", "book,e-kalat / bi-kalat,-buk,"],
    ["e-kalat -buk unrelated"],
  )
  expect figures(made) == ["0 1 0 0%"]
}

expect percent_of(1, 7) == 13 and percent_of(2, 1) == 67 and percent_of(1, 2) == 33
expect percent_of(1, 199) == 1 and percent_of(1, 200) == 0
