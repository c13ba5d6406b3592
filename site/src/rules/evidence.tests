import ./alignment { Link }
import ./examples { from_spaced_rows, lexicon_of, paste, row }
import ./study { Language, Seen, Word }

const t_to_l = Match { place: :first_consonant, left: "t", right: "l" }

fn table_of(made: Study) -> Table { Table(made, lexicon_of(made)) }

fn pairs_behind(made: Study, shown: Match) -> List<Pair> {
  table_of(made).behind(shown).map(witness => witness.stems.pair)
}

test "only related pairs are counted, and prefixes aren't" {
  made = from_spaced_rows([
    "ear ta-tu la-lu related", "bow ta la borrowed", "head to lo unrelated", "tree ti li",
    "dog ta-ku la-ku related", "five tanu lan related",
  ])
  expect pairs_behind(made, t_to_l) == [row(0), row(5)]
}

test "a pair counts once, however often it shows a correspondence" {
  made = from_spaced_rows(["three katata kalala related"])
  expect pairs_behind(made, Match { ..t_to_l, place: :later_consonant }) == [row(0)]
  expect pairs_behind(made, t_to_l).is_empty()
}

test "a word that's borrowed from a third language stops counting, unless it was the lender" {
  var made = from_spaced_rows(["ear tu lu related"])
  third = made.add_language(Language { name: "Cho", prefixes: "", sounds: "" })
  loan = Pair {
    left: row(0).right,
    right: made.add_word(Word { language: third, form: "lu", meanings: ["ear"] }),
  }

  made.rule(loan, Ruling { verdict: :borrowed })
  expect pairs_behind(made, t_to_l).is_empty()
  made.rule(loan, Ruling { verdict: :borrowed, loan: :right })
  expect pairs_behind(made, t_to_l) == [row(0)]
}

test "a loan's plural is a loan too, but a word that only sounds like it isn't" {
  (other, is_counted) = each(
    ("book bi-tálak dalag", false),
    ("Book talak mi-dalag", false),
    ("book bi-talak2 dalag", true),
    ("drum bi-talak dalag", true),
  )
  made = from_spaced_rows(["book e-talak talag borrowed", "{other} related"])
  expect table_of(made).witnesses.size == if is_counted { 1 } else { 0 }
}

test "the lender's plural still counts, once the loan is named" {
  var made = from_spaced_rows(["book e-tak e-tak", "book bi-dak bi-tak related"])
  made.rule(row(0), Ruling { verdict: :borrowed, loan: :left })
  expect table_of(made).witnesses.size == 1
  made.rule(row(0), Ruling { verdict: :borrowed, loan: :right })
  expect table_of(made).witnesses.is_empty()
}

test "a singular and a plural that are both accepted count once, as the first listed" {
  var made =
    from_spaced_rows(["bow mu-tak e-lag", "bow mi-ták bi-lag related", "arc bu-tak e-lag related"])
  expect pairs_behind(made, t_to_l) == [row(1), row(2)]
  for pair in [Pair { left: row(1).left, right: row(0).right }, row(0)] {
    made.rule(pair, Ruling { verdict: :related })
  }

  expect pairs_behind(made, t_to_l) == [row(2), row(0)]
}

test "a pair gets no support from itself, or from a pair with one of its stems" {
  table = table_of(from_spaced_rows([
    "tree mu-ti e-le related",
    "medicine bu-tí bi-li related",
    "ear tu lu related",
  ]))
  supports = table.witnesses.map(witness => table.support(t_to_l, witness.stems))
  expect table.behind(t_to_l).size == 3 and supports == [1, 1, 2]
  expect table.witnesses.map(
    witness => table.supporters(t_to_l, witness.stems).map(other => other.stems.pair)
  ) == [[row(2)], [row(2)], [row(0), row(1)]]
}

test "an accepted pair keeps its alignment until a stem changes" {
  var made = from_spaced_rows(["ear kata la"])
  links = [Link { left: 0, right: 0 }, Link { left: 1, right: 1 }]
  made.rule(row(0), Ruling {
    verdict: :related,
    seen: Seen { left_stem: "k a t a", right_stem: "l a", links },
  })

  expect pairs_behind(made, Match { ..t_to_l, left: "k" }) == [row(0)]
  made.change_word(row(0).left, "ka-ta", ["ear"])
  expect table_of(made).cells.keys().map(shown => shown.label()) == ["t : l", "a : a"]
}

test "a loan's plural stays out of the table when the singular is removed" {
  var made = from_spaced_rows(["book e-talak talag borrowed", "book bi-talak dalag related"])
  made.remove_word(row(0).left)
  expect table_of(made).witnesses.is_empty()
}

test "a loan's plural is a loan, even if a downstep or a tone on l sets it apart" {
  plural = each("bi-ta\u{a71d}lal", "bi-talaĺ")
  made = from_spaced_rows(["book e-talal talal borrowed", "book {plural} darar related"])
  expect table_of(made).witnesses.is_empty()
}

type Parting = prefixes | sounds | pasted_hyphen

test "a loan's plural stays out of the table when its prefix or its sounds are read another way" {
  var made = from_spaced_rows(["book ekalat kalad borrowed", "book bikalat garad related"])
  ama = Language { name: "Ama", prefixes: "e bi", sounds: "" }
  made.change_language(0, ama)
  expect table_of(made).witnesses.is_empty()
  match each(Parting.all) {
    :prefixes => made.change_language(0, Language { ..ama, prefixes: "e" })
    :sounds => made.change_language(0, Language { ..ama, sounds: "ik" })
    :pasted_hyphen => paste(edit made, "x,Ama\nbook,eka-lat")
  }

  expect table_of(made).witnesses.is_empty()
}
