import ./examples { from_spaced_rows, row }

fn problem_with(form: Str) -> Text? {
  problem_with_word(from_spaced_rows(["ear tu lu", "bow mu-ta' la"]), row(0).left, form, "ear")
}

test "a word may keep its form, or take one from another language" {
  expect problem_with(each("tu", "t-u", "lu", "la", "muta'2")) is none
}

test "a word can't become a copy of another, however that's typed" {
  problem = problem_with(each("mu-ta'", "MUTA’", "muta' (old)")) else ""
  expect problem.starts_with("That word is already listed.")
}

test "a corrected word can have 40 characters, and no more" {
  expect problem_with("ɔ".repeat(40)) is none
  expect problem_with("ɔ".repeat(41)) == "A word can have up to 40 characters."
}

test "a word can't become a copy of a plural that was left out" {
  var made = from_spaced_rows(["ear tu lu", "book e-kalat kalad"])
  made.add_plural(row(1).left, "bi-kalat")
  expect problem_with_word(made, row(0).left, each("bi-kalat", "Bikalat"), "ear") is some(problem)
    and problem.starts_with("That word is already listed, as a form of e-kalat.")
  expect problem_with_word(made, row(0).left, each("bi-kalat2", "-bikalat"), "ear") is none
  expect problem_with_word(made, row(1).left, "bi-kalat", "book") is none
}
