test "a parenthesis that's never closed holds no meanings together" {
  expect meanings_in("a (b; c (d; e); f") == ["a (b", "c (d; e)", "f"]
}

test "among words, it takes the rest of its cell, and one that's never opened is no note" {
  expect forms_in("ta (b; c (d; e); fu") == ["ta"]
  expect forms_in("tɔ(m (x))ba; lu) / ki (old)") == ["tɔba", "lu)", "ki"]
}
