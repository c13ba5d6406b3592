fn plain(text: Str) -> List<Text> { read(text).map(letter => letter.plain) }

test "tone is shown but not compared" {
  expect plain("Mùtɔ̂") == ["m", "u", "t", "ɔ"]
  expect read("Mùtɔ̂").map(letter => letter.written) == ["M", "ù", "t", "ɔ̂"]
  expect plain("ka21ꜜla˥") == ["k", "a", "l", "a"]
  expect plain("ǹté") == ["n", "t", "e"]
}

test "an accent that isn't tone is part of its letter" {
  expect plain("čã́") == ["č", "ã"]
  expect plain("c\u{30c}a\u{303}") == ["č", "ã"]
}

test "raised letters, length marks and tie bars stay with their letter" {
  expect plain("kʷaːt͡sʰi") == ["kʷ", "aː", "t͡sʰ", "i"]
  expect plain("ⁿda") == ["ⁿd", "a"]
}

test "every apostrophe is the same glottal stop" {
  expect plain(each("la’", "laʼ", "laꞌ")) == plain("la'")
  expect plain("la'") == ["l", "a", "'"]
}

test "text with no letter has no letters" {
  expect plain("").is_empty() and plain("?? 12").is_empty()
}
