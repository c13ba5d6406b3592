import ./examples { from_spaced_rows, lexicon_of, row }
import ./study { Verdict }

const four_rows: List<Text> = [
  "ear mu-tam e-lam related",
  "bow -tik -lik related",
  "egg -kim -kim related",
  "net -sak -sak related",
]

// The lines for the first row, as in "left: l a k, as expected".
fn expected(first: Text, others: [Text]) -> List<Text> {
  made = from_spaced_rows([first] + others)
  words = lexicon_of(made)
  lines(words.left[row(0).left], words.right[row(0).right], Table(made, words)).map(line => {
    sounds = line.partners.map(partner => line.label(partner)).join(" ")
    "{line.from.name}: {sounds}{if line.is_as_expected { ", as expected" } else { "" }}"
  })
}

test "each sound is given its usual partner, without prefixes or tones" {
  expect expected("sun mu-ták e-lak", four_rows)
    == ["left: l a k, as expected", "right: t a k, as expected"]
  expect expected("sun -tak -dom", four_rows) == ["left: l a k", "right: ? ? m"]
}

test "a line that would be all ? is left out" {
  expect expected("sun -tak -lak", []).is_empty()
  expect expected("sun -tak -dog", four_rows) == ["left: l a k"]
  expect expected("sun -dog -lak", four_rows) == ["right: t a k"]
}

test "a partner counts only at its own place" {
  expect expected("sun -mata -mala", four_rows) == ["left: ? a ? ?", "right: ? a ? ?"]
}

test "two sounds at different places count at the later one, as they do in the table" {
  others: List<Text> = ["ear -alom -lom related", "bow -ulom -loom related"]
  expect expected("sun -ili -li", others) == ["left: ? l ?"]
}

test "a line with a ? isn't as expected, even if its other sounds are the stem" {
  expect expected("sun -taku -lak", four_rows) == ["left: l a k ?", "right: t a k"]
}

test "a loss is expected, and a sound that only the other language has isn't" {
  others: List<Text> = [
    "ear -tama -lam related",
    "bow -tika -lik related",
    "egg -kima -kim related",
    "net -saka -sak related",
  ]
  expect expected("sun -taka -lak", others) == ["left: l a k ∅, as expected", "right: t a k"]

  mirrored = others.map(other => {
    cells = other.words().list()
    "{cells[0]} {cells[2]} {cells[1]} related"
  })

  expect expected("sun -lak -taka", mirrored) == ["left: t a k", "right: l a k ∅, as expected"]
}

test "a tie gives ?, whether it's with a sound or with a loss, until one partner leads" {
  tied = four_rows + ["dog -lum -lum related", "pot -lus -lus related"]
  expect expected("sun -tak -lak", tied) == ["left: l a k, as expected", "right: ? a k"]
  expect expected("sun -tak -lak", tied + ["fat -tos -los related"])[1]
    == "right: t a k, as expected"
  expect expected("sun -tak -lak", tied + ["fat -los -los related"])[1] == "right: l a k"
  expect expected("sun -tak -lak", tied + ["fat -dos -los related", "rib -dob -lob related"])[1]
    == "right: ? a k"
  expect expected("sun -tak -lak", four_rows + ["dog -tum -um related", "pot -tus -us related"])[0]
    == "left: ? a k"
}

test "it's roots that count, and not pairs" {
  expect expected("sun -tak -lak", [four_rows[0], "oil -tam2 -lam2 related"] + four_rows[2..])
    == ["left: ? a ?", "right: ? a ?"]

  one_root: List<Text> = ["a -tos -dos related", "b -tos2 -dos2 related", "c -tos -doz related"]
  expect expected("sun -tak -lak", four_rows + one_root)[0] == "left: l a k, as expected"
}

test "a sound of several letters stays whole, and isn't taken for two" {
  others: List<Text> = ["ear -mbam -mam related", "bow -mbik -mik related"] + four_rows[2..]
  expect expected("sun -mbim -mim", others)
    == ["left: m i m, as expected", "right: mb i m, as expected"]
  expect expected("sun a-m-b-i-m -mim", others).last() == some("right: mb i m")
}

test "a pair is no evidence for its own lines, and nor is one that shares a stem with it" (
  verdict: Verdict,
) {
  others = four_rows[1..] + ["day bi-tak -lag related", "sky -tag o-lak related"]
  expect expected("sun -tak -lak {verdict.name}", others) == ["left: ? ? k", "right: ? ? k"]
}

test "a borrowed or unrelated pair leads to no expectation" {
  others = ["ear -tam -lam {each("borrowed", "unrelated")}"] + four_rows[1..]
  expect expected("sun -tak -lak", others) == ["left: ? ? k", "right: ? ? k"]
}
