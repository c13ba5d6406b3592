import ./examples { paste, pasted, pasted_into, preview }
import ./study { Pair, Ruling }
import ./twins

test "a plural with the same stem is left out" {
  expect pasted("x,Ama\nperson,mu-tu / ba-tu\near,ku-tu") == ["Ama mu-tu person", "Ama ku-tu ear"]
}

test "a plural is left out of a later paste too" {
  var made = Study()
  before = pasted_into(edit made, "meaning,A,B\nbow,mu-tak,e-lag\nash,tom,lom")
  expect pasted_into(edit made, "meaning,A\n{each("bow", "Bow")},mi-tak") == before
}

test "a plural is left out whatever its tones and capitals" {
  (singular, plural) = each(
    ("mu-tàk", "mi-ták"),
    ("mu-tak", "MI-TAK"),
    ("mu-tak21", "mi-tak35"),
    ("mu3-tak1", "mi3-tak5"),
    ("mu-tak2", "mi-tak2"),
  )
  expect pasted("x,Ama\nbow,{singular} / {plural}") == ["Ama {singular} bow"]
}

test "a number keeps two words apart, even under one meaning" {
  expect pasted("x,Ama\nbow,ka / ka2 / mi-ka3") == ["Ama ka bow", "Ama ka2 bow", "Ama mi-ka3 bow"]
}

test "a plural's other meanings go to its singular, unless another word has them" {
  expect pasted("x,Ama\nbow,mu-tak\nrib,bu-tak\narc; bow; rib,mi-tak")
    == ["Ama mu-tak bow; arc", "Ama bu-tak rib"]
}

test "a plural that was left out stays out, and gives its later meanings to the singular" {
  var made = Study()
  paste(edit made, "x,Ama\nbook,e-kalat / bi-kalat")
  expect pasted_into(edit made, "x,Ama\npaper,{each("bi-kalat", "Bikalat")}")
    == ["Ama e-kalat book; paper"]
}

test "a plural of two listed words goes to the earlier, in the same paste or a later one" {
  (rows, plural) = ("x,Ama\narc,mi-tak\nbow,mu-tak\nbow,mi-tak", "\nbow; rib,bu-tak")
  var made = Study()
  paste(edit made, rows)
  expect pasted_into(edit made, "x,Ama{plural}") == ["Ama mi-tak arc; bow; rib", "Ama mu-tak bow"]
  expect pasted("{rows}{plural}") == ["Ama mi-tak arc; bow; rib", "Ama mu-tak bow"]
}

test "a word that was taken for a plural can be pasted, once the stems are told apart" {
  var made = Study()
  expect pasted_into(edit made, "x,Ama\nash,bila / mala") == ["Ama bila ash"]
  var corrected = copy made
  corrected.change_language(0, Language { name: "Ama", prefixes: "", sounds: "" })
  expect pasted_into(edit corrected, "x,Ama\nash,mala") == ["Ama bila ash", "Ama mala ash"]
  expect pasted_into(edit made, "x,Ama\nash,-mala") == ["Ama bila ash", "Ama -mala ash"]
}

test "a hyphen that comes in the same paste, or came in an earlier one, still finds the plural" {
  var made = Study()
  paste(edit made, "x,Ama\nbow,mitak\near,ku-tu\nrib,bu-tu")
  expect pasted_into(edit made, "x,Ama\nbow,mu-tak / mi-tak\nrib,kutu")
    == ["Ama mi-tak bow", "Ama ku-tu ear; rib", "Ama bu-tu rib"]
}

type Prefix = mu | mi | bu
type Stem = tak | high_tak | numbered_tak | lom
type Meaning = bow | capital_bow | arc | rib
data Line { prefix: Prefix, stem: Stem, meaning: Meaning, also: Meaning?, ends_paste: Bool }
type Lines = List<Line> where it.size <= 12

table written(stem: Stem) -> Str {
  :tak          => "tak"
  :high_tak     => "ták"
  :numbered_tak => "tak2"
  :lom          => "lom"
}

fn gloss(meaning: Meaning) -> Text {
  if meaning == :capital_bow { "Bow" } else { meaning.name }
}

fn Line.form(self) -> Text { "{@prefix.name}-{written(@stem)}" }

fn Line.text(self) -> Text {
  "\n{gloss(@meaning)}; {gloss(@also else @meaning)},{@form()}"
}

// The line's stem without its tone, under each of its meanings.
fn Line.senses(self) -> List<Text> {
  [@meaning, @also else @meaning].map(
    meaning => "{written(@stem).replace("á", "a")} {gloss(meaning).lower_ascii()}"
  )
}

fn study_from(lines: [Line]) -> Study {
  var made = Study(), rows = ""
  for i, line in lines {
    rows.add(line.text())
    if line.ends_paste or i == lines.size - 1 {
      paste(edit made, "x,Ama{rows}")
      rows = ""
    }
  }

  made
}

// Otherwise one of them could be ruled a loan, and the other still count.
test "a singular and a plural that are both listed are known to be one word" (lines: Lines) {
  made = study_from(lines)
  ids = Map.of(made.words.keys(), id => (made.words[id].form, id))
  for first in lines {
    for second in lines {
      if not first.senses().any(sense => second.senses().has(sense)) { continue }
      if ids.get(first.form()) is some(singular) and ids.get(second.form()) is some(plural) {
        expect singular == plural or twins.of_word(singular, made).has(plural)
      }
    }
  }
}

test "however the lines are cut into pastes, only a new form with new senses adds a word" (
  lines: Lines,
) {
  var made = study_from(lines)
  expected = Set.of(lines.flat_map(line => line.senses()))
  listed = made.words.values().flat_map(
    word => word.meanings.map(it => "{word.form[3..].replace("á", "a")} {it.lower_ascii()}")
  )
  expect Set.of(listed) == expected
  expect made.words.all((_, word) => meaning_keys(word.meanings).size == word.meanings.size)

  var forms = List<Text>()
  for i, line in lines {
    is_known = lines[..i].any(
      earlier => earlier.form() == line.form() or earlier.senses().any(it => line.senses().has(it))
    )
    if not is_known { forms.push(line.form()) }
  }

  expect made.words.values().map(word => word.form) == forms

  // Each word has the meanings that it was pasted with, and at most one more has them by a plural.
  for sense in expected {
    pasted_as = forms.count(form => lines.any(it => it.form() == form and it.senses().has(sense)))
    expect pasted_as <= listed.count(it => it == sense) <= pasted_as + 1
  }

  whole = "x,Ama{lines.map(line => line.text()).join("")}"
  expect pasted_into(edit made, whole) == pasted(whole)
}

test "a word that's listed under two meanings is one word" {
  expect pasted("x,Ama\narm,boko\nhand; Arm,Boko\nleg,bokó")
    == ["Ama boko arm; hand", "Ama bokó leg"]
}

test "a word that's typed on another keyboard is still one word" {
  (first, again) = each(
    ("la'", "la’"),
    ("laʼ", "laꞌ"),
    ("gu", "ɡu"),
    ("ta go", "ta\u{a0} go"),
    ("kalat", "ka\u{ad}lat\u{200b}"),
  )
  expect pasted("x,Ama\nbook,{first}\npaper,{again}") == ["Ama {first} book; paper"]
}

test "pasting again adds what's new, takes new hyphens, and keeps the verdicts" {
  var made = Study()
  paste(edit made, "x,Ama,Bele\near,mutu,e-lu")
  made.rule(Pair { left: 1, right: 3 }, Ruling { verdict: :related })
  expect pasted_into(edit made, "x,bele,AMA\near,elu,mu-tu\nbow,lag,")
    == ["Ama mu-tu ear", "Bele e-lu ear", "Bele lag bow"]
  expect made.rulings.size == 1
}

test "a word keeps the hyphens that it was first given, and other ones are reported" {
  clash = "Ama already has “-kula” as “ku-la”, which is kept. If it's another word, number it."
  both = "x,Ama\neat,ku-la\ngrow,-kula"
  expect pasted(both) == ["Ama ku-la eat; grow"] and preview(both).problems == [clash]

  var made = Study()
  paste(edit made, "x,Ama\neat,ku-la")
  expect preview("x,Ama\ngrow,-kula", made: made).problems == [clash]
  expect preview("x,Ama,Bele\ngrow,Ku=la / kula / -kula2,-kula", made: made).problems.is_empty()
  expect pasted_into(edit made, "x,Ama\ngrow,-kula") == ["Ama ku-la eat; grow"]
}

test "prefixes are guessed only in a list that doesn't mark them" {
  var made = Study()
  paste(edit made, "x,Ama,Bele\na,mu-tu,mu-tu\nb,bala,bala\nc,ta,ta\nd,,ti")
  expect made.languages.values().map(language => language.prefixes) == ["", stems.usual_prefixes]
}

test "a meaning with too many words is left out" {
  expect preview("x,Ama\near,lu{"\nNoun,tu".repeat(12)}").problems.is_empty()
  crowded = "x,Ama\near,lu{"\nNoun,tu".repeat(13)}"
  expect pasted(crowded) == ["Ama lu ear"]
  expect preview(crowded).problems[0]
    .starts_with("Ama has 13 words for “noun”, which are left out.")
}

test "a meaning can't get too many words over several pastes" {
  var made = Study()
  twelve = "x,Ama{"bdfghklmnpst".chars.map(c => "\nnoun,{c}u").join("")}"
  before = pasted_into(edit made, twelve)
  expect before.size == 12 and preview(twelve, made: made).problems.is_empty()
  expect preview("x,Ama\nNoun,zu", made: made).problems[0]
    .starts_with("Ama has 13 words for “noun”")
  expect pasted_into(edit made, "x,Ama,Bele\nNoun,zu,zu\near,lo,")
    == before + ["Ama lo ear", "Bele zu Noun"]
}

test "a meaning that's written twice in its cell doesn't count its word twice" {
  expect preview("x,Ama{"\nbow; Bow,tu".repeat(7)}").problems.is_empty()
}

test "pasting any text twice is the same as pasting it once" (text: Text) {
  var made = Study()
  once = pasted_into(edit made, "x\tAma\tBele\n{text}")
  expect pasted_into(edit made, "x\tAma\tBele\n{text}") == once
}

test "a meaning can't get too many words from two columns, or behind words that are listed again" {
  (some_words, others) = ("bu/du/fu/gu/hu/ku/lu", "bo/do/fo/go/ho/ko/lo")
  expect pasted("x,Ama,AMA\nnoun,{some_words},{others}\near,,ta") == ["Ama ta ear"]

  var made = Study()
  paste(edit made, "x,Ama\nnoun,{some_words}")
  again = "x,Ama\nthing,{some_words}\nnoun,{others}"
  expect preview(again, made: made).problems[0].starts_with("Ama has 14 words for “noun”")
}

// A run of different words, under one meaning and in one of two columns.
data Run { is_noun: Bool, first: u8, size: u8, is_second_column: Bool }
type Runs = List<Run> where it.size <= 3
type Pastes = List<Runs> where it.size <= 3

fn Run.text(self) -> Text {
  forms = List.filled_by(Int(@size) % 12 + 1, i => "ta{"l".repeat((Int(@first) + i) % 24)}")
  "\n{if @is_noun { "noun" } else { "verb" }},{if @is_second_column { "," } else { "" }}{forms.join("/")}"
}

test "no pastes give a meaning over 12 words in one language" (pastes: Pastes) {
  set_time_limit(2m)
  var made = Study()
  for runs in pastes {
    paste(edit made, "x,Ama,Ama{runs.map(run => run.text()).join("")}")
    for meaning in ["noun", "verb"] {
      expect made.words.count((_, word) => word.meanings.has(meaning)) <= 12
    }
  }
}

test "a bare prefix that's already saved stays" {
  var made = Study()
  before = pasted_into(edit made, "x,Ama\nperson,mu-\nperson,ba-ntu")
  expect before.size == 2 and pasted_into(edit made, "x,Ama\nperson,mu-/ba-ntu") == before
}
