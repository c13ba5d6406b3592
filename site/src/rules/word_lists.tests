import ./study { Pair, Ruling }
import ./twins

fn pasted_into(edit made: Study, text: Str) -> List<Text> {
  for list in read(text, made).lists { _ = list.add_to(edit made) }
  made.words.values()
    .map(word => "{made.languages[word.language].name} {word.form} {word.meaning()}")
}

fn pasted(text: Str) -> List<Text> {
  var made = Study()
  pasted_into(edit made, text)
}

test "tabs, commas and semicolons all separate columns" {
  text = "\nmeaning|Ama|Bele\r\near| tu |lu\r\n\r\nbow||lag".replace("|", each("\t", ",", ";"))
  expect pasted(text) == ["Ama tu ear", "Bele lu ear", "Bele lag bow"]
}

test "a cell may have several words, notes, or a mark for no word" {
  expect pasted("\tAma\tBele\near\ttu, ma-ti (old, \"rare\") / to\t—\nbow\t?\t(none)")
    == ["Ama tu ear", "Ama ma-ti ear", "Ama to ear"]
}

test "a tilde, a semicolon or a new line parts two words too" {
  expect pasted("x\tAma\near\t\"tu{each(" ~ ", ";", "\n")}lo\"") == ["Ama tu ear", "Ama lo ear"]
}

test "a word's length is counted in characters" {
  expect pasted("x,Ama\near,{"ɔ".repeat(40)}").size == 1
}

test "a plural with the same stem is left out" {
  expect pasted("x,Ama\nperson,mu-tu / ba-tu\near,ku-tu") == ["Ama mu-tu person", "Ama ku-tu ear"]
}

test "a plural is left out of a later paste too" {
  var made = Study()
  before = pasted_into(edit made, "meaning,A,B\nbow,mu-tak,e-lag\nash,tom,lom")
  expect pasted_into(edit made, "meaning,A\n{each("bow", "Bow")},mi-tak") == before
}

test "a plural is left out whatever its tones and capitals" {
  (singular, plural) = each(
    ("mu-tàk", "mi-ták"),
    ("mu-tak", "MI-TAK"),
    ("mu-tak21", "mi-tak35"),
    ("mu3-tak1", "mi3-tak5"),
    ("mu-tak2", "mi-tak2"),
  )
  expect pasted("x,Ama\nbow,{singular} / {plural}") == ["Ama {singular} bow"]
}

test "a number keeps two words apart, even under one meaning" {
  expect pasted("x,Ama\nbow,ka / ka2 / mi-ka3") == ["Ama ka bow", "Ama ka2 bow", "Ama mi-ka3 bow"]
}

test "a plural's other meanings go to its singular, unless another word has them" {
  expect pasted("x,Ama\nbow,mu-tak\nrib,bu-tak\narc; bow; rib,mi-tak")
    == ["Ama mu-tak bow; arc", "Ama bu-tak rib"]
}

test "a plural that was left out stays out, and gives its later meanings to the singular" {
  var made = Study()
  _ = pasted_into(edit made, "x,Ama\nbook,e-kalat / bi-kalat")
  expect pasted_into(edit made, "x,Ama\npaper,{each("bi-kalat", "Bikalat")}")
    == ["Ama e-kalat book; paper"]
}

test "a plural of two listed words goes to the earlier, in the same paste or a later one" {
  (rows, plural) = ("x,Ama\narc,mi-tak\nbow,mu-tak\nbow,mi-tak", "\nbow; rib,bu-tak")
  var made = Study()
  _ = pasted_into(edit made, rows)
  expect pasted_into(edit made, "x,Ama{plural}") == ["Ama mi-tak arc; bow; rib", "Ama mu-tak bow"]
  expect pasted("{rows}{plural}") == ["Ama mi-tak arc; bow; rib", "Ama mu-tak bow"]
}

test "a word that was taken for a plural can be pasted, once the stems are told apart" {
  var made = Study()
  expect pasted_into(edit made, "x,Ama\nash,bila / mala") == ["Ama bila ash"]
  var corrected = copy made
  corrected.change_language(0, Language { name: "Ama", prefixes: "", sounds: "" })
  expect pasted_into(edit corrected, "x,Ama\nash,mala") == ["Ama bila ash", "Ama mala ash"]
  expect pasted_into(edit made, "x,Ama\nash,-mala") == ["Ama bila ash", "Ama -mala ash"]
}

test "a hyphen that comes in the same paste, or came in an earlier one, still finds the plural" {
  var made = Study()
  _ = pasted_into(edit made, "x,Ama\nbow,mitak\near,ku-tu\nrib,bu-tu")
  expect pasted_into(edit made, "x,Ama\nbow,mu-tak / mi-tak\nrib,kutu")
    == ["Ama mi-tak bow", "Ama ku-tu ear; rib", "Ama bu-tu rib"]
}

type Prefix = mu | mi | bu
type Stem = tak | high_tak | numbered_tak | lom
type Meaning = bow | capital_bow | arc | rib
data Line { prefix: Prefix, stem: Stem, meaning: Meaning, also: Meaning?, ends_paste: Bool }
type Lines = List<Line> where it.size <= 12

table written(stem: Stem) -> Str {
  :tak          => "tak"
  :high_tak     => "ták"
  :numbered_tak => "tak2"
  :lom          => "lom"
}

fn gloss(meaning: Meaning) -> Text {
  if meaning == :capital_bow { "Bow" } else { meaning.name }
}

fn Line.form(self) -> Text { "{@prefix.name}-{written(@stem)}" }

fn Line.text(self) -> Text {
  "\n{gloss(@meaning)}; {gloss(@also else @meaning)},{@form()}"
}

// The line's stem without its tone, under each of its meanings.
fn Line.senses(self) -> List<Text> {
  [@meaning, @also else @meaning].map(
    meaning => "{written(@stem).replace("á", "a")} {gloss(meaning).lower_ascii()}"
  )
}

fn study_from(lines: [Line]) -> Study {
  var made = Study(), paste = ""
  for i, line in lines {
    paste.add(line.text())
    if line.ends_paste or i == lines.size - 1 {
      _ = pasted_into(edit made, "x,Ama{paste}")
      paste = ""
    }
  }

  made
}

// Otherwise one of them could be ruled a loan, and the other still count.
test "a singular and a plural that are both listed are known to be one word" (lines: Lines) {
  made = study_from(lines)
  ids = Map.of(made.words.keys(), id => (made.words[id].form, id))
  for first in lines {
    for second in lines {
      if not first.senses().any(sense => second.senses().has(sense)) { continue }
      if ids.get(first.form()) is some(singular) and ids.get(second.form()) is some(plural) {
        expect singular == plural or twins.of_word(singular, made).has(plural)
      }
    }
  }
}

test "however the lines are cut into pastes, only a new form with new senses adds a word" (
  lines: Lines,
) {
  var made = study_from(lines)
  expected = Set.of(lines.flat_map(line => line.senses()))
  listed = made.words.values().flat_map(
    word => word.meanings.map(it => "{word.form[3..].replace("á", "a")} {it.lower_ascii()}")
  )
  expect Set.of(listed) == expected
  expect made.words.all((_, word) => meaning_keys(word.meanings).size == word.meanings.size)

  var forms = List<Text>()
  for i, line in lines {
    is_known = lines[..i].any(
      earlier => earlier.form() == line.form() or earlier.senses().any(it => line.senses().has(it))
    )
    if not is_known { forms.push(line.form()) }
  }

  expect made.words.values().map(word => word.form) == forms

  // Each word has the meanings that it was pasted with, and at most one more has them by a plural.
  for sense in expected {
    pasted_as = forms.count(form => lines.any(it => it.form() == form and it.senses().has(sense)))
    expect pasted_as <= listed.count(it => it == sense) <= pasted_as + 1
  }

  whole = "x,Ama{lines.map(line => line.text()).join("")}"
  expect pasted_into(edit made, whole) == pasted(whole)
}

test "a word that's listed under two meanings is one word" {
  expect pasted("x,Ama\narm,boko\nhand; Arm,Boko\nleg,bokó")
    == ["Ama boko arm; hand", "Ama bokó leg"]
}

test "a word that's typed on another keyboard is still one word" {
  (first, again) = each(
    ("la'", "la’"),
    ("laʼ", "laꞌ"),
    ("gu", "ɡu"),
    ("ta go", "ta\u{a0} go"),
    ("kalat", "ka\u{ad}lat\u{200b}"),
  )
  expect pasted("x,Ama\nbook,{first}\npaper,{again}") == ["Ama {first} book; paper"]
}

test "pasting again adds what's new, takes new hyphens, and keeps the verdicts" {
  var made = Study()
  _ = pasted_into(edit made, "x,Ama,Bele\near,mutu,e-lu")
  made.rule(Pair { left: 1, right: 3 }, Ruling { verdict: :related })
  expect pasted_into(edit made, "x,bele,AMA\near,elu,mu-tu\nbow,lag,")
    == ["Ama mu-tu ear", "Bele e-lu ear", "Bele lag bow"]
  expect made.rulings.size == 1
}

test "a word keeps the hyphens that it was first given, and other ones are reported" {
  clash = "Ama already has “-kula” as “ku-la”, which is kept. If it's another word, number it."
  both = "x,Ama\neat,ku-la\ngrow,-kula"
  expect pasted(both) == ["Ama ku-la eat; grow"] and read(both).problems == [clash]

  var made = Study()
  _ = pasted_into(edit made, "x,Ama\neat,ku-la")
  expect read("x,Ama\ngrow,-kula", made).problems == [clash]
  expect read("x,Ama,Bele\ngrow,Ku=la / kula / -kula2,-kula", made).problems.is_empty()
  expect pasted_into(edit made, "x,Ama\ngrow,-kula") == ["Ama ku-la eat; grow"]
}

test "prefixes are guessed only in a list that doesn't mark them" {
  var made = Study()
  _ = pasted_into(edit made, "x,Ama,Bele\na,mu-tu,mu-tu\nb,bala,bala\nc,ta,ta\nd,,ti")
  expect made.languages.values().map(language => language.prefixes) == ["", stems.usual_prefixes]
}

test "whatever is left out is reported" {
  expect read("x\tAma\t\near\ttu\tlu\tmu\n\tta\nbow\t{"a".repeat(41)}").problems == [
    "Line 2: “lu” is in a column with no language, and is left out.",
    "Line 2: “mu” is in a column with no language, and is left out.",
    "Line 3: “ta” has no meaning, and is left out.",
    "Line 4: “{"a".repeat(23)}…” is too long for a word, and is left out.",
  ]
  expect read("x,Ama\near,\"tu").problems == ["Line 2 can't be read. Check its quotation marks."]
  expect read("tu\nlu").problems[0].starts_with("The first row needs")
}

test "a meaning with too many words is left out" {
  expect read("x,Ama\near,lu{"\nNoun,tu".repeat(12)}").problems.is_empty()
  crowded = "x,Ama\near,lu{"\nNoun,tu".repeat(13)}"
  expect pasted(crowded) == ["Ama lu ear"]
  expect read(crowded).problems[0].starts_with("Ama has 13 words for “noun”, which are left out.")
}

test "a meaning can't get too many words over several pastes" {
  var made = Study()
  twelve = "x,Ama{"bdfghklmnpst".chars.map(c => "\nnoun,{c}u").join("")}"
  before = pasted_into(edit made, twelve)
  expect before.size == 12 and read(twelve, made).problems.is_empty()
  expect read("x,Ama\nNoun,zu", made).problems[0].starts_with("Ama has 13 words for “noun”")
  expect pasted_into(edit made, "x,Ama,Bele\nNoun,zu,zu\near,lo,")
    == before + ["Ama lo ear", "Bele zu Noun"]
}

test "a meaning that's written twice in its cell doesn't count its word twice" {
  expect read("x,Ama{"\nbow; Bow,tu".repeat(7)}").problems.is_empty()
}

test "pasting any text twice is the same as pasting it once" (text: Text) {
  var made = Study()
  once = pasted_into(edit made, "x\tAma\tBele\n{text}")
  expect pasted_into(edit made, "x\tAma\tBele\n{text}") == once
}

test "two ditto marks don't run the rows between them together" {
  reading = read("x\tAma\tBele\nbow\t\"\tlu\near\tta\tla\nash\t\"\tlo")
  expect reading == Reading { problems: ["Line 2 can't be read. Check its quotation marks."] }
}

type Cell = word | blank | ditto | quoted | opened | closed | two_lines
type Sheet = List<(Cell, Cell)> where it.size <= 5

fn Cell.text(self, word: Str) -> Text {
  match self {
    :word => word
    :blank => ""
    :ditto => "\""
    :quoted => "\"{word}\""
    :opened => "\"{word}"
    :closed => "{word}\""
    :two_lines => "\"(a note)\n{word}\""
  }
}

test "whatever quotes a spreadsheet has, each word lands in its own place or there's a problem" (
  sheet: Sheet,
) {
  var text = "x\tAma\tBele", expected = List<Text>()
  for i, (left, right) in sheet {
    text.add("\nrow {i}\t{left.text("ta{i}")}\t{right.text("lu{i}")}")
    if left is not :blank | :ditto { expected.push("Ama ta{i} row {i}") }
    if right is not :blank | :ditto { expected.push("Bele lu{i} row {i}") }
  }

  if sheet.all(((a, b)) => [a, b].all(cell => cell is not :ditto | :opened)) {
    expect read(text).problems.is_empty()
  }

  if read(text).problems.is_empty() {
    expect pasted(text).map(word => word.replace("\"", "")).sorted() == expected.sorted()
  }
}

test "a meaning can't get too many words from two columns, or behind words that are listed again" {
  (some_words, others) = ("bu/du/fu/gu/hu/ku/lu", "bo/do/fo/go/ho/ko/lo")
  expect pasted("x,Ama,AMA\nnoun,{some_words},{others}\near,,ta") == ["Ama ta ear"]

  var made = Study()
  _ = pasted_into(edit made, "x,Ama\nnoun,{some_words}")
  again = "x,Ama\nthing,{some_words}\nnoun,{others}"
  expect read(again, made).problems[0].starts_with("Ama has 14 words for “noun”")
}

// A run of different words, under one meaning and in one of two columns.
data Run { is_noun: Bool, first: u8, size: u8, is_second_column: Bool }
type Runs = List<Run> where it.size <= 3
type Pastes = List<Runs> where it.size <= 3

fn Run.text(self) -> Text {
  forms = List.filled_by(Int(@size) % 12 + 1, i => "ta{"l".repeat((Int(@first) + i) % 24)}")
  "\n{if @is_noun { "noun" } else { "verb" }},{if @is_second_column { "," } else { "" }}{forms.join("/")}"
}

test "no pastes give a meaning over 12 words in one language" (pastes: Pastes) {
  set_time_limit(2m)
  var made = Study()
  for runs in pastes {
    _ = pasted_into(edit made, "x,Ama,Ama{runs.map(run => run.text()).join("")}")
    for meaning in ["noun", "verb"] {
      expect made.words.count((_, word) => word.meanings.has(meaning)) <= 12
    }
  }
}

table Piece     | text: Str  | marks_stem: Bool | ends_in_only_hyphen: Bool {
  prefixed      | "ba-ntu"   | true             | false
  unprefixed    | "-tu"      | true             | false
  open_verb     | "ku-lamb-" | true             | false
  clitic        | "a=kol"    | true             | false
  plain         | "sak"      | false            | false
  numbered_root | "lomb-2"   | false            | false
  root          | "lemb-"    | false            | true
  prefix        | "mu-"      | false            | true
  dashed_prefix | "mì–"      | false            | true
}

type Pieces = List<Piece> where it.size <= 4

test "a cell's words are all of its pieces but the bare prefixes, which are reported" (
  cells: (Pieces, Pieces),
  has_notes: Bool,
) {
  between = if has_notes { " (pl.), " } else { "/" }
  texts = [cells.0, cells.1].map(cell => cell.map(piece => piece.text).join(between))
  reading = read("x\tAma\tBele\near\t{texts.join("\t")}")
  var words = List<Text>(), prefixes = Set<Text>()
  for cell in [cells.0, cells.1] {
    for piece in cell {
      is_bare = piece.ends_in_only_hyphen and cell.any(other => other.marks_stem)
      if is_bare { prefixes.add(piece.text) } else { words.push(piece.text) }
    }
  }

  expect reading.lists.flat_map(list => list.forms()) == words
  expect reading.problems
    == if prefixes.is_empty() {
      []
    } else {
      ["These bare prefixes are left out: {prefixes.keys().join(", ")}."]
    }
}

test "any cell that's just n/a is read as an empty one" (are_missing: List<Bool>) {
  var sheet = "_,Ama,Bele,_\near,-tam,-lam,_\nbow,-tik,_,_\nash,-kom,-rom,_"
  for i, cell in ["Bele", "ear", "-tam", "-lam", "-tik", "ash", "-rom"] {
    if are_missing.get(i) == true { sheet = sheet.replace(cell, "_") }
  }

  expect read(sheet.replace("_", each("n/a", "N/A", " N/a\u{a0}"))) == read(sheet.replace("_", ""))
}

test "n/a may have a note, but n and a can still be words" {
  expect pasted("x,Ama\near,n/a (not asked)").is_empty()
  expect pasted("x,Ama\near,n/a/o\nbow,na") == ["Ama n ear", "Ama a ear", "Ama o ear", "Ama na bow"]
}

test "a bare prefix that's already saved stays" {
  var made = Study()
  before = pasted_into(edit made, "x,Ama\nperson,mu-\nperson,ba-ntu")
  expect before.size == 2 and pasted_into(edit made, "x,Ama\nperson,mu-/ba-ntu") == before
}

test "only parentheses make a note, and ditto marks between commas are quotes" {
  expect pasted("x,Ama\near,-ta(m)ba\nbow,-tik [sic]") == ["Ama -taba ear", "Ama -tik [sic] bow"]
  expect pasted("x,Ama,Bele\nlobe,\",-lom\nbow,\",-lik")
    == ["Ama -lom lobe", "Ama bow lobe", "Bele -lik lobe"]
}
