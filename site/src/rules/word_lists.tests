import ./examples { pasted, preview }

test "tabs, commas and semicolons all separate columns" {
  text = "\nmeaning|Ama|Bele\r\near| tu |lu\r\n\r\nbow||lag".replace("|", each("\t", ",", ";"))
  expect pasted(text) == ["Ama tu ear", "Bele lu ear", "Bele lag bow"]
}

test "a cell may have several words, notes, or a mark for no word" {
  expect pasted("\tAma\tBele\near\ttu, ma-ti (old, \"rare\") / to\t—\nbow\t?\t(none)")
    == ["Ama tu ear", "Ama ma-ti ear", "Ama to ear"]
}

test "a first row with no language is reported before any later line that can't be read" {
  expect preview("\nmeaning\near,\"tu").problems
    == ["The first row needs a heading for the meanings, and then each language's name."]
}

test "a tilde, a semicolon or a new line parts two words too" {
  expect pasted("x\tAma\near\t\"tu{each(" ~ ", ";", "\n")}lo\"") == ["Ama tu ear", "Ama lo ear"]
}

test "a word's length is counted in characters" {
  expect pasted("x,Ama\near,{"ɔ".repeat(40)}").size == 1
}

test "whatever is left out is reported" {
  expect preview("x\tAma\t\near\ttu\tlu\tmu\n\tta\nbow\t{"a".repeat(41)}").problems == [
    "Line 2: “lu” is in a column with no language, and is left out.",
    "Line 2: “mu” is in a column with no language, and is left out.",
    "Line 3: “ta” has no meaning, and is left out.",
    "Line 4: “{"a".repeat(23)}…” is too long for a word, and is left out.",
  ]
  expect preview("x,Ama\near,\"tu").problems == ["Line 2 can't be read. Check its quotation marks."]
  expect preview("tu\nlu").problems[0].starts_with("The first row needs")
}

test "two ditto marks don't run the rows between them together" {
  reading = preview("x\tAma\tBele\nbow\t\"\tlu\near\tta\tla\nash\t\"\tlo")
  expect reading == Reading { problems: ["Line 2 can't be read. Check its quotation marks."] }
}

type Cell = word | blank | ditto | quoted | opened | closed | two_lines
type Sheet = List<(Cell, Cell)> where it.size <= 5

fn Cell.text(self, word: Str) -> Text {
  match self {
    :word => word
    :blank => ""
    :ditto => "\""
    :quoted => "\"{word}\""
    :opened => "\"{word}"
    :closed => "{word}\""
    :two_lines => "\"(a note)\n{word}\""
  }
}

test "whatever quotes a spreadsheet has, each word lands in its own place or there's a problem" (
  sheet: Sheet,
) {
  var text = "x\tAma\tBele", expected = List<Text>()
  for i, (left, right) in sheet {
    text.add("\nrow {i}\t{left.text("ta{i}")}\t{right.text("lu{i}")}")
    if left is not :blank | :ditto { expected.push("Ama ta{i} row {i}") }
    if right is not :blank | :ditto { expected.push("Bele lu{i} row {i}") }
  }

  if sheet.all(((a, b)) => [a, b].all(cell => cell is not :ditto | :opened)) {
    expect preview(text).problems.is_empty()
  }

  if preview(text).problems.is_empty() {
    expect pasted(text).map(word => word.replace("\"", "")).sorted() == expected.sorted()
  }
}

table Piece     | text: Str  | marks_stem: Bool | ends_in_only_hyphen: Bool {
  prefixed      | "ba-ntu"   | true             | false
  unprefixed    | "-tu"      | true             | false
  open_verb     | "ku-lamb-" | true             | false
  clitic        | "a=kol"    | true             | false
  plain         | "sak"      | false            | false
  numbered_root | "lomb-2"   | false            | false
  root          | "lemb-"    | false            | true
  prefix        | "mu-"      | false            | true
  dashed_prefix | "mì–"      | false            | true
}

type Pieces = List<Piece> where it.size <= 4

test "a cell's words are all of its pieces but the bare prefixes, which are reported" (
  cells: (Pieces, Pieces),
  has_notes: Bool,
) {
  between = if has_notes { " (pl.), " } else { "/" }
  texts = [cells.0, cells.1].map(cell => cell.map(piece => piece.text).join(between))
  reading = preview("x\tAma\tBele\near\t{texts.join("\t")}")
  var words = List<Text>(), prefixes = Set<Text>()
  for cell in [cells.0, cells.1] {
    for piece in cell {
      is_bare = piece.ends_in_only_hyphen and cell.any(other => other.marks_stem)
      if is_bare { prefixes.add(piece.text) } else { words.push(piece.text) }
    }
  }

  expect reading.lists.flat_map(list => list.forms()) == words
  expect reading.problems
    == if prefixes.is_empty() {
      []
    } else {
      ["These bare prefixes are left out: {prefixes.keys().join(", ")}."]
    }
}

test "any cell that's just n/a is read as an empty one" (are_missing: List<Bool>) {
  var sheet = "_,Ama,Bele,_\near,-tam,-lam,_\nbow,-tik,_,_\nash,-kom,-rom,_"
  for i, cell in ["Bele", "ear", "-tam", "-lam", "-tik", "ash", "-rom"] {
    if are_missing.get(i) == true { sheet = sheet.replace(cell, "_") }
  }

  expect preview(sheet.replace("_", each("n/a", "N/A", " N/a\u{a0}")))
    == preview(sheet.replace("_", ""))
}

test "n/a may have a note, but n and a can still be words" {
  expect pasted("x,Ama\near,n/a (not asked)").is_empty()
  expect pasted("x,Ama\near,n/a/o\nbow,na") == ["Ama n ear", "Ama a ear", "Ama o ear", "Ama na bow"]
}

test "only parentheses make a note, and ditto marks between commas are quotes" {
  expect pasted("x,Ama\near,-ta(m)ba\nbow,-tik [sic]") == ["Ama -taba ear", "Ama -tik [sic] bow"]
  expect pasted("x,Ama,Bele\nlobe,\",-lom\nbow,\",-lik")
    == ["Ama -lom lobe", "Ama bow lobe", "Bele -lik lobe"]
}
