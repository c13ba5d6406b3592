// Reads pasted word lists, which have a row for each meaning and a column for each language.
import csv
import unicode
import ./letters
import ./stems

// Anything longer is a note and not a word, and would be slow to align.
pub const longest_form = 40

pub data Listed { form: Text, meanings: List<Text> }
pub data WordList { language: Text, words: List<Listed> = [] }

// Each problem is a sentence about something that was left out.
pub data Reading { lists: List<WordList> = [], problems: List<Text> = [] }

pub fn read(pasted: Str) -> Reading {
  if unicode.trim(pasted).is_empty() { return Reading {} }
  separator = if pasted.has('\t') { '\t' } else { csv.guess_separator(pasted) }
  text = csv.repair(pasted, separator, csv.Leniency { quotes: :allow_bare })
  var reading = Reading {}, rows = csv.reader(text, separator), has_header = false
  var bare_prefixes = Set<Text>()
  loop {
    has_row = rows.next() catch error { return misquoted(error.line) }
    if not has_row { break }

    // A spreadsheet's cell has no tab, so this is two stray quotes and all that lies between them.
    if rows.row.any(cell => cell.has('\t')) { return misquoted(rows.line) }
    cells = cells_of(rows.row.map(cell => Text(cell)), separator)
    if cells.all(cell => cell.is_empty()) { continue }
    if has_header {
      reading.add_row(cells, rows.line, edit bare_prefixes)
    } else if cells.size < 2 {
      return Reading {
        problems: [
          "The first row needs a heading for the meanings, and then each language's name.",
        ],
      }
    } else {
      reading.lists = cells[1..].map(language => WordList { language })
      has_header = true
    }
  }

  // A list may have one in every row, so they share a sentence, and hide no other problem.
  if not bare_prefixes.is_empty() {
    named = bare_prefixes.keys().map(prefix => unicode.truncate(prefix, 24)).join(", ")
    reading.problems.insert(0, "These bare prefixes are left out: {named}.")
  }

  reading.lists = one_for_each_language(reading.lists)
  reading.lists.retain(list => not list.words.is_empty())
  reading
}

fn misquoted(line: Size) -> Reading {
  Reading { problems: ["Line {line} can't be read. Check its quotation marks."] }
}

fn cells_of(row: List<Text>, separator: u8) -> List<Text> {
  whole = if separator == ';' { with_notes_whole(row) } else { row }
  whole.map(cell => if says_missing(cell) { "" } else { Text(unicode.trim(cell)) })
}

fn says_missing(cell: Str) -> Bool { unicode.trim(cell).equals_no_case_ascii("n/a") }

fn Reading.add_row(edit self, cells: [Text], line: Size, edit bare_prefixes: Set<Text>) {
  meanings = meanings_in(cells[0])
  for column, cell in cells[1..] {
    forms = forms_in(cell)
    marks_a_stem = forms.any(form => stems.has_hyphen_before_stem(form))
    for form in forms {
      if marks_a_stem and stems.ends_in_only_hyphen(form) {
        bare_prefixes.add(form)
        continue
      }

      problem = if (@lists.get(column)?.language else "").is_empty() {
        "is in a column with no language"
      } else if meanings.is_empty() {
        "has no meaning"
      } else if form.char_count() > longest_form {
        "is too long for a word"
      } else {
        @lists[column].words.push(Listed { form, meanings })
        continue
      }

      @problems.push("Line {line}: “{unicode.truncate(form, 24)}” {problem}, and is left out.")
    }
  }
}

// Two columns may have one name, as they do for singulars and plurals.
fn one_for_each_language(lists: [WordList]) -> List<WordList> {
  var by_name = Map<Text, WordList>()
  for list in lists {
    key = unicode.name_key(list.language)
    by_name.get_or_insert(key, WordList { language: list.language }).words.extend(list.words)
  }

  by_name.values()
}

pub fn WordList.forms(self) -> List<Text> { @words.map(listed => listed.form) }

pub fn meanings_in(cell: Str) -> List<Text> {
  with_notes_whole(unicode.split_where(cell, c => c == ';').map(piece => Text(piece)))
    .map(meaning => Text(unicode.trim(meaning)))
    .filter(meaning => not meaning.is_empty())
}

// The pieces were cut at semicolons. This puts back each one that was inside parentheses.
fn with_notes_whole(pieces: [Text]) -> List<Text> {
  // `opened` has the place in `whole` of each parenthesis that's still open.
  var whole = List<Text>(), opened = List<Size>()
  for piece in pieces {
    whole.push(piece)
    for c in piece.chars {
      if c == '(' { opened.push(whole.size - 1) }
      if c == ')' and opened.pop() is some(first) {
        rest = whole.split_off(first)
        whole.push(rest.join(";"))
      }
    }
  }

  whole
}

// A cell may have several words, and notes in parentheses. A dash, a question mark or n/a is no
// word.
pub fn forms_in(cell: Str) -> List<Text> {
  var bare = "", depth = 0
  for c in cell.chars {
    if c == '(' { depth += 1 }
    if depth == 0 { bare.push_char(c) }
    if c == ')' and depth > 0 { depth -= 1 }
  }

  if says_missing(bare) { return [] }
  unicode
    .split_where(bare, c => c is ',' | ';' | '/' | '~' | '\n')
    .map(form => unicode.nfc(unicode.trim(form)))
    .filter(form => not letters.read(form).is_empty())
}
