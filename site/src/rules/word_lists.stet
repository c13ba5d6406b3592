// Reads pasted word lists, which have a row for each meaning and a column for each language.
import csv
import unicode
import ./cells

// Anything longer is a note and not a word, and would be slow to align.
pub const longest_form = 40

pub data Listed { form: Text, meanings: List<Text> }
pub data WordList { language: Text, words: List<Listed> = [] }

pub fn WordList.forms(self) -> List<Text> { @words.map(listed => listed.form) }

// Each problem is a sentence about something that was left out.
pub data Reading { lists: List<WordList> = [], problems: List<Text> = [] }

// These leave out the whole paste.
type Unreadable = misquoted(line: Size) | no_languages

pub fn read(pasted: Str) -> Reading {
  read_sheet(pasted) catch unreadable {
    problem = match unreadable {
      :misquoted(line) => "Line {line} can't be read. Check its quotation marks."
      :no_languages =>
        "The first row needs a heading for the meanings, and then each language's name."
    }

    Reading { problems: [problem] }
  }
}

fn read_sheet(pasted: Str) -> Reading {
  if unicode.trim(pasted).is_empty() { return Reading {} }
  separator = if pasted.has('\t') { '\t' } else { csv.guess_separator(pasted) }
  text = csv.repair(pasted, separator, csv.Leniency { quotes: :allow_bare })
  var rows = csv.reader(text, separator)
  heading = next_row(edit rows, separator) else return Reading {}
  if heading.size < 2 { fail Unreadable.no_languages }
  var draft = Draft { columns: heading[1..].map(language => WordList { language }) }
  while next_row(edit rows, separator) is some(row) { draft.add_row(row, rows.line) }
  draft.reading()
}

// The cells of the next row that isn't empty.
fn next_row(edit rows: csv.Reader, separator: u8) -> List<Text>? {
  loop {
    has_row = rows.next() catch error { fail Unreadable.misquoted(error.line) }
    if not has_row { return none }

    // A spreadsheet's cell has no tab, so this is two stray quotes and all that lies between them.
    if rows.row.any(cell => cell.has('\t')) { fail Unreadable.misquoted(rows.line) }
    whole = if separator == ';' { cells.with_notes_whole(rows.row) } else { copy rows.row }
    row = whole.map(cell => cells.tidied(cell))
    if row.any(cell => not cell.is_empty()) { return row }
  }
}

// What the rows under the heading have had so far.
type Draft { columns: List<WordList>, bare_prefixes: Set<Text> = Set(), problems: List<Text> = [] }

fn Draft.add_row(edit self, row: [Text], line: Size) {
  meanings = cells.meanings_in(row[0])
  for column, cell in row[1..] {
    found = cells.words_in(cell)
    @bare_prefixes.extend(found.bare_prefixes)
    for form in take found.forms {
      listed = Listed { form, meanings }
      if @problem_with(listed, column) is some(problem) {
        @problems.push("Line {line}: “{unicode.truncate(form, 24)}” {problem}, and is left out.")
      } else {
        @columns[column].words.push(listed)
      }
    }
  }
}

fn Draft.problem_with(self, listed: Listed, column: Size) -> Text? {
  if (@columns.get(column)?.language else "").is_empty() {
    return "is in a column with no language"
  }

  if listed.meanings.is_empty() { return "has no meaning" }
  if listed.form.char_count() > longest_form { return "is too long for a word" }
  none
}

fn Draft.reading(take self) -> Reading {
  // A list may have a bare prefix in every row, so they share a sentence, and hide no other
  // problem.
  if not @bare_prefixes.is_empty() {
    named = @bare_prefixes.keys().map(prefix => unicode.truncate(prefix, 24)).join(", ")
    @problems.insert(0, "These bare prefixes are left out: {named}.")
  }

  var lists = one_for_each_language(@columns)
  lists.retain(list => not list.words.is_empty())
  Reading { lists, problems: @problems }
}

// Two columns may have one name, as they do for singulars and plurals.
fn one_for_each_language(lists: [WordList]) -> List<WordList> {
  var by_name = Map<Text, WordList>()
  for list in lists {
    key = unicode.name_key(list.language)
    by_name.get_or_insert(key, WordList { language: list.language }).words.extend(list.words)
  }

  by_name.values()
}
