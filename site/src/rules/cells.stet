// Reads the meanings or the words in one cell of a list, or in one field of an editor.
import unicode
import ./letters
import ./stems

// A cell that's just n/a is empty.
pub fn tidied(cell: Str) -> Text {
  if says_missing(cell) { "" } else { unicode.trim(cell) }
}

fn says_missing(cell: Str) -> Bool { unicode.trim(cell).equals_no_case_ascii("n/a") }

pub fn meanings_in(cell: Str) -> List<Text> {
  with_notes_whole(unicode.split_where(cell, c => c == ';').map(piece => Text(piece)))
    .map(meaning => Text(unicode.trim(meaning)))
    .filter(meaning => not meaning.is_empty())
}

// A cell may have several forms, and notes. A dash, a question mark or n/a is no form.
pub fn forms_in(cell: Str) -> List<Text> {
  bare = without_notes(cell)
  if says_missing(bare) { return [] }
  unicode
    .split_where(bare, c => c is ',' | ';' | '/' | '~' | '\n')
    .map(form => unicode.nfc(unicode.trim(form)))
    .filter(form => not letters.read(form).is_empty())
}

pub data Words { forms: List<Text> = [], bare_prefixes: List<Text> = [] }

// The mu- of mu-/ba-ntu is a bare prefix. But lamb-/lemb- is two words, since neither marks a stem.
pub fn words_in(cell: Str) -> Words {
  forms = forms_in(cell)
  marks_a_stem = forms.any(form => stems.has_hyphen_before_stem(form))
  var words = Words {}
  for form in take forms {
    is_bare = marks_a_stem and stems.ends_in_only_hyphen(form)
    if is_bare { words.bare_prefixes.push(form) } else { words.forms.push(form) }
  }

  words
}

// A note is in parentheses, and has the bytes from `start` up to `end`. One that's never closed has
// no end. Among words it takes the rest of its cell, but it holds no meanings or cells together.
data Note { start: Size, end: Size? = none }

// They're in order. A note that's inside a closed one is only a part of that.
fn notes_in(text: Str) -> List<Note> {
  // `open` has the place in `notes` of each that hasn't been closed yet.
  var notes = List<Note>(), open = List<Size>()
  for at, byte in text.bytes {
    if byte == '(' {
      open.push(notes.size)
      notes.push(Note { start: at })
    } else if byte == ')' and open.pop() is some(place) {
      notes.truncate(place + 1)
      notes[place].end = at + 1
    }
  }

  notes
}

fn without_notes(cell: Str) -> Text {
  var kept = "", from: Size = 0
  for note in notes_in(cell) {
    kept.add(cell[from..note.start])
    from = note.end else return kept
  }

  kept + cell[from..]
}

// The pieces were cut at semicolons. This puts back each one that was inside a closed note.
pub fn with_notes_whole(pieces: [Text]) -> List<Text> {
  text = pieces.join(";")
  closed = notes_in(text).filter(note => note.end is not none)
  var whole = List<Text>(), start: Size = 0, end: Size = 0
  for piece in pieces {
    end += piece.size
    if not is_inside(closed, end) {
      whole.push(text[start..end])
      start = end + 1
    }

    end += 1
  }

  whole
}

fn is_inside(closed: [Note], at: Size) -> Bool {
  begun = closed[..closed.partition_point(note => note.start < at)]
  begun.last()?.end is some(end) and at < end
}
