// How words were taken apart before, which is only needed to upgrade an older study. A raised nasal
// went with the letter before it, tied letters were one letter, and any longest piece began a stem.
part of stems

pub type OlderSpelling { spelling: Spelling }

pub fn OlderSpelling.new(prefixes: Str, sounds: Str) -> OlderSpelling {
  items = unicode.split_where(sounds, c => c == ',' or c.is_space())
  listed = items.map(item => older_letters(item).map(letter => letter.bare()))
  OlderSpelling { spelling: Spelling { ..Spelling(prefixes, ""), sounds: listed } }
}

pub fn OlderSpelling.stem_key(self, form: Str) -> Text {
  pieces = cut_at_hyphens(form)
    .map(piece => cut_at_spaces(piece).flat_map(word => @spelling.grouped(older_letters(word))))

  stem = if pieces is [word] {
    word[@spelling.guess_prefix_size(word)..].list()
  } else {
    pieces[longest_after_first(pieces)..].flat_map(piece => piece)
  }

  stem.map(sound => sound.plain).join(" ")
}

// A full stop is ignored, but it keeps a raised nasal from the next consonant.
fn older_letters(text: Str) -> List<Letter> {
  word = letters.read(
    text.chars.map(c => if letters.is_raised_nasal(c) { "{c}." } else { "{c}" }).join("")
  )
  singles = sounds.find(word.map(letter => letter.plain), [])
  sounds.join_tied(singles, word.map(letter => letter.is_tied))
    .map(span => joined(word[span.start..span.end]))
}
