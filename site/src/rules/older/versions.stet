// How earlier versions of the page read words. upgrade.stet uses this to open their studies.
//
// There were three, and each also had the ways of those after it.
//
// 1. Before lookalikes. A lookalike such as ε was a letter of its own, and some marks of tone were
//    compared. A study doesn't record this, but the keys that it saved with its verdicts show it.
// 2. Before colons. A colon was ignored, and so ta:b was t a b.
// 3. Before whole stems. A raised nasal went with the letter before it, as in t aᵐ b a. Tied
//    letters were one letter before the list of sounds was matched, as in n d͡ʒ a m. With several
//    hyphens, the longest piece after the first always began the stem, so that of ku-f-a was a.
//
// They also cut a meaning at a semicolon inside parentheses. Such a meaning is left in its parts.
part of stems

pub type OlderVersion = before_colons | before_whole_stems

// A study's two flags say which version saved it. It's none for the present one.
pub table older_version(reads_colons: Bool, reads_whole_stems: Bool) -> OlderVersion? {
  false | _     => :before_colons
  true  | false => :before_whole_stems
  true  | true  => none
}

pub type OlderSpelling { version: OlderVersion, spelling: Spelling }

pub fn OlderSpelling.new(version: OlderVersion, prefixes: Str, sounds: Str) -> OlderSpelling {
  spelling = Spelling {
    prefixes: items_of(prefixes).map(item => joined(version.letters_of(item)).plain),
    sounds: items_of(sounds).map(item => version.letters_of(item).map(letter => letter.bare())),
  }

  OlderSpelling { version, spelling }
}

pub fn OlderSpelling.take_apart(self, form: Str) -> Parts {
  pieces = cut_at_hyphens(form).map(piece => @sounds_of(piece))
  if pieces is [word] {
    @spelling.with_guessed_prefix(word)
  } else {
    with_stem_from(longest_after_first(pieces), pieces)
  }
}

fn OlderSpelling.sounds_of(self, piece: Str) -> List<Letter> {
  cut_at_spaces(piece).flat_map(word => @spelling.grouped(@version.letters_of(word)))
}

fn OlderVersion.letters_of(self, text: Str) -> List<Letter> {
  rules = letters.Rules { colon_is_length: self != :before_colons, raised_nasal_joins_next: false }
  with_tied_as_one(letters.read(text, rules: rules))
}

fn with_tied_as_one(word: [Letter]) -> List<Letter> {
  var whole = List<Letter>(), start: Size = 0
  for i, letter in word {
    if letter.is_tied and i + 1 < word.size { continue }
    whole.push(joined(word[start..i + 1]))
    start = i + 1
  }

  whole
}

// Finds the keys from before lookalikes, and gives each with its letters as they're now read.
pub fn respelled_keys(keys: [Text]) -> Map<Text, Text> {
  var present = Map<Text, Text>(), respelled = Map<Text, Text>()
  for key in keys {
    // Every study comes through here, so this skips what it can, and reads each sound only once.
    if key.is_ascii() { continue }
    old_sounds = key.split(' ').list()
    for sound in old_sounds {
      if not present.has(sound) { present[sound] = joined(letters.read(sound)).plain }
    }

    if old_sounds.any(sound => present[sound] != sound) {
      respelled[key] = old_sounds.map(sound => present[sound]).join(" ")
    }
  }

  respelled
}
