// Takes a written word apart into its prefix and the sounds of its stem.
import unicode
import ./letters { Letter }
import ./sounds

part older/versions

// Bantu stems change differently at their first consonant and vowel than further on, so
// correspondences are kept apart by place.
pub table Place   | code: Str | title: Str         | is_vowel: Bool {
  first_consonant | "C1"      | "First consonant"  | false
  first_vowel     | "V1"      | "First vowel"      | true
  later_consonant | "C2"      | "Later consonants" | false
  later_vowel     | "V2"      | "Later vowels"     | true
}

pub data Sound { written: Text, plain: Text, place: Place }

// `is_guessed` says that the prefix came from the language's list, and not from a hyphen.
pub data Parts { prefix: Text, is_guessed: Bool, stem: List<Sound> }

// How a language is written. Each sound of several letters is a list of them.
pub data Spelling { prefixes: List<Text>, sounds: List<List<Text>> }

pub const usual_prefixes = "mu mo mʉ ba bə mi me ma mə li di bi be lu lo bu bo ki ku e a i"

// Reading goes from left to right, so nch has to be here for ch to stay whole after the n of nc.
pub const usual_sounds = [
  "kp gb ts dz tʃ dʒ tch dj pf bv ch sh zh gh kw gw ny ŋw ŋm ng'",
  "mb mp mv mf mbv mpf mgb nd nt nz ns nj nc ndz nts ndʒ ntʃ ntch ndj nch nsh nzh",
  "ng nk ngb nkp ngh ngw nkw ŋg ŋk ŋgb ŋkp ŋgh ŋgw ŋkw ŋmgb",
  "tsh kf ɲdʒ ɲɟ ɱv ɱf nʤ ntsh nkf ŋkf",
  letters.vowels.chars.map(vowel => "{vowel}{vowel}").join(" "),
].join(" ")

// Each list has spaces or commas between its items.
pub fn Spelling.new(prefixes: Str, sounds: Str) -> Spelling {
  Spelling {
    prefixes: items_of(prefixes).map(item => joined(letters.read(item)).plain),
    sounds: items_of(sounds).map(item => letters.read(item).map(letter => letter.bare())),
  }
}

fn items_of(list: Str) -> List<Str> { unicode.split_where(list, c => c == ',' or c.is_space()) }

fn is_hyphen(c: Char) -> Bool { c is '-' | '‐' | '‑' | '‒' | '–' | '—' | '\u{2212}' | '=' }

fn cut_at_hyphens(form: Str) -> List<Str> { unicode.split_where(form, is_hyphen) }

fn cut_at_spaces(text: Str) -> List<Str> { unicode.split_where(text, c => c.is_space()) }

pub fn has_hyphen(form: Str) -> Bool { cut_at_hyphens(form).size > 1 }

// As ba-ntu and -tu have, and lamb- hasn't.
pub fn has_hyphen_before_stem(form: Str) -> Bool {
  cut_at_hyphens(form)[1..].any(piece => not letters.read(piece).is_empty())
}

pub fn ends_in_only_hyphen(form: Str) -> Bool {
  cut_at_hyphens(form) is [_, rest] and word_key(rest).is_empty()
}

// Two forms with the same key are the same word, however they are hyphenated, spaced or typed.
pub fn word_key(form: Str) -> Text {
  var spelled = ""
  for c in unicode.words(cut_at_hyphens(unicode.nfd(form)).join("")).join(" ").chars {
    if not unicode.is_default_ignorable(c) {
      spelled.add(letters.plain_form(letters.meant_after(spelled, c)))
    }
  }

  unicode.nfc(spelled)
}

// Two forms of a word are hyphenated alike if these are the same.
pub fn piece_keys(form: Str) -> List<Text> { cut_at_hyphens(form).map(piece => word_key(piece)) }

// Two stems have the same key if they have the same sounds, whatever their tones.
pub fn Parts.stem_key(self) -> Text { @stem.map(sound => sound.plain).join(" ") }

pub fn Parts.written_stem(self) -> Text { @stem.map(sound => sound.written).join("") }

// Two forms that have one of these in common, and a meaning, are a singular and its plural.
pub data NumberedStem { stem_key: Text, number: Char? }

// The 2 of ka2, which keeps it apart from ka. Several digits, as in ka21 or mu3-ka2, are tones.
pub fn number_of(form: Str) -> Char? {
  var digits = 0, last = ' '
  for c in form.chars {
    if c.is_digit() { digits += 1 }
    last = c
  }

  if digits == 1 and last.is_digit() { last } else { none }
}

pub fn Spelling.numbered_stem(self, form: Str) -> NumberedStem {
  NumberedStem { stem_key: @take_apart(form).stem_key(), number: number_of(form) }
}

// A hyphen says where the stem begins. Without one, the longest listed prefix is set aside.
pub fn Spelling.take_apart(self, form: Str) -> Parts {
  claim result.is_cut_from(@whole_sounds(form))
  claim is_placed(result.stem)

  pieces = @pieces_of(form)
  if pieces.size == 1 { return @with_guessed_prefix(pieces[0]) }
  with_stem_from(first_piece_of_stem(pieces), pieces)
}

fn Spelling.with_guessed_prefix(self, word: [Letter]) -> Parts {
  size = @guess_prefix_size(word)
  parts_of(word[..size], word[size..], size > 0)
}

fn with_stem_from(start: Size, pieces: [List<Letter>]) -> Parts {
  parts_of(
    pieces[..start].flat_map(piece => piece),
    pieces[start..].flat_map(piece => piece),
    false,
  )
}

// A form's sounds, from its first to its last. Only a hyphen or a space comes between two letters
// that `sounds.find` would have joined.
pub spec fn Spelling.whole_sounds(self, form: Str) -> [Letter] {
  cut_at_hyphens(form).flat_map(piece => @whole_sounds_in(piece))
}

spec fn Spelling.whole_sounds_in(self, piece: Str) -> [Letter] {
  opaque
  cut_at_spaces(piece).flat_map(word => @grouped(letters.read(word)))
}

// The stem is the last of those sounds, each as it was, and the prefix is all the rest.
pub spec fn Parts.is_cut_from(self, whole: [Letter]) -> Bool {
  cut = whole.size - @stem.size
  cut >= 0
    and @prefix == whole[..cut].map(sound => sound.written).join("")
    and every i, sound in @stem {
      sound.written == whole[cut + i].written and sound.plain == whole[cut + i].plain
    }
}

// A vowel has a vowel's place, and the first places end with the stem's first vowel.
pub spec fn is_placed(stem: [Sound]) -> Bool {
  every i, sound in stem {
    sound.place.is_vowel == letters.is_vowel(sound.plain)
      and (sound.place is :later_consonant | :later_vowel)
        == any j in 0..i { stem[j].place.is_vowel }
  }
}

fn Spelling.pieces_of(self, form: Str) -> List<List<Letter>> {
  claim result.flat_map(piece => piece) == @whole_sounds(form)

  texts = cut_at_hyphens(form)
  pieces = texts.map(piece => @sounds_of(piece))
  proof flat_map_same(pieces, piece => piece, texts, piece => @whole_sounds_in(piece))
  pieces
}

// A form that begins with a hyphen has no prefix. The last vowel of ku-f-a is a verb's ending, but
// that of mu-a is its stem.
fn first_piece_of_stem(pieces: [List<Letter>]) -> Size {
  if pieces[0].is_empty() { return 0 }
  last = pieces.size - 1
  has_ending = last > 1 and pieces[last] is [only] and letters.is_vowel(only.plain)
  longest_after_first(if has_ending { pieces[..last] } else { pieces })
}

// A tie goes to the later piece, as in a-ma-tu. A form such as lamb- has none, and so no prefix.
fn longest_after_first(pieces: [List<Letter>]) -> Size {
  var start: Size = 0, longest: Size = 1
  for i in 1..pieces.size {
    if pieces[i].size >= longest { (start, longest) = (i, pieces[i].size) }
  }

  start
}

// Each sound is returned as if it were one letter. No sound reaches across a space.
fn Spelling.sounds_of(self, text: Str) -> List<Letter> {
  claim result == @whole_sounds_in(text)

  cut_at_spaces(text).flat_map(word => @grouped(letters.read(word)))
}

fn Spelling.grouped(self, word: [Letter]) -> List<Letter> {
  spec listed = sounds.find(word.map(letter => letter.bare()), @sounds)
  spec spans = sounds.join_tied(listed, word.map(letter => letter.is_tied))
  claim result.size == spans.size
  claim every i, span in spans {
    result[i].written == word[span.start..span.end].map(letter => letter.written).join("")
      and result[i].plain == word[span.start..span.end].map(letter => letter.plain).join("")
  }

  found = sounds.find(word.map(letter => letter.bare()), @sounds)
  sounds.join_tied(found, word.map(letter => letter.is_tied))
    .map(span => joined(word[span.start..span.end]))
}

fn joined(run: [Letter]) -> Letter {
  Letter {
    written: run.map(letter => letter.written).join(""),
    plain: run.map(letter => letter.plain).join(""),
  }
}

// The size is counted in whole sounds, so the prefix m is never taken out of the mb of mbwa. What's
// left has to be a possible stem, with two sounds or more and a vowel.
fn Spelling.guess_prefix_size(self, word: [Letter]) -> Size {
  claim result == 0 or result + 2 <= word.size

  for size in reverse 1..word.size - 1 {
    is_listed = @prefixes.has(joined(word[..size]).plain)
    if is_listed and word[size..].any(sound => letters.is_vowel(sound.plain)) { return size }
  }

  0
}

fn parts_of(prefix: [Letter], stem: [Letter], is_guessed: Bool) -> Parts {
  claim result.is_cut_from(prefix + stem)
  claim is_placed(result.stem)

  var placed = List<Sound>(), has_had_vowel = false
  for sound in stem {
    is_vowel = letters.is_vowel(sound.plain)
    placed.push(Sound {
      written: sound.written,
      plain: sound.plain,
      place: place_of(is_vowel, has_had_vowel),
    })

    has_had_vowel = has_had_vowel or is_vowel
  }

  Parts { prefix: joined(prefix).written, is_guessed, stem: placed }
}

table place_of(is_vowel: Bool, has_had_vowel: Bool) -> Place {
  false | false => :first_consonant
  true  | false => :first_vowel
  false | true  => :later_consonant
  true  | true  => :later_vowel
}
