// Reads written text as letters. A letter keeps its accents and its raised letters, as in ã or kʷ.
import unicode

// `written` is what the linguist typed. `plain` is what gets compared: it is in lower case, and has
// no tone marks.
pub data Letter { written: Text, plain: Text }

// These are the IPA's vowels, and then its older and unofficial ones. In Cameroon's alphabets y is
// a consonant.
pub const vowels = ["aeiouɛɔəɨʉɪʊɑæøœɤɯʌɐɒʏɘɵɜɞɶ", "ɚɝᵻᵿɩɷʚıᴀᴇꞷɿʅʮʯⱥɇυ"].join("")

const nasals = "mnŋɲ"
const apostrophes = "'’‘ʼꞌꞋ"
const tie_bars = "\u{35c}\u{361}"
const tone_accents = "\u{300}\u{301}\u{302}\u{304}\u{30b}\u{30c}\u{30d}\u{30f}\u{1dc4}\u{1dc5}\u{1dc6}\u{1dc7}\u{1dc8}\u{1dc9}"

// These consonants can carry a tone, as any vowel can.
const sonorants = "mɱnɳɲŋlrɾwy"

// These are written beside a letter for tone or stress, though Unicode calls them letters.
fn is_tone_sign(c: Char) -> Bool {
  c is '\u{2c6}'..='\u{2cf}' | '\u{a717}'..='\u{a71f}' | '\u{a788}'
}

fn is_among(c: Char, characters: Str) -> Bool { characters.contains("{c}") }

// The letter that a plain spelling begins with, without its accents.
pub fn base_of(plain: Str) -> Char? {
  for c in unicode.nfd(plain).chars { return c }
  none
}

// A raised letter may come first, as in ˀa, and doesn't make a vowel into a consonant.
pub fn is_vowel(plain: Str) -> Bool {
  for c in unicode.nfd(plain).chars {
    if unicode.category(c) != :modifier_letter { return is_among(c, vowels) }
  }

  false
}

pub fn is_nasal(plain: Str) -> Bool { base_of(plain) is some(c) and is_among(c, nasals) }

type Role = base | attached | tone_accent | silent

fn role_of(c: Char) -> Role {
  if is_among(c, apostrophes) { return :base }
  if is_among(c, tone_accents) { return :tone_accent }
  if is_tone_sign(c) { return :silent }
  if unicode.mark_category(c) is not none { return :attached }
  if unicode.category(c) == :modifier_letter { return :attached }
  if unicode.is_letter(c) { :base } else { :silent }
}

// Cameroon's alphabets write the glottal stop as an apostrophe, and keyboards have several.
pub fn plain_form(c: Char) -> Text {
  if is_among(c, apostrophes) { "'" } else { "{meant_by(unicode.lower_char(c))}" }
}

// These lookalikes, most of them Greek or Cyrillic, get typed for letters that a keyboard lacks.
fn meant_by(c: Char) -> Char {
  match c {
    'а' => 'a'
    'е' => 'e'
    'і' => 'i'
    'ο' | 'о' => 'o'
    'ε' | 'є' | 'ԑ' => 'ɛ'
    'ǝ' | 'ә' => 'ə'
    'α' => 'ɑ'
    'ι' => 'ɩ'
    'ω' => 'ɷ'
    'ɡ' => 'g'
    'γ' => 'ɣ'
    'η' => 'ŋ'
    else => c
  }
}

// A colon straight after a vowel stands for the length mark, which keyboards lack.
pub fn meant_after(before: Str, c: Char) -> Char {
  if c == ':' and ends_in_vowel(before) { 'ː' } else { c }
}

// The vowel may have accents.
fn ends_in_vowel(text: Str) -> Bool {
  var last = ' '
  for c in text.chars {
    if unicode.mark_category(c) is none and not unicode.is_default_ignorable(c) { last = c }
  }

  is_vowel(plain_form(last))
}

// Digits, other punctuation and tone signs stay in `written`, and are never compared.
pub fn read(text: Str) -> List<Letter> {
  var letters = List<Letter>(), letter = Letter { written: "", plain: "" }
  var has_base = false, is_tied = false
  for typed in unicode.nfd(text).chars {
    c = meant_after(letter.written, typed)
    role = role_of(c)
    if role == :base and has_base and not is_tied {
      letters.push(composed(letter))
      letter = Letter { written: "", plain: "" }
    }

    letter.written.push_char(typed)
    if is_compared(c, role, letter.plain) { letter.plain.add(plain_form(c)) }
    has_base = has_base or role == :base
    is_tied = is_among(c, tie_bars) or (is_tied and role != :base)
  }

  if has_base { letters.push(composed(letter)) }
  letters
}

fn is_compared(c: Char, role: Role, so_far: Str) -> Bool {
  match role {
    :base | :attached => true
    :tone_accent => not marks_tone(c, so_far)
    :silent => false
  }
}

// The accent of č or ś is part of the letter, and so is that of the flap ř.
fn marks_tone(accent: Char, letter: Str) -> Bool {
  base = base_of(letter) else return true
  if letter == "r" and accent == '\u{30c}' { return false }
  is_vowel(letter) or is_among(base, sonorants)
}

fn composed(letter: Letter) -> Letter {
  Letter { written: unicode.nfc(letter.written), plain: unicode.nfc(letter.plain) }
}

// A letter without its raised letters or its length mark, so that the b of mbʷ is still a b.
pub fn Letter.bare(self) -> Text {
  unicode.split_where(@plain, c => unicode.category(c) == :modifier_letter).join("")
}
