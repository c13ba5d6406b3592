// Reads written text as letters. A letter keeps its accents and its raised letters, as in ã or kʷ.
import unicode

// `written` is what the linguist typed. `plain` is what gets compared: it is in lower case, and has
// no tone marks. `is_tied` says that a tie bar joins it to the next letter.
pub data Letter { written: Text, plain: Text, is_tied: Bool = false }

// These are the IPA's vowels, and then its older and unofficial ones. In Cameroon's alphabets y is
// a consonant.
pub const vowels = ["aeiouɛɔəɨʉɪʊɑæøœɤɯʌɐɒʏɘɵɜɞɶ", "ɚɝᵻᵿɩɷʚıᴀᴇꞷɿʅʮʯⱥɇυ"].join("")

const nasals = "mnŋɲ"
const tone_accents = "\u{300}\u{301}\u{302}\u{304}\u{30b}\u{30c}\u{30d}\u{30f}\u{1dc4}\u{1dc5}\u{1dc6}\u{1dc7}\u{1dc8}\u{1dc9}"

// These consonants can carry a tone, as any vowel can.
const sonorants = "mɱnɳɲŋlrɾwy"

// These are written beside a letter for tone or stress, though Unicode calls them letters.
fn is_tone_sign(c: Char) -> Bool {
  c is '\u{2c6}'..='\u{2cf}' | '\u{a717}'..='\u{a71f}' | '\u{a788}'
}

fn is_among(c: Char, characters: Str) -> Bool { characters.contains("{c}") }

// The letter that a plain spelling begins with, without its accents.
pub fn base_of(plain: Str) -> Char? {
  for c in unicode.nfd(plain).chars { return c }
  none
}

// A raised letter may come first, as in ˀa, and doesn't make a vowel into a consonant.
pub fn is_vowel(plain: Str) -> Bool {
  for c in unicode.nfd(plain).chars {
    if unicode.category(c) != :modifier_letter { return is_among(c, vowels) }
  }

  false
}

pub fn is_nasal(plain: Str) -> Bool {
  base_of(plain) is some(c) and (is_among(c, nasals) or is_raised_nasal(c))
}

fn is_raised_nasal(c: Char) -> Bool { c is 'ᵐ' | 'ᶬ' | 'ⁿ' | 'ᶯ' | 'ᶮ' | 'ᵑ' | 'ᶰ' | 'ᴹ' | 'ᴺ' }

pub fn is_apostrophe(c: Char) -> Bool { c is '\'' | '’' | '‘' | 'ʼ' | 'ꞌ' | 'Ꞌ' }

fn is_tie_bar(c: Char) -> Bool { c is '\u{35c}' | '\u{361}' }

// An accent, or a character that isn't seen.
fn takes_no_room(c: Char) -> Bool {
  unicode.mark_category(c) is not none or unicode.is_default_ignorable(c)
}

type Role = base | attached | tone_accent | silent

fn role_of(c: Char) -> Role {
  if is_apostrophe(c) { return :base }
  if is_among(c, tone_accents) { return :tone_accent }
  if is_tone_sign(c) { return :silent }
  if unicode.mark_category(c) is not none { return :attached }
  if unicode.category(c) == :modifier_letter { return :attached }
  if unicode.is_letter(c) { :base } else { :silent }
}

// Cameroon's alphabets write the glottal stop as an apostrophe, and keyboards have several.
pub fn plain_form(c: Char) -> Text {
  if is_apostrophe(c) { "'" } else { "{meant_by(unicode.lower_char(c))}" }
}

// These lookalikes, most of them Greek or Cyrillic, get typed for letters that a keyboard lacks.
fn meant_by(c: Char) -> Char {
  match c {
    'а' => 'a'
    'е' => 'e'
    'і' => 'i'
    'ο' | 'о' => 'o'
    'ε' | 'є' | 'ԑ' => 'ɛ'
    'ǝ' | 'ә' => 'ə'
    'α' => 'ɑ'
    'ι' => 'ɩ'
    'ω' => 'ɷ'
    'ɡ' => 'g'
    'γ' => 'ɣ'
    'η' => 'ŋ'
    else => c
  }
}

// A colon straight after a vowel stands for the length mark, which keyboards lack.
pub fn meant_after(before: Str, c: Char) -> Char {
  if c == ':' and ends_in_vowel(before) { 'ː' } else { c }
}

// The vowel may have accents.
fn ends_in_vowel(text: Str) -> Bool {
  var last = ' '
  for c in text.chars {
    if not takes_no_room(c) { last = c }
  }

  is_vowel(plain_form(last))
}

// Earlier versions of the page lacked these two rules, as older/versions.stet says.
pub data Rules { colon_is_length: Bool = true, raised_nasal_joins_next: Bool = true }

// Digits, other punctuation and tone signs stay in `written`, and are never compared.
pub fn read(text: Str, rules: Rules = Rules {}) -> List<Letter> {
  var letters = List<Letter>(), letter = Letter { written: "", plain: "" }
  var has_base = false
  decomposed = unicode.nfd(text)
  for (at, typed) in unicode.char_indices(decomposed) {
    c = if rules.colon_is_length { meant_after(letter.written, typed) } else { typed }
    role = role_of(c)
    if has_base
        and (role == :base
          or (rules.raised_nasal_joins_next
            and is_raised_nasal(c)
            and leads_to_consonant(decomposed[at..]))) {
      letters.push(composed(letter))
      (letter, has_base) = (Letter { written: "", plain: "" }, false)
    }

    letter.written.push_char(typed)
    if is_compared(c, role, letter.plain) { letter.plain.add(plain_form(c)) }
    has_base = has_base or role == :base
    if has_base and is_tie_bar(c) { letter.is_tied = true }
  }

  if has_base { letters.push(composed(letter)) }
  letters
}

// Whether the raised nasals that `text` begins with are straight before a consonant, as in ᵑᵐgb.
fn leads_to_consonant(text: Str) -> Bool {
  for c in text.chars {
    if is_raised_nasal(c) or takes_no_room(c) { continue }
    return role_of(c) == :base and not is_vowel(plain_form(c))
  }

  false
}

fn is_compared(c: Char, role: Role, so_far: Str) -> Bool {
  match role {
    :base | :attached => true
    :tone_accent => not marks_tone(c, so_far)
    :silent => false
  }
}

// The accent of č or ś is part of the letter, and so is that of the flap ř.
fn marks_tone(accent: Char, so_far: Str) -> Bool {
  (_, letter) = unicode.split_prefix_where(so_far, c => is_raised_nasal(c) or is_tie_bar(c))
  base = base_of(letter) else return true
  if letter == "r" and accent == '\u{30c}' { return false }
  is_vowel(letter) or is_among(base, sonorants)
}

fn composed(letter: Letter) -> Letter {
  Letter { ..letter, written: unicode.nfc(letter.written), plain: unicode.nfc(letter.plain) }
}

// A letter without its raised letters, length mark or tie bar, so that the b of mbʷ is still a b.
pub fn Letter.bare(self) -> Text {
  unicode
    .split_where(@plain, c => unicode.category(c) == :modifier_letter or is_tie_bar(c))
    .join("")
}
