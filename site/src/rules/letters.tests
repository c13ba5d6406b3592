import ./stems { Spelling }

fn plain(text: Str) -> List<Text> { read(text).map(letter => letter.plain) }

test "tone is shown but not compared" {
  expect plain("Mùtɔ̂") == ["m", "u", "t", "ɔ"]
  expect read("Mùtɔ̂").map(letter => letter.written) == ["M", "ù", "t", "ɔ̂"]
  expect plain("ka21ꜜla˥") == ["k", "a", "l", "a"]
  expect plain("ǹté") == ["n", "t", "e"]
}

test "no tone mark is compared, on a vowel or a nasal" {
  for accent in "\u{300}\u{301}\u{302}\u{304}\u{30b}\u{30c}\u{30f}\u{1dc4}\u{1dc5}\u{1dc6}\u{1dc7}\u{1dc8}\u{1dc9}".chars {
    for bearer in ["a", "m", "n", "ŋ", "ɲ"] { expect plain("{bearer}{accent}") == [bearer] }
  }

  for sign in "ꜛꜜˈˌ˥˩²".chars { expect plain("{sign}ta{sign}la") == ["t", "a", "l", "a"] }
}

test "an accent that isn't tone is part of its letter" {
  expect plain("řśŕ") == ["ř", "ś", "r"]
  expect plain("čã́") == ["č", "ã"]
  expect plain("c\u{30c}a\u{303}") == ["č", "ã"]
}

test "raised letters, length marks and tie bars make one sound, even if none is listed" {
  expect Spelling("", "").take_apart("kʷaːt͡sʰi").stem_key() == "kʷ aː t͡sʰ i"
  expect Spelling("", "").take_apart("k\u{35c}pa").stem_key() == "k\u{35c}p a"
  expect plain("ⁿda") == ["ⁿd", "a"]
}

test "every apostrophe is the same glottal stop" {
  expect plain(each("la’", "laʼ", "laꞌ")) == plain("la'")
  expect plain("la'") == ["l", "a", "'"]
}

test "text with no letter has no letters" {
  expect plain("").is_empty() and plain("?? 12").is_empty()
}

// The IPA's chart, row by row. It leaves out y, which Cameroon's alphabets use for a consonant.
const chart_vowels = "i ɨ ʉ ɯ u  ɪ ʏ ʊ  e ø ɘ ɵ ɤ o  ə  ɛ œ ɜ ɞ ʌ ɔ  æ ɐ  a ɶ ɑ ɒ"

// Older and unofficial signs.
const other_vowels = "ɚ ɝ ᵻ ᵿ ɩ ɷ ʚ ı ᴀ ᴇ ꞷ ɿ ʅ ʮ ʯ ⱥ ɇ υ"

// Each is typed as its first character, and read as its second.
const lookalike_vowels = "ǝə αɑ εɛ ιɩ οo ωɷ аa еe єɛ іi оo әə ԑɛ"

const consonants = [
  "p b t d ʈ ɖ c ɟ k ɡ g q ɢ ʔ ' m ɱ n ɳ ɲ ŋ ɴ ʙ r ʀ ⱱ ɾ ɽ ɸ β f v θ ð s z ʃ ʒ ʂ ʐ ç ʝ x ɣ χ ʁ ħ ʕ",
  "h ɦ ɬ ɮ ʋ ɹ ɻ j ɰ l ɭ ʎ ʟ ɓ ɗ ʄ ɠ ʛ ʍ w ɥ ɕ ʑ y ƴ ẅ",
].join(" ")

test "every vowel is read as one, in capitals too, and its tone is never compared" {
  for entry in "{chart_vowels} {other_vowels} {lookalike_vowels}".words() {
    characters = entry.chars.map(c => "{c}")
    (vowel, meant) = (characters[0], characters[characters.size - 1])
    for tone in ["", "\u{300}", "\u{301}", "\u{302}", "\u{304}", "\u{30c}"] {
      expect plain("{vowel}{tone}") == [meant] and is_vowel(meant)
      expect plain("{unicode.upper(vowel)}{tone}").map(letter => is_vowel(letter)) == [true]
    }
  }
}

test "a vowel is still one when it's long, nasal or marked, or follows a raised letter" {
  for vowel in chart_vowels.words() {
    for marked in ["{vowel}ː", "{vowel}\u{303}", "{vowel}\u{323}", "{vowel}\u{308}", "ˀ{vowel}"] {
      expect plain(marked).map(letter => is_vowel(letter)) == [true]
    }

    expect plain("ˀ{vowel}\u{301}") == ["ˀ{vowel}"]
  }
}

test "no consonant is read as a vowel" {
  for consonant in consonants.words() {
    for marked in ["{consonant}", "ⁿ{consonant}", "ᵊ{consonant}", "{consonant}ᵃ"] {
      expect plain(marked).map(letter => is_vowel(letter)) == [false]
    }
  }
}

fn every_vowel() -> List<Text> {
  "{chart_vowels} {other_vowels} {lookalike_vowels}".words()
    .list()
    .map(entry => Text(unicode.first_graphemes(entry, 1)))
}

test "a long vowel is one sound and isn't the short one, whichever way it's written" {
  spelling = Spelling("", stems.usual_sounds)
  for vowel in every_vowel() {
    short = spelling.take_apart("t{vowel}b").stem_key()
    for length in [vowel, "ː", ":"] {
      long = spelling.take_apart("t{vowel}{length}b")
      expect long.stem.map(sound => sound.written) == ["t", "{vowel}{length}", "b"]
      expect long.stem_key() != short
    }
  }
}

type Accent = bare | high | nasal | nasal_and_high
data Syllable { consonant: u8, vowel: u8, is_capital: Bool, accent: Accent, is_long: Bool }
type Syllables = List<Syllable> where it.size <= 4

table marks(accent: Accent) -> Str {
  :bare           => ""
  :high           => "\u{301}"
  :nasal          => "\u{303}"
  :nasal_and_high => "\u{303}\u{301}"
}

fn Syllable.text(self, after_consonant: Str, length: Str) -> Text {
  (onsets, nuclei) = (consonants.words().list(), every_vowel())
  (onset, nucleus) = (onsets[Int(@consonant) % onsets.size], nuclei[Int(@vowel) % nuclei.size])
  vowel = if @is_capital { unicode.upper(nucleus) } else { nucleus }
  unicode.nfc("{onset}{after_consonant}{vowel}{marks(@accent)}{if @is_long { length } else { "" }}")
}

test "a colon is the length mark after any vowel, and nothing after a consonant" (word: Syllables) {
  typed = word.map(syllable => syllable.text("", ":")).join("")
  meant = word.map(syllable => syllable.text("", "ː")).join("")
  expect plain(typed) == plain(meant) and stems.word_key(typed) == stems.word_key(meant)
  expect read(typed).map(letter => letter.written).join("") == typed
  expect plain(word.map(syllable => syllable.text(":", ":")).join("")) == plain(meant)
}
