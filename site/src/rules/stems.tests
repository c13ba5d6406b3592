import ./examples { one_of }

// Writes a form as "prefix|s t e m".
fn shown(form: Str, prefixes: Str = usual_prefixes, known: Str = usual_sounds) -> Text {
  parts = Spelling(prefixes, known).take_apart(form)
  "{parts.prefix}|{parts.stem.map(sound => sound.written).join(" ")}"
}

test "a hyphen says where the stem begins" {
  expect shown("mu-ŋgwàndà") == "mu|ŋgw à nd à"
  expect shown("tu-bala") == "tu|b a l a"
  expect shown("-bala") == "|b a l a"
  expect shown("bala-") == "|b a l a"
  expect shown("mu-a") == "mu|a"
}

test "so does a dash from a word processor, or a clitic's equals sign" {
  expect shown("tu{each("‐", "‑", "–", "=")}bala") == "tu|b a l a"
}

test "with several hyphens, the stem begins at the longest piece" {
  expect shown("a-ma-tu") == "ama|t u"
  expect shown("ku-lamb-a") == "ku|l a mb a"
}

test "a last piece of one vowel doesn't begin the stem, if there are several hyphens" {
  expect shown("ku-f-a") == "ku|f a" and shown("ku-f-áa") == "ku|f áa"
  expect shown("u-mw-ana") == "umw|a n a" and shown("a-ma-n") == "a|m a n"
  expect shown("lamb-a") == "lamb|a" and shown("li-som-ele") == "lisom|e l e"
}

test "a word that begins with a hyphen has no prefix" {
  expect shown("-p-a") == "|p a"
  expect shown("-bon-ana") == "|b o n a n a" and shown("*-bon-ana") == "|b o n a n a"
  expect shown("-lamb-a") == "|l a mb a"
}

test "without a hyphen, the longest listed prefix is set aside" {
  expect shown("mùtɔ", prefixes: "m, mu-") == "mù|t ɔ"
  expect shown("tondo") == "|t o nd o"
  expect Spelling("mu", "").take_apart("mutɔ").is_guessed
  expect not Spelling("mu", "").take_apart("mu-tɔ").is_guessed
}

test "a guessed prefix leaves a possible stem" {
  expect shown("mua") == "|m u a"
  expect shown("malk") == "|m a l k"
  expect shown("ba") == "|b a"
}

test "a guessed prefix never cuts a sound, but a hyphen may" {
  expect shown("mbwa", prefixes: "m") == "|mb w a"
  expect shown("muuna") == "|m uu n a"
  expect shown("mbwa", prefixes: "m", known: "") == "m|b w a"
  expect shown("m-bwa") == "m|b w a"
}

test "a sound stays whole under its tone marks, and stops at a space" {
  expect shown("-ǹdáàp") == "|ǹd áà p"
  expect shown("-tan go") == "|t a n g o"
}

test "a raised letter doesn't break up the sound that it follows" {
  expect shown("-ŋgʷatsʰi") == "|ŋgʷ a tsʰ i"
}

test "each usual sound stays whole" {
  for sound in usual_sounds.words() { expect shown("-l{sound}l") == "|l {sound} l" }
}

test "a nasal doesn't take the first letter of a usual sound" {
  for sound in ["nch", "nsh", "mbv", "mpf", "ŋgb", "nkw", "ntch"] {
    expect shown("-a{sound}a") == "|a {sound} a"
  }
}

test "each sound knows its place" {
  stem = Spelling("", "nd").take_apart("bwandika").stem
  expect stem.map(sound => sound.place.code) == ["C1", "C1", "V1", "C2", "V2", "C2", "V2"]
}

test "a central vowel has a vowel's place" {
  stem = Spelling("", "").take_apart(each("tɜb", "tɵb", "tɘb")).stem
  expect stem.map(sound => sound.place.code) == ["C1", "V1", "C2"]
}

test "hyphens and capitals don't make another word, but tone does" {
  expect word_key("Mu-tí") == word_key("muti\u{301}")
  expect word_key("mutí") != word_key("mutì")
  expect word_key("tan go") != word_key("tango") and word_key("ka") != word_key("ka2")
}

type Piece = m | b | u | a | ng | w | hyphen

test "no letter is lost or invented" (pieces: List<Piece>) {
  form = pieces.map(piece => if piece == :hyphen { "-" } else { piece.name }).join("")
  expect shown(form).replace("|", "").replace(" ", "") == form.replace("-", "")
}

type Key = m | b | n | g | w | u | a | hyphen | space
data Stroke { pressed: Key, has_tone: Bool }
type Strokes = List<Stroke> where it.size <= 12

const model_sounds: List<Text> = ["ngw", "mb", "ng", "gw", "aa", "bw"]
const model_prefixes: List<Text> = ["m", "mu", "a", "mba", "n"]

fn Stroke.text(self) -> Text {
  match @pressed {
    :hyphen => "-"
    :space => " "
    :m | :n | :u | :a if @has_tone => unicode.nfc("{@pressed.name}\u{301}")
    else => @pressed.name
  }
}

fn typed(strokes: [Stroke]) -> Text { strokes.map(stroke => stroke.text()).join("") }

fn without_tones(text: Str) -> Text { unicode.nfd(text).replace("\u{301}", "") }

// The sounds between one hyphen and the next, found by trying three keys, then two, then one.
fn model_pieces(strokes: [Stroke]) -> List<List<Text>> {
  var pieces: List<List<Text>> = [[]], at = 0
  while at < strokes.size {
    var size = min(3, strokes.size - at)
    while size > 1 and not model_sounds.has(without_tones(typed(strokes[at..at + size]))) {
      size -= 1
    }

    match strokes[at].pressed {
      :hyphen => pieces.push([])
      :space => {}
      else => pieces[pieces.size - 1].push(typed(strokes[at..at + size]))
    }

    at += size
  }

  pieces
}

// How many sounds README.md's rules on prefixes set aside.
fn model_prefix_size(pieces: [List<Text>]) -> Int {
  if pieces is [word] {
    var size = 0
    for cut in 1..word.size - 1 {
      rest = without_tones(word[cut..].join(""))
      is_listed = model_prefixes.has(without_tones(word[..cut].join("")))
      if is_listed and (rest.has('a') or rest.has('u')) { size = cut }
    }

    return size
  }

  if pieces[0].is_empty() { return 0 }
  ends_in_one_vowel = pieces[pieces.size - 1] is [only] and without_tones(only) is "a" | "aa" | "u"
  possible = if pieces.size > 2 and ends_in_one_vowel { pieces[..pieces.size - 1] } else { pieces }
  longest = possible[1..].map(piece => piece.size).max() else 0
  start = possible.find_last_where(piece => piece.size == longest) else 0
  if longest == 0 { 0 } else { pieces[..start].sum(piece => piece.size) }
}

test "a form is grouped into sounds, and cut, as a plain model does it" (strokes: Strokes) {
  pieces = model_pieces(strokes)
  (whole, cut) = (pieces.flat_map(piece => piece), model_prefix_size(pieces))
  parts = Spelling(model_prefixes.join(" "), model_sounds.join(",")).take_apart(typed(strokes))
  expect parts.prefix == whole[..cut].join("")
  expect parts.stem.map(sound => sound.written) == whole[cut..]
  expect parts.stem_key() == without_tones(whole[cut..].join(" "))
}

test "a root is in the stem, with a prefix or without, whichever vowel ends the verb" (
  strokes: Strokes,
) {
  root = "f{typed(strokes.filter(stroke => stroke.pressed != :hyphen))}"
  for vowel in ["a", "ɛ́", "iː", "uu"] {
    whole = shown("-{root} {vowel}")
    expect shown("-{root}-{vowel}") == whole and shown("ku-{root}-{vowel}") == "ku{whole}"
  }
}

test "nothing is set aside from any text that begins with a hyphen" (strokes: Strokes, text: Text) {
  expect Spelling(usual_prefixes, usual_sounds).take_apart("-{typed(strokes)}{text}").prefix == ""
}

test "any text can be taken apart" (form: Text) { _ = shown(form) }

// Each row has the ways that one letter or sign gets typed, with the right one first.
const typings: List<Text> = [
  "ɛ Ɛ ε є ԑ", "ə Ə ǝ Ǝ ә", "a а", "e е", "i і", "o ο о", "ɑ α", "ɩ ι", "ɷ ω", "ŋ Ŋ η", "ɣ γ",
  "g ɡ", "' ’ ‘ ʼ ꞌ Ꞌ", "- ‐ ‑ ‒ – — \u{2212}", "t",
]

data Typing { letter: u8, way: u8, is_doubled: Bool, has_tone: Bool }
type Typings = List<Typing> where it.size <= 6

fn Typing.text(self, way: Int) -> Text {
  ways = typings[Int(@letter) % typings.size].words().list()
  chosen = ways[way % ways.size]
  tone = if @has_tone and letters.is_vowel(ways[0]) { "\u{301}" } else { "" }
  unicode.nfc("{chosen}{tone}{if @is_doubled { chosen } else { "" }}")
}

fn expect_read_alike(form: Str, right: Str) {
  spelling = Spelling(usual_prefixes, usual_sounds)
  expect word_key(form) == word_key(right)
  expect spelling.take_apart(form).stem.map(sound => (sound.plain, sound.place))
    == spelling.take_apart(right).stem.map(sound => (sound.plain, sound.place))
}

test "each way to type a letter is read as that letter" {
  for row in typings {
    ways = row.words().list()
    for way in ways {
      expect_read_alike("ku{way}{way}gu", "ku{ways[0]}{ways[0]}gu")
    }
  }

  expect Set.of(typings.map(row => word_key("ku{row.words().list()[0]}"))).size == typings.size
}

test "a word has the same key and the same stem, whichever keyboard typed it" (word: Typings) {
  expect_read_alike(
    word.map(typing => typing.text(Int(typing.way))).join(""),
    word.map(typing => typing.text(0)).join(""),
  )
}

// Any vowel, nasal, liquid or glide can carry an accent for tone.
const tone_bearers = "a ɛ ʉ ã m ɱ n ɳ ɲ ŋ l r ɾ w y"
const tone_accents = "\u{300}\u{301}\u{302}\u{304}\u{30b}\u{30c}\u{30d}\u{30f}\u{1dc4}\u{1dc7}"

// Unicode's runs of signs for tone and stress, which stand beside any letter.
fn tone_signs() -> List<Text> {
  runs = [(0x2c6, 0x2cf), (0x2e5, 0x2eb), (0xa700, 0xa71f), (0xa788, 0xa788)]
  var signs = List<Text>()
  for (first, last) in runs {
    for code in first..=last { signs.push("{Char(code)}") }
  }

  signs
}

data Toned { letter: u8, accent: u8?, sign: u8? }
type TonedWord = List<Toned> where it.size <= 8

test "no way of marking tone changes a word's stem" (word: TonedWord) {
  (bearers, signs) = (tone_bearers.words().list(), tone_signs())
  accents = tone_accents.chars.map(c => "{c}")
  var plain = "ta", toned = "ta"
  for drawn in word {
    letter = bearers[Int(drawn.letter) % bearers.size]
    accent = drawn.accent.map(at => accents[Int(at) % accents.size]) else ""
    sign = drawn.sign.map(at => signs[Int(at) % signs.size]) else ""
    plain.add("{letter}b")

    // The one exception is ř, which is a flap.
    toned.add("{letter}{if letter == "r" and accent == "\u{30c}" { "" } else { accent }}b{sign}")
  }

  spelling = Spelling(usual_prefixes, usual_sounds)
  expect spelling.take_apart(toned).stem_key() == spelling.take_apart(plain).stem_key()
}

test "no sign for tone is compared, before a syllable or after it" {
  for sign in tone_signs() {
    expect Spelling("", "").take_apart("{sign}ta{sign}la{sign}").stem_key() == "t a l a"
  }
}

test "a new language keeps common affricates, their nasals and long vowels whole" {
  expect shown("-tshɑɑ") == "|tsh ɑɑ"
  expect shown("-kfa") == "|kf a"
  expect shown("-ɲdʒu") == "|ɲdʒ u"
  expect shown("-ɱvɪɪ") == "|ɱv ɪɪ"
  for sound in ["ɲɟ", "ɱf", "nʤ", "ntsh", "nkf"] { expect shown("-a{sound}a") == "|a {sound} a" }
}

test "a raised nasal goes with the consonant straight after it, and otherwise stays where it is" {
  expect shown("-taᵐba") == "|t a ᵐb a"
  expect shown("-ᵑgaᵑga") == "|ᵑg a ᵑg a"
  expect shown("-taⁿ") == "|t aⁿ"
  expect shown("-taⁿi") == "|t aⁿ i" and shown("-taⁿ da") == "|t aⁿ d a"
  expect shown("taⁿ-da") == "taⁿ|d a" and shown("-taⁿːda") == "|t aⁿː d a"
}

test "a tie bar doesn't cut a listed sound" {
  for sound in ["nd͡ʒ", "nd͡z", "ŋk͡p", "ŋkp", "t͡ʃ"] { expect shown("-{sound}am") == "|{sound} a m" }
}

test "a new language keeps ŋkf whole" { expect shown("-ŋkfu") == "|ŋkf u" }

const raised_nasals: List<Text> = [
  "ᵐ",
  "ᶬ",
  "ⁿ",
  "ᶯ",
  "ᶮ",
  "ᵑ",
  "ᶰ",
  "ᴹ",
  "ᴺ",
  "ᵑᵐ",
  "ᵑ͡ᵐ",
  "ᵐ\u{301}",
]

const nuclei: List<Text> = ["a", "ɛ́", "uu", "iː", "o:", "ã"]

// `ties` has a bit for each gap between the consonant's letters.
data Syllable { nasal: u8?, consonant: u8, ties: u8, is_rounded: Bool, vowel: u8 }
type Syllables = List<Syllable> where it.size <= 4

fn Syllable.sounds(self) -> List<Text> {
  consonants = "b d g k s l w ɗ {usual_sounds}".words().list().map(it => Text(it))
  consonant = one_of(consonants.filter(it => not letters.is_vowel(it)), @consonant)
    else panic("there are consonants")
  var onset =
    @nasal.map(index => one_of(raised_nasals, index) else panic("there are nasals")) else ""
  for i, letter in consonant.chars.map(c => "{c}") {
    if i > 0 and (@ties >> i) & 1 == 1 {
      onset.add(if @ties > 127 { "\u{35c}" } else { "\u{361}" })
    }

    onset.add(letter)
  }

  if @is_rounded { onset.add("ʷ") }
  [onset, unicode.nfc(one_of(nuclei, @vowel) else panic("there are vowels"))]
}

test "a word is read as the sounds that it was put together from" (word: Syllables) {
  meant = word.flat_map(syllable => syllable.sounds())
  parts = Spelling("", usual_sounds).take_apart(meant.join(""))
  expect parts.stem.map(sound => sound.written) == meant
  expect not parts.stem_key().contains("\u{301}")
}

// Where each sound ends, counted in letters.
fn ends_in(form: Str) -> List<Int> {
  var ends = List<Int>()
  for sound in Spelling("", model_sounds.join(" ")).take_apart(form).stem {
    ends.push((ends.last() else 0) + sound.written.replace("\u{361}", "").char_count())
  }

  ends
}

type Single = m | b | n | g | w | a
type TiedWord = List<(Single, Bool)> where it.size <= 8

test "a tie bar joins the letters under it, and cuts nothing" (word: TiedWord) {
  untied = word.map(((letter, _)) => letter.name).join("")
  tied = word.map(((letter, is_tied)) => "{letter.name}{if is_tied { "\u{361}" } else { "" }}")
  expect ends_in(tied.join(""))
    == ends_in(untied).filter(end => end == word.size or not word[end - 1].1)
}

test "a raised H or L isn't tone, and a doubled nasal vowel is one sound only if it's listed" {
  expect Spelling("", "").take_apart("-TaᴴmEᴸ").stem_key() == "t aᴴ m eᴸ"
  expect shown("-kããl") == "|k ã ã l" and shown("-kããl", known: "ãã") == "|k ãã l"
}
