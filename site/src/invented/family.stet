// Invents three languages that descend from one ancestor, with loans, replaced words and changed
// meanings to catch out whoever compares them.
import json { Json }
import random { Rng }
import unicode
import ../rules/alignment
import ../rules/stems { Place }
import ../rules/study { Language, Study, Word }
import ./history { History, Law, Origin }
import ./ingredients { Class }

pub data Family { study: Study, history: History }
pub Family is Json

// The family that a first visit opens with. It has loans near the top of its queue, so a newcomer
// soon sees a verdict come back.
pub const first_seed = 19

// How likely each language is to have changed a sound. The first is the most conservative.
const change_chances = [0.2, 0.6, 0.6]
const replacement_chance = 0.13
const loan_chance = 0.03

// A stem of the ancestor, as the law for each of its four sounds.
data Root { laws: List<Law>, is_high: Bool }

// One language's word for one meaning. It has the sounds that `speaker` would give the root, which
// for a loan isn't the language itself. With no speaker, it has the ancestor's.
data Slot { root: Root, speaker: Size?, is_loan: Bool = false }

data Row { meaning: Text, prefixes: List<Text>, slots: List<Slot> }

type Inventor { rng: Rng, laws: List<Law> = [], used_stems: Set<Text> = Set() }

pub fn invent(seed: Int) -> Family {
  var inventor = Inventor { rng: random.new(seed) }
  for place in Place.all { inventor.add_laws(place) }

  var rows = List<Row>()
  for class in Class.all { rows.append(inventor.inherited_rows(class)) }
  for meaning in ingredients.trade_goods { rows.push(inventor.traded_row(meaning)) }
  for i, (from, to) in ingredients.shifts { inventor.shift(edit rows, from, to, i % 3) }

  rows.sort_by(row => row.meaning[..])
  family_of(inventor.rng.sample(ingredients.names, 3), rows, inventor.laws)
}

fn Inventor.pick(edit self, choices: [Text]) -> Text { choices[@rng.below(choices.size)] }

fn parts_of(list: Str, separator: u8) -> List<Text> {
  list.split(separator).list().map(part => Text(part))
}

fn Inventor.add_laws(edit self, place: Place) {
  for item in ingredients.changes(place).words() {
    forms = parts_of(item, '>')
    var outcomes = List<Text>()
    for language, chance in change_chances {
      if place == :later_vowel {
        outcomes.push(forms[language])
      } else {
        outcomes.push(
          if forms.size > 1 and @rng.chance(chance) { @pick(forms[1..]) } else { forms[0] }
        )
      }
    }

    @laws.push(Law { place, ancestor: forms[0], outcomes })
  }
}

// No two roots differ only in their last vowel, since they would merge where that's lost.
fn Inventor.new_root(edit self) -> Root {
  loop {
    var laws = List<Law>()
    for place in Place.all {
      choices = @laws.filter(law => law.place == place)
      laws.push(choices[@rng.below(choices.size)])
    }

    stem = laws[..3].map(law => law.ancestor).join("")
    if @used_stems.has(stem) { continue }
    @used_stems.add(stem)
    return Root { laws, is_high: @rng.chance(0.5) }
  }
}

fn Inventor.inherited_rows(edit self, class: Class) -> List<Row> {
  var prefixes = List<Text>(), rows = List<Row>()
  for _ in change_chances { prefixes.push(@pick(parts_of(class.prefixes, ' '))) }
  for meaning in parts_of(class.meanings, ',') {
    root = @new_root()
    var slots = List<Slot>()
    for language in 0..change_chances.size {
      if ingredients.shifts.any(((from, to)) => meaning == from or meaning == to) {
        slots.push(Slot { root, speaker: language })
      } else if slots.size > 0
          and slots[0].root.tells_apart(0, language)
          and @rng.chance(loan_chance) {
        slots.push(Slot { ..slots[0], is_loan: true })
      } else {
        slots.push(Slot {
          root: if @rng.chance(replacement_chance) { @new_root() } else { root },
          speaker: language,
        })
      }
    }

    rows.push(Row { meaning, prefixes, slots })
  }

  rows
}

fn Inventor.traded_row(edit self, meaning: Str) -> Row {
  var root = @new_root()
  for _ in 0..10 {
    if root.tells_apart(0, 1) and root.tells_apart(0, 2) and root.tells_apart(1, 2) { break }
    root = @new_root()
  }

  slot = Slot { root, speaker: none, is_loan: true }
  Row { meaning, prefixes: ["", "", ""], slots: [slot, slot, slot] }
}

fn Inventor.shift(edit self, edit rows: List<Row>, from: Str, to: Str, language: Size) {
  source =
    rows.find_where(row => row.meaning == from) else panic("a shift starts at a listed meaning")
  target = rows.find_where(row => row.meaning == to) else panic("a shift ends at a listed meaning")
  rows[target].slots[language] = rows[source].slots[language]
  rows[source].slots[language].root = @new_root()
}

// A loan can only be found out if inheritance would have left the two words different.
fn Root.tells_apart(self, a: Size, b: Size) -> Bool {
  @laws[..3].any(law => law.outcomes[a] != law.outcomes[b])
}

// Even a loan ends as the borrower's own words do, which makes it harder to spot.
fn Slot.stem_in(self, language: Size) -> Text {
  var stem = ""
  for law in @root.laws {
    speaker: Size? = if law.place == :later_vowel { language } else { @speaker }
    sound = if speaker is some(whose) { law.outcomes[whose] } else { law.ancestor }
    if sound == alignment.nothing { continue }
    stem.add(
      if law.place == :first_vowel and @root.is_high { with_high_tone(sound) } else { sound }
    )
  }

  stem
}

fn with_high_tone(vowel: Str) -> Text {
  first = unicode.first_graphemes(vowel, 1)
  unicode.nfc("{first}\u{301}{vowel[first.size..]}")
}

fn family_of(names: [Text], rows: [Row], laws: List<Law>) -> Family {
  var made = Study(), origins = Map<Int, Origin>()
  for name in names {
    _ = made.add_language(Language { name, prefixes: "", sounds: stems.usual_sounds })
  }

  for row in rows {
    for language, slot in row.slots {
      stem = slot.stem_in(language)
      prefix = row.prefixes[language]
      form = if prefix.is_empty() { stem } else { "{prefix}-{stem}" }
      id = made.add_word(Word { language, form, meanings: [row.meaning] })
      origins[id] = Origin {
        root: slot.root.laws.map(law => law.ancestor).join(""),
        is_loan: slot.is_loan,
      }
    }
  }

  Family { study: made, history: History { origins, laws } }
}
