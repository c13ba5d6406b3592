// Drawn meanings, followed from the paste to the queue and the grid.
import ./cells
import ./examples { cognates_of, from_csv_rows, lexicon_of, preview }
import ./proposals
import ./vocabulary

const spaces: List<Text> = [" ", "  ", "\u{a0}", "\u{202f}", " \u{a0}", "\u{2009}", "\u{3000}"]
const apostrophes: List<Text> = ["'", "’", "‘", "ʼ", "ꞌ", "ʻ", "`", "´", "′"]

// What comes between two words of a meaning.
type Joint = space | apostrophe | hyphen | nothing
data Typing { joint: Joint, way: u8, other_way: u8 }
type Typings = List<Typing> where it.size <= 3

fn typed(joint: Joint, way: u8) -> Text {
  word = if way > 127 { "ÉT" } else { "ét" }
  match joint {
    :space => "{spaces[Int(way) % spaces.size]}{word}"
    :apostrophe => "{apostrophes[Int(way) % apostrophes.size]}{word}"
    :hyphen => "-{word}"
    :nothing => word
  }
}

// Ama has a singular under `meaning`, and Bele and Ama's plural have `other`.
fn expect_sameness(meaning: Str, other: Str, is_same: Bool) {
  made = from_csv_rows(["{meaning},mu-ka,", "{other},mi-ka,-ga"], languages: "Ama,Bele")
  expect made.words.values().map(word => word.meaning())
    == if is_same { [meaning, other] } else { [meaning, other, other] }

  apart = from_csv_rows(["{meaning},-ka,", "{other},,-ga"], languages: "Ama,Bele")
  expect proposals.by_meaning(lexicon_of(apart)).size == if is_same { 1 } else { 0 }
  expect vocabulary.grid(apart, cognates_of(apart))[0].meanings.size == if is_same { 1 } else { 0 }
}

test "a meaning is the same however its capitals, spaces and apostrophes are typed" (
  typings: Typings,
) {
  expect_sameness(
    "go{typings.map(it => typed(it.joint, it.way)).join("")}",
    "go{typings.map(it => typed(it.joint, it.other_way)).join("")}",
    true,
  )
}

test "any other difference makes another meaning" (way: u8) {
  (joint, other) = (each(Joint.all), each(Joint.all))
  expect_sameness("go{typed(joint, way)}", "go{typed(other, way)}", joint == other)
  expect_sameness("go{typed(joint, 0)}", "go{typed(joint, 0).replace("é", "e")}", false)
}

table Note    | text: Str {
  absent      | ""
  plain       | " (old)"
  parted      | " (older; of a man)"
  nested      | " (dry (cut; split); old) one"
  two         | "(a;b;c) (d; e)"
  only_closed | " a)"
}

type Notes = List<Note> where 1 <= it.size <= 4

test "a cell is read as the meanings that it was put together from" (notes: Notes) {
  meant = List.filled_by(notes.size, i => "thing {i}{notes[i].text}")
  expect cells.meanings_in(meant.join("; ")) == meant
  for separator in ["\t", ",", ";"] {
    cell = if separator == ";" and meant.size > 1 {
      "\"{meant.join(";")}\""
    } else {
      meant.join(";")
    }

    rows = [["meaning", "Ama", "Bele"], [cell, "-tam (old; rare)", "-lam"]]
    reading = preview(rows.map(row => row.join(separator)).join("\n"))
    expect reading.problems.is_empty()
    expect reading.lists.flat_map(list => list.words).map(word => (word.form, word.meanings))
      == [("-tam", meant), ("-lam", meant)]
  }
}
