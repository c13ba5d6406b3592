// Says when two meanings are the same.
import unicode
import ./letters

// Lists from two sources differ in their capitals, their spaces and their apostrophes.
pub fn key(meaning: Str) -> Text {
  spaced = unicode.words(unicode.name_key(meaning)).join(" ")
  unicode.split_where(spaced, is_apostrophe).join("'")
}

// An accent or a prime gets typed for one too.
fn is_apostrophe(c: Char) -> Bool {
  letters.is_apostrophe(c) or c is '`' | '´' | 'ʹ' | 'ʻ' | '‛' | '′' | '＇'
}
