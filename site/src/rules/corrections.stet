// Checks a change to a word or a language. Each function returns what's wrong, as a sentence.
import unicode
import ./cells
import ./stems
import ./study { Study }
import ./word_lists { longest_form }

pub fn problem_with_word(study: Study, id: Int, form: Str, meanings: Str) -> Text? {
  word = study.words.get(id) else return "This word has been removed."
  [only] = cells.forms_in(form) else return "Write one word."
  if only.char_count() > longest_form { return "A word can have up to {longest_form} characters." }
  if cells.meanings_in(meanings).is_empty() { return "Give it a meaning." }

  // Two copies of a word could be counted twice, or one of them counted though the other is a loan.
  key = stems.word_key(only)
  language = study.languages.get(word.language) else return "This word has no language."
  spelling = language.spelling()
  advice = "To keep two words apart, number one, as in {only}2."
  for other_id, other in study.words {
    if other_id == id or other.language != word.language { continue }
    if stems.word_key(other.form) == key { return "That word is already listed. {advice}" }
    if key != stems.word_key(word.form) and other.has_plural(only, spelling) {
      return "That word is already listed, as a form of {other.form}. {advice}"
    }
  }

  none
}

pub fn problem_with_name(study: Study, id: Int, name: Str) -> Text? {
  if unicode.trim(name).is_empty() { return "Give the language a name." }
  if (study.language_named(name) else id) != id { return "Another language has that name." }
  none
}
