// Which screen is showing, and which dialog is open over it.
import ../rules/alignment { Match }
import ../rules/evidence { Stems }
import ../rules/vocabulary { Sharing }
import ./notebook { Sides }

pub table Screen  | title: Str {
  judging         | "Queue"
  correspondences | "Correspondences"
  verdicts        | "Verdicts"
  sets            | "Sets"
  words           | "Words"
}

// A count whose pairs are being shown. It's the support for `judged`, or else the table's own
// count.
pub data Inspection { shown: Match, judged: Stems? = none }

// An editor has the id of its word or its language, and a set has the id of any of its words.
pub type Dialog =
  | witnesses(Inspection)
  | word_editor(Int)
  | language_editor(Int)
  | set(Int)
  | meanings(Sides, Sharing)

pub var showing = Screen.judging
pub var dialog: Dialog? = none

pub fn go_to(screen: Screen) { (@showing, @dialog) = (screen, none) }

pub fn open(wanted: Dialog) { @dialog = wanted }

pub fn inspect(shown: Match, judged: Stems? = none) {
  open(:witnesses(Inspection { shown, judged }))
}

pub fn close_dialog() { @dialog = none }
