// Says that a verdict has caused a conflict. It's a toast, since on a phone the outcome is out of
// sight, and it stays until it's answered.
import widgets/toasts
import ../state/conflicts
import ../state/current
import ../state/screens
import ./forms

pub view ConflictNotice() {
  // It waits while a dialog is open, since its button would close an editor unasked.
  task tell {
    run while not conflicts.unseen.is_empty() and screens.dialog is none
    restart on conflicts.unseen

    words = conflicts.unseen.map(pair => pair.left)
    is_wanted = await toasts.show_with_button(
      sentence_for(words),
      "Open the set",
      kind: :warning,
      duration: 0s,
    )
    conflicts.mark_seen()
    if is_wanted { screens.open(:set(words[0])) }
  }
}

fn sentence_for(words: [Int]) -> Text {
  sets = Set.of(words.filter_map(word => current.cognates.set_of(word)))
  titles = sets.map(name => "‘{forms.meanings_of(current.cognates.sets[name])}’")
  "Conflict in {titles.join(" and ")}: a chain connects words that you ruled unrelated."
}
