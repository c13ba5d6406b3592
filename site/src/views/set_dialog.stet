// One set, with every verdict between its words.
import widgets/dialog
import ../rules/study { Pair }
import ../state/current
import ../state/desk
import ../state/screens
import ./forms { ListedForm }

// `word` is any of the set's words. Another tab may have taken it out of its set.
pub view SetDialog(word: Int) {
  <dialog.Dialog aria-label="A set and its verdicts" on.close={screens.close_dialog()}>
    <div class="stack">
      if current.cognates.set_of(word) is some(name) {
        <Contents ids={current.cognates.sets[name]}/>
      } else {
        <p>"These words are no longer a set."</p>
      }
      <footer><button on.click={screens.close_dialog()}>"Close"</button></footer>
    </div>
  </dialog.Dialog>
}

view Contents(ids: [Int]) {
  live pairs = current.cognates.verdicts_within(ids[0], current.study)
    .sorted_by(pair => not current.cognates.conflicts.has(pair))

  <h2 tabindex="-1" autofocus>"‘{forms.meanings_of(ids)}’"</h2>
  <ul class="members">
    for id in ids {
      <li>
        <span class="large"><ListedForm id={id}/></span>" "<small>{forms.language_of(id)}</small>
      </li>
    }
  </ul>
  if current.cognates.is_marked(ids[0]) {
    <p class="alert danger">
      "This set has a conflict, since a chain connects words that you ruled unrelated. Open a verdict to change it."
    </p>
  }
  <ul class="set-verdicts">
    for pair in @pairs key pair {
      <li><VerdictRow pair={pair}/></li>
    }
  </ul>
}

view VerdictRow(pair: Pair) {
  verdict = current.study.rulings.get(pair)?.verdict else return

  <button class="plain ruled" on.click={desk.open_among_all(pair)}>
    <span class="what">
      <span><ListedForm id={pair.left}/>" ~ "<ListedForm id={pair.right}/></span>
      <small>"{forms.language_of(pair.left)} and {forms.language_of(pair.right)}"</small>
    </span>
    <span class="badge {if verdict == :related { "success" } else { "danger" }}">
      {verdict.label}
    </span>
  </button>
}
