// The controls of the practice family, and the dialog that reveals its history.
import icons { Icon }
import widgets/dialog
import widgets/toasts
import ../invented/marks { MarkedLaw, Mistake }
import ../rules/stems { Place }
import ../state/commands
import ../state/current
import ../state/desk
import ../state/notebook { Sides }
import ../state/saved
import ./forms { Forms }

fn invent_another() {
  commands.invent(Random.below(1_000_000_000))
  toasts.show("Here is a new family. Undo brings back the last one.")
}

pub view PracticeButtons() {
  var is_revealing = false

  if not saved.book.is_practising { return }
  <div class="row" style.--gap="0.25rem">
    if current.sides is some(sides) {
      <button class="ghost" aria-label="True history" on.click={@is_revealing = true}>
        <Icon name={icons.scroll_text}/><span class="wide-only">"True history"</span>
      </button>
      if @is_revealing {
        <TrueHistory sides={sides} on.close={@is_revealing = false}/>
      }
    }
    <button class="ghost" aria-label="Invent another" on.click={invent_another()}>
      <Icon name={icons.dices}/><span class="wide-only">"Invent another"</span>
    </button>
  </div>
}

view TrueHistory(sides: Sides, on.close) {
  live marked = marks.of(
    saved.book.practice.history, current.comparison, current.lexicon, sides.left, sides.right,
  )
  var shows_laws = false

  <dialog.Dialog class="roomy" aria-label="The true history" on.close={on.close()}>
    <div class="stack">
      <h2>"What really happened to {current.left_name} and {current.right_name}"</h2>
      <dl class="stats">
        <div>
          <dt>"Verdicts right"</dt>
          <dd>"{@marked.right} of {@marked.right + @marked.mistakes.size}"</dd>
        </div>
        <div>
          <dt>"Relatives found"</dt><dd>"{@marked.relatives_found} of {@marked.relatives}"</dd>
        </div>
        <div>
          <dt>"Sound laws found"</dt>
          <dd>"{@marked.laws.count(law => law.is_found)} of {@marked.laws.size}"</dd>
        </div>
      </dl>
      if not @marked.mistakes.is_empty() {
        <h3>"Worth another look"</h3>
        <ul class="mistakes">
          for mistake in @marked.mistakes {
            <MistakeRow
              mistake={mistake}
              on.open={
                desk.open(mistake.pair)
                on.close()
              }
            />
          }
        </ul>
      }
      <h3>"The ancestor's sounds, and what they became"</h3>
      for place in Place.all {
        <Laws
          place={place}
          laws={@marked.laws.filter(law => law.shown.place == place)}
          shows_all={@shows_laws}
        />
      }
      <footer>
        <label>
          <input type="checkbox" checked={edit @shows_laws}/>"Show the laws that I haven't found"
        </label>
        <button on.click={on.close()}>"Close"</button>
      </footer>
    </div>
  </dialog.Dialog>
}

view MistakeRow(mistake: Mistake, on.open) {
  <li>
    <button class="link large" on.click={on.open()}><Forms pair={mistake.pair}/></button>
    " is {mistake.truth.name}, and you ruled it {mistake.given.name}."
  </li>
}

view Laws(place: Place, laws: [MarkedLaw], shows_all: Bool) {
  <div class="laws">
    <abbr title={place.title}>{place.code}</abbr>
    <div>
      for law in laws key law.ancestor {
        <span class="law" class.found={law.is_found}>
          if law.is_found or shows_all { "*{law.ancestor} → {law.shown.label()}" } else { "?" }
        </span>
      }
    </div>
  </div>
}
