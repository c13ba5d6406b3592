// The accepted pairs behind one count.
import widgets/dialog
import ../rules/alignment { Match }
import ../rules/evidence { Witness }
import ../rules/roots
import ../rules/tallies
import ../state/current
import ../state/desk
import ../state/screens { Inspection }
import ./forms { Forms }

pub view Witnesses(inspected: Inspection) {
  live all = current.comparison.table.behind(inspected.shown)
  live counted = if inspected.judged is some(judged) {
    current.comparison.table.supporters(inspected.shown, judged)
  } else {
    @all
  }

  live root_count = roots.count(@counted)

  <dialog.Dialog
    aria-label="The pairs behind {inspected.shown.label()}"
    on.close={screens.close_dialog()}
  >
    <div class="stack">
      <hgroup>
        <h2>{inspected.shown.label()}</h2>
        <p>"{inspected.shown.place.title}, {current.left_name} : {current.right_name}"</p>
      </hgroup>
      <p class="summary">
        if inspected.judged is none {
          "Shown by {@counted.size.with_noun("accepted pair", "accepted pairs")}."
        } else {
          "Shown by {@counted.size.with_noun("other accepted pair", "other accepted pairs")}."
        }
        if @all.size > @counted.size {
          " The table has {@all.size}, but a pair gets no support from itself, or from one that shares a stem with it."
        }
      </p>
      if @root_count < @counted.size {
        <p class="roots">
          <b>"{tallies.amount(@counted.size, @root_count)}."</b>
          " Some of these share a stem, and it's the roots that make a correspondence regular."
        </p>
      }
      <ul class="witnesses">
        for witness in @counted key witness.stems.pair {
          <li><WitnessRow witness={witness} shown={inspected.shown}/></li>
        }
      </ul>
      <footer><button on.click={screens.close_dialog()}>"Close"</button></footer>
    </div>
  </dialog.Dialog>
}

view WitnessRow(witness: Witness, shown: Match) {
  pair = witness.stems.pair

  <button class="plain witness" on.click={desk.open(pair)}>
    <span class="what">
      <Forms pair={pair}/>
      if current.comparison.find(pair) is some(found) { <small>{forms.gloss_of(found)}</small> }
    </span>
    <span class="sounds" aria-hidden="true">
      for i, column in witness.columns key i {
        <span class.marked={column == shown}>
          <span>{column.left_label()}</span>
          <span>{column.right_label()}</span>
        </span>
      }
    </span>
  </button>
}
