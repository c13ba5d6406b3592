// The correspondences at a glance, beside the pair that's being judged.
import ../rules/stems { Place }
import ../rules/tallies { Tally }
import ../state/current
import ../state/desk
import ../state/screens

pub view TableSoFar() {
  live in_view = desk.shown?.assessment.columns.map(column => column.shown) else []

  <section class="panel" aria-label="Correspondences so far">
    <h2>"Correspondences " <small>"{current.left_name} : {current.right_name}"</small></h2>
    if current.counts.is_empty() {
      <div class="blank">
        <p>"Words from one ancestor differ in regular ways. For example:"</p>
        <p class="example" aria-hidden="true">
          <b>"t"</b>
          "aka ~ "
          <b>"l"</b>
          "ag"
          <br/>
          <b>"t"</b>
          "umbi ~ "
          <b>"l"</b>
          "um"
          <br/>
          <b>"t"</b>
          "ɔnda ~ "
          <b>"l"</b>
          "ɔn"
        </p>
        <p>
          "Rule a pair related, and its sounds are counted here. The counts then bring up relatives that look less alike."
        </p>
      </div>
    }
    for place in Place.all {
      counts = current.counts.filter(tally => tally.shown.place == place)
      if counts.is_empty() { continue }
      <h3>"{place.code} · {place.title}"</h3>
      <div class="chips">
        for tally in counts {
          <Chip tally={tally} is_in_view={@in_view.has(tally.shown)}/>
        }
      </div>
    }
  </section>
}

view Chip(tally: Tally, is_in_view: Bool) {
  <button
    class="plain tally"
    class.regular={tally.is_regular()}
    class.in-view={is_in_view}
    aria-label={tally.description()}
    on.click={screens.inspect(tally.shown)}
  >
    "{tally.shown.label()} "
    <b key={tally.count}>"{tally.count}"</b>
  </button>
}
