// The pairs that are waiting, in the order that they will come.
import ../rules/comparison { Case }
import ../state/desk
import ./forms { Forms }

pub view QueueList() {
  <section class="panel" aria-label="Queue">
    <h2>"Up next " <small>"{desk.queue.size}"</small></h2>
    if desk.queue.is_empty() { <p class="muted">"No pair is waiting."</p> }
    <ol class="queue" tabindex="-1">
      for found in desk.queue row_height 54 { <li><QueueRow found={found}/></li> }
    </ol>
  </section>
}

view QueueRow(found: Case) {
  <button
    class="plain waiting"
    aria-current={desk.shown?.pair == some(found.pair)}
    on.click={desk.open(found.pair)}
  >
    <span class="what">
      <Forms pair={found.pair}/>
      <small>{forms.gloss_of(found)}</small>
    </span>
    <News found={found}/>
    <span class="score" style.--fit="{found.assessment.fit}%">"{found.assessment.fit}"</span>
  </button>
}

view News(found: Case) {
  climb = desk.outcome?.effect.climbs.get(found.pair) else 0

  if found.doubt is not none {
    <span class="news badge danger">"second look"</span>
  } else if found.is_implied {
    <span class="news badge success">"implied"</span>
  } else if found.meaning is none {
    <span class="news badge primary">"by sound"</span>
  } else if climb > 0 {
    <span class="news success">"▲{climb}"</span>
  } else if climb < 0 {
    <span class="news muted">"▼{-climb}"</span>
  }
}
