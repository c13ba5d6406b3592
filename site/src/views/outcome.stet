// What the latest verdict did to the table and the queue.
import ../rules/comparison { Effect }
import ../state/current
import ../state/desk
import ../state/saved
import ./forms { Forms }
import ./loans { LoanChoice, LoanWarning }

pub view LatestOutcome() {
  <div class="outcome" role="status">
    if desk.outcome is some(latest) {
      <p>
        <b>
          if latest.pairs is [only] {
            <Forms pair={only}/>
          } else {
            "{latest.pairs.size} implied pairs"
          }
        </b>
        " ruled {latest.verdict.name}."
      </p>
      <ul>
        for sentence in sentences_for(latest.effect) { <li>{sentence}</li> }
      </ul>
      if latest.pairs is [only]
          and current.comparison.find(only) is some(found)
          and desk.shown?.pair != some(only) {
        <LoanWarning found={found}/>
        <LoanChoice found={found}/>
      }
    } else if saved.book.is_practising {
      <p class="muted">
        "These languages are invented, with loans and changed meanings hidden among their words. Rule on a few pairs, and watch the queue change."
      </p>
    }
  </div>
}

fn sentences_for(effect: Effect) -> List<Text> {
  var sentences = List<Text>()
  if not effect.now_regular.is_empty() {
    labels = effect.now_regular.map(shown => shown.full_label())
    sentences.push("Now regular: {labels.join(", ")}.")
  }

  risen = effect.climbs.count((_, climb) => climb > 0)
  if risen > 0 {
    sentences.push("{risen.with_noun("pair", "pairs")} moved up the queue.")
  }

  if not effect.proposed.is_empty() {
    sentences.push(
      "{effect.proposed.size.with_noun("pair", "pairs")} with different meanings joined it."
    )
  }

  if not effect.brought_back.is_empty() {
    sentences.push(
      "{effect.brought_back.size.with_noun("earlier verdict is", "earlier verdicts are")} back for a second look."
    )
  }

  sentences
}
