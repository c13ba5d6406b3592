// The pair that's being judged.
import icons { Icon }
import ../rules/comparison { Case }
import ../rules/study { Pair, Verdict }
import ../state/current
import ../state/desk
import ../state/screens
import ./aligned { Aligned }
import ./expected_stems { ExpectedStems }
import ./forms { ListedForm }
import ./keys
import ./loans { LoanChoice, LoanWarning }

pub view PairCard(found: Case) {
  (left, right) = forms.entries_of(found.pair) else return

  <article id="pair" tabindex="-1" class="pair" aria-label="The pair to judge">
    <header>
      <div>
        <p class="kind" class.danger={found.doubt is not none}>{kind_of(found)}</p>
        <h2>"‘{forms.gloss_of(found)}’"</h2>
      </div>
      <div class="fit" style.--fit="{found.assessment.fit}%">
        <b>"{found.assessment.fit}"</b>
        <small>"fit"</small>
      </div>
    </header>
    <Aligned left={left} right={right} assessed={found.assessment}/>
    <AdjustingHint/>
    <ExpectedStems left={left} right={right}/>
    <div class="notes">
      if found.is_implied { <Chain pair={found.pair}/> }
      <Remarks found={found}/>
      <LoanWarning found={found}/>
      <LoanChoice found={found}/>
    </div>
    <Verdicts given={found.ruling?.verdict}/>
  </article>
}

fn kind_of(found: Case) -> Text {
  if found.ruling is some(ruling) {
    earlier = "You ruled this {ruling.verdict.name}"
    return if found.doubt is none { earlier } else { "Second look · {earlier}" }
  }

  if found.is_implied { return "Implied by your other verdicts" }
  if found.meaning is none { "Proposed from the sounds alone" } else { "Same meaning" }
}

// Two words of one language are joined by being singular and plural, and not by a verdict.
view Chain(pair: Pair) {
  live ids = current.cognates.shortest_chain(pair) else []

  <ol class="chain" aria-label="A shortest chain between them">
    for i, id in @ids key id {
      <li>
        if i > 0 {
          <span class="muted">
            if forms.language_of(id) == forms.language_of(@ids[i - 1]) {
              " sg./pl. "
            } else {
              " ~ "
            }
          </span>
        }
        <span class="large"><ListedForm id={id}/></span>" "<small>{forms.language_of(id)}</small>
      </li>
    }
  </ol>
}

view AdjustingHint() {
  <p class="hint">
    if desk.pick is not none {
      "Now pick its partner in the other word. If the two are lined up already, that parts them."
    } else if desk.is_adjusted {
      "Lined up by hand. Rule it related to keep this. "
      <button class="link" on.click={desk.drop_adjustment()}>"Put it back"</button>
    } else {
      "To line them up another way, pick a sound in each word."
    }
  </p>
}

view Remarks(found: Case) {
  <ul class="remarks">
    for i, column in found.assessment.columns key i {
      if column.standing is :irregular(rival) {
        <li class="danger">
          "{column.shown.label()} is irregular, since "
          <button
            class="link"
            on.click={screens.inspect(rival.shown, judged: found.assessment.stems)}
          >
            "{rival.support} other pairs"
          </button>
          " have {rival.shown.label()} there."
        </li>
      }
    }
    if found.doubt is some(:now_regular) {
      <li class="danger">"Since your verdict, every sound of this pair has become regular."</li>
    } else if found.assessment.is_regular() {
      <li class="success">"Every sound is regular, going by other pairs."</li>
    }
    if found.meaning is none {
      <li>"The meanings differ. Could one have grown out of the other?"</li>
    }
  </ul>
}

table icon_for(verdict: Verdict) -> icons.Drawing {
  :related   => icons.git_fork
  :borrowed  => icons.arrow_right_left
  :unrelated => icons.unlink
}

// The second half of a double click would land on the next pair, which nobody has read yet.
view Verdicts(given: Verdict?) {
  <div class="verdicts" role="group" aria-label="Your verdict">
    for verdict in Verdict.all {
      <button
        class="verdict {verdict.name}"
        aria-label={verdict.label}
        aria-pressed={given == some(verdict)}
        on.click={if event.click_count != 2 { desk.give(verdict) }}
      >
        <Icon name={icon_for(verdict)}/>
        {verdict.label}
        <kbd>{keys.key_for(verdict)}</kbd>
      </button>
    }
    <button class="ghost" aria-label="Later" on.click={desk.postpone()}>
      "Later"<kbd>"l"</kbd>
    </button>
  </div>
}
