// What a verdict means for the two words' standing as evidence.
import ../rules/comparison { Case }
import ../rules/evidence
import ../rules/study { Loan }
import ../rules/twins
import ../state/commands
import ../state/current
import ./forms { Form }

// A word that was lent may well be inherited, so the linguist can clear it.
pub view LoanChoice(found: Case) {
  ruling = found.ruling else return

  if ruling.verdict != :borrowed { return }
  <div class="row" role="group" aria-label="Which word is the loan?">
    <span>"Which is the loan?"</span>
    <div class="segmented">
      for loan in Loan.all {
        <button
          class="small"
          aria-pressed={ruling.loan == loan}
          on.click={commands.name_loan(found.pair, loan)}
        >
          match loan {
            :both => "Either or both"
            :left => "{current.left_name}’s"
            :right => "{current.right_name}’s"
          }
        </button>
      }
    </div>
  </div>
}

// Says why a pair isn't evidence, or wouldn't be if it were accepted.
pub view LoanWarning(found: Case) {
  if found.ruling is some(ruling) and ruling.verdict != :related { return }

  (left, right) = forms.entries_of(found.pair) else return

  for entry in [left, right] key entry.id {
    if current.comparison.loans_and_compared_twins.has(entry.id) {
      <p class="warning">
        <Form entry={entry}/>
        if current.study.parted_loans.has(entry.id) {
          " was a loan's singular or plural and is still a loan, so this pair supports no correspondence."
        } else {
          " was ruled borrowed in another pair, so this one supports no correspondence."
        }
      </p>
    }
  }
  if is_repeat(found) {
    <p class="warning">
      "Other forms of these two words are already counted, so this pair adds nothing to the table."
    </p>
  }
}

// Each reason that a word is a loan, since it stays one until they have all gone.
pub view LoanReasons(id: Int, language: Int) {
  live by_twins =
    twins.of_loans(current.study, language).filter(it => it.twin == id).map(it => it.word)

  if current.study.kept_loans.has(id) {
    <p class="warning">
      if current.study.parted_loans.has(id) {
        "This is a loan, since it was a loan's singular or plural until one of them was corrected or read another way. "
      } else {
        "This is a loan, by a verdict on a word that has since been removed. "
      }
      <button type="button" class="link" on.click={commands.clear_kept_loan(id)}>
        "It isn't a loan"
      </button>
    </p>
  }
  if study.ruled_loans(current.study.rulings).has(id) {
    <p class="warning">"This is a loan, since you ruled it borrowed."</p>
  }
  for loan in @by_twins {
    <p class="warning">
      "This is a loan, since its singular or plural {current.words[loan].form} is one."
    </p>
  }
}

pub fn is_repeat(found: Case) -> Bool {
  evidence.is_repeat(
    found.pair, current.study, current.lexicon, current.comparison.loans_and_compared_twins,
  )
}
