// Every verdict on the two languages, to search, sort and open again.
import fields
import icons { Icon }
import extra/data_table { DataTable, column }
import ../rules/comparison { Case }
import ../rules/study { Pair }
import ../state/commands
import ../state/current
import ../state/desk
import ./forms { Form }
import ./loans

pub data Row {
  pair: Pair,
  order: Int,
  meaning: Text,
  left: Text,
  right: Text,
  verdict: Text,
  fit: Int,
  note: Text,
}

pub Row is fields.Fields

pub live rows =
  List.filled_by(current.comparison.ruled.size, i => row_for(current.comparison.ruled[i], i + 1))

fn row_for(found: Case, order: Int) -> Row {
  Row {
    pair: found.pair,
    order,
    meaning: forms.gloss_of(found),
    left: current.words[found.pair.left].form,
    right: current.words[found.pair.right].form,
    verdict: found.ruling?.verdict.label else "",
    fit: found.assessment.fit,
    note: note_on(found),
  }
}

fn note_on(found: Case) -> Text {
  ruling = found.ruling else return ""
  if found.doubt is not none { return "Needs a second look" }
  match ruling.verdict {
    :related if current.comparison.loans_and_compared_twins.any(word => found.pair.has(word)) =>
      "Not counted: has a loan"
    :related if loans.is_repeat(found) => "Not counted: another form is"
    :related if not found.assessment.irregular().is_empty() => "Accepted, though irregular"
    :borrowed if ruling.loan == :left => "The loan is {current.left_name}’s"
    :borrowed if ruling.loan == :right => "The loan is {current.right_name}’s"
    else => ""
  }
}

table tone_of(verdict: Str) -> Literal {
  "Related"  => "success"
  "Borrowed" => "warning"
  else       => "neutral"
}

pub view Verdicts() {
  live columns = [
    column("meaning", "Meaning"),
    column("left", current.left_name),
    column("right", current.right_name),
    column("verdict", "Verdict", filter: true),
    column("fit", "Fit now", searchable: false),
    column("note", "Note"),
    column("order", "Order given", searchable: false),
    data_table.actions_column("Withdraw"),
  ]

  live table = data_table.table(@rows, row => "{row.order}", @columns, default_sort: "-order")

  <div class="sheet">
    <DataTable
      table={@table}
      label="Verdicts"
      empty="No verdicts yet. They are listed here as you give them."
    >
      view cell(row, field) {
        (left, right) = forms.entries_of(row.pair) else return
        match field {
          "meaning" => <button class="link" on.click={desk.open(row.pair)}>{row.meaning}</button>
          "left" => <span class="large"><Form entry={left}/></span>
          "right" => <span class="large"><Form entry={right}/></span>
          "verdict" => <span class="badge {tone_of(row.verdict)}">{row.verdict}</span>
          "actions" => <Withdraw row={row}/>
          else => "{@table.cell_text(row, field)}"
        }
      }
    </DataTable>
  </div>
}

view Withdraw(row: Row) {
  <button
    class="ghost icon small"
    aria-label="Withdraw the verdict on {row.left} and {row.right}"
    data-tip="Put it back in the queue"
    on.click={if event.click_count != 2 { commands.withdraw(row.pair) }}
  >
    <Icon name={icons.rotate_ccw}/>
  </button>
}
