// The grid of every two languages, and the meanings behind each of its counts.
import fields
import extra/data_table { column }
import widgets/dialog
import ../rules/glosses
import ../rules/vocabulary { Cell, Meaning, Sharing }
import ../state/current
import ../state/notebook { Sides }
import ../state/screens
import ./forms

pub data LanguageRow { id: Int, name: Text }
pub LanguageRow is fields.Fields

// Each two languages have one cell, so the first has no row and the last has no column.
pub view SharedVocabulary() {
  live all = current.languages.map((id, language) => LanguageRow { id, name: language.name })
  live rows = @all.filter(row => current.grid.any(cell => cell.right == row.id))
  live columns = [column("name", "Language", sortable: false, width: 88, cell_class: "wrap")]
    + @all
      .filter(row => current.grid.any(cell => cell.left == row.id))
      .map(row => column("{row.id}", row.name, has_data: false))

  live table = data_table.table(@rows, row => "{row.id}", @columns, is_paged: false)

  <section
    id="shared-vocabulary"
    tabindex="-1"
    class="sheet panel vocabulary"
    aria-label="Shared vocabulary"
  >
    <h2>
      "Shared vocabulary " <small>"shared ÷ (shared + different), with loans left out"</small>
    </h2>
    <data_table.Table
      table={@table}
      label="Shared vocabulary"
      class="pin-first"
      cards={false}
      style.max-height="max(20rem, 100dvh - 9rem)"
    >
      view cell(row, field) {
        if field.to_int() is some(left) {
          if cell_for(Sides { left, right: row.id }) is some(found) { <Figures cell={found}/> }
        } else {
          <b>{row.name}</b>
        }
      }
    </data_table.Table>
  </section>
}

fn cell_for(sides: Sides) -> Cell? {
  current.grid.first_where(cell => cell.left == sides.left and cell.right == sides.right)
}

fn names_of(cell: Cell) -> Text {
  "{current.name_of(cell.left)} and {current.name_of(cell.right)}"
}

view Figures(cell: Cell) {
  <div class="figures" style.--share="{cell.percentage() else 0}%">
    <b>{cell.percentage_label()}</b>
    for sharing in Sharing.all {
      count = "{cell.count(sharing)} {sharing.name}"
      <button
        class="link"
        aria-label="{names_of(cell)}: {count}"
        on.click={screens.open(:meanings(Sides { left: cell.left, right: cell.right }, sharing))}
      >
        {count}
      </button>
    }
  </div>
}

table explanation(sharing: Sharing) -> Str {
  :shared    => "A word from each language is in one set."
  :different => "Your verdicts keep each word in one language apart from each in the other."
  :open      => "Your verdicts don't settle these yet, or a word is in a set with a conflict."
}

pub data MeaningRow { key: Text, meaning: Text, left: Text, right: Text }
pub MeaningRow is fields.Fields

fn row_for(meaning: Meaning) -> MeaningRow {
  MeaningRow {
    key: meaning.key,
    meaning: current.words[meaning.lefts[0]].meanings.first_where(
      written => glosses.key(written) == meaning.key
    ) else panic("a word is listed under its own meanings"),
    left: forms.listed(meaning.lefts),
    right: forms.listed(meaning.rights),
  }
}

// Another tab may have removed one of the languages.
pub view MeaningsDialog(sides: Sides, sharing: Sharing) {
  <dialog.Dialog
    class="roomy"
    aria-label="The meanings behind a count"
    on.close={screens.close_dialog()}
  >
    <div class="stack">
      if cell_for(sides) is some(cell) {
        <Meanings cell={cell} sharing={sharing}/>
      } else {
        <p>"One of these languages has been removed."</p>
      }
      <footer><button on.click={screens.close_dialog()}>"Close"</button></footer>
    </div>
  </dialog.Dialog>
}

view Meanings(cell: Cell, sharing: Sharing) {
  live rows = cell.behind(sharing).map(meaning => row_for(meaning))
  live columns = [
    column("meaning", "Meaning", cell_class: "wrap"),
    column("left", current.name_of(cell.left), cell_class: "large"),
    column("right", current.name_of(cell.right), cell_class: "large"),
  ]

  live table = data_table.table(@rows, row => row.key, @columns, default_sort: "meaning")

  <hgroup>
    <h2 tabindex="-1" autofocus>"{names_of(cell)}: {@rows.size} {sharing.name}"</h2>
    <p>{explanation(sharing)}</p>
  </hgroup>
  <data_table.Search table={@table}/>
  <data_table.Table table={@table} label="Meanings" empty="There are none."/>
  <data_table.Footer table={@table}/>
}
