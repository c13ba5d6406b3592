// The cognate sets of the whole family, with a column for each language.
import fields
import locale
import extra/data_table { DataTable, column }
import ../state/current
import ../state/screens
import ./forms
import ./shared_vocabulary { SharedVocabulary }

// `first` is the id of the set's first word. `cells` has each language's forms, and `forms` has
// them all for the search.
pub data Row { first: Int, meanings: Text, has_conflict: Bool, cells: List<Text>, forms: Text }
pub Row is fields.Fields

pub live rows = in_order(current.cognates.sets.values().map(ids => row_for(ids)))

fn in_order(take unsorted: List<Row>) -> List<Row> {
  locale.sort_by(edit unsorted, row => row.meanings)
  unsorted
}

fn row_for(ids: [Int]) -> Row {
  cells = current.languages.keys()
    .map(language => forms.listed(ids.filter(id => current.words[id].language == language)))

  Row {
    first: ids[0],
    meanings: forms.meanings_of(ids),
    has_conflict: current.cognates.is_marked(ids[0]),
    cells,
    forms: cells.join(" "),
  }
}

pub view Sets() {
  <div class="stack">
    <section class="sheet panel sets" aria-label="Cognate sets">
      <header>
        <h2>"Cognate sets " <small>"words that your verdicts connect"</small></h2>
        <button class="link" on.click={Window.focus("shared-vocabulary")}>
          "Go to shared vocabulary"
        </button>
      </header>
      <SetTable/>
    </section>
    <SharedVocabulary/>
  </div>
}

view SetTable() {
  var shows_only_conflicts = false
  live listed = @rows.filter(row => row.has_conflict or not @shows_only_conflicts)
  live names = current.languages.values().map(language => language.name)
  live columns = [column("meanings", "Meanings", cell_class: "wrap", also_shows: ["forms"])]
    + List.filled_by(
      @names.size,
      i => column("{i}", @names[i], cell_class: "large", has_data: false),
    )

  live table = data_table.table(@listed, row => "{row.first}", @columns, default_sort: "meanings")

  <DataTable
    table={@table}
    label="Sets"
    empty={
      if @shows_only_conflicts {
        "No set has a conflict."
      } else {
        "No sets yet. Rule a pair related, and its words are gathered here."
      }
    }
  >
    view filters() {
      <label>
        <input type="checkbox" aria-label="Only conflicts" checked={edit @shows_only_conflicts}/>
        "Only conflicts ({@rows.count(row => row.has_conflict)})"
      </label>
    }
    view cell(row, field) {
      if field.to_int() is some(position) {
        {row.cells.get(position) else ""}
      } else {
        <button class="link row-link" on.click={screens.open(:set(row.first))}>
          {row.meanings}
        </button>
        if row.has_conflict { " " <span class="badge danger">"conflict"</span> }
      }
    }
  </DataTable>
}
