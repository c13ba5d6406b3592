// Every language and word of the study, as the page has read them.
import fields
import icons { Icon }
import extra/data_table { DataTable, column }
import ../rules/study { Language }
import ../state/current
import ../state/screens
import ./forms { Sounds }

pub data Row { id: Int, meaning: Text, language: Text, form: Text }
pub Row is fields.Fields

pub view Words() {
  <div class="stack">
    <div class="languages">
      for id, language in current.languages { <LanguageCard id={id} language={language}/> }
    </div>
    <div class="sheet"><WordTable/></div>
  </div>
}

view LanguageCard(id: Int, language: Language) {
  <div class="sheet language">
    <div>
      <h2>{language.name}</h2>
      <small>
        {current.words.count((_, word) => word.language == id).with_noun("word", "words")}
        if language.prefixes.is_blank() {
          " · prefixes marked by hyphens"
        } else {
          " · prefixes guessed"
        }
      </small>
    </div>
    <button
      class="small"
      aria-label="Settings of {language.name}"
      on.click={screens.open(:language_editor(id))}
    >
      "Settings"
    </button>
  </div>
}

view WordTable() {
  live rows = current.words.map((id, word) => Row {
    id,
    meaning: word.meaning(),
    language: current.name_of(word.language),
    form: word.form,
  })

  live columns = [
    column("meaning", "Meaning", cell_class: "wrap"),
    column("language", "Language", filter: true),
    column("form", "Word", cell_class: "large"),
    column("sounds", "Read as", has_data: false),
    data_table.actions_column("Edit"),
  ]

  live table = data_table.table(@rows, row => "{row.id}", @columns, default_sort: "meaning")

  <DataTable table={@table} label="Words" empty="There are no words. Paste some lists.">
    view cell(row, field) {
      match field {
        "sounds" => <ReadAs id={row.id}/>
        "actions" => <EditButton id={row.id} form={row.form} language={row.language}/>
        else => "{@table.cell_text(row, field)}"
      }
    }
  </DataTable>
}

view ReadAs(id: Int) {
  word = current.words.get(id) else return
  language = current.languages.get(word.language) else return

  <Sounds parts={language.spelling().take_apart(word.form)}/>
  if current.comparison.loans_and_compared_twins.has(id) {
    " " <span class="badge warning">"loan"</span>
  }
}

view EditButton(id: Int, form: Str, language: Str) {
  <button
    class="ghost icon small"
    aria-label="Edit {form} in {language}"
    on.click={screens.open(:word_editor(id))}
  >
    <Icon name={icons.pencil}/>
  </button>
}
