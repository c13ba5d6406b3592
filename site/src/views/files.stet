// Takes the work out of the browser, as spreadsheets or as a backup, and brings a backup in.
import browser
import browser
import csv
import icons { Icon }
import json
import uploads { FileButton }
import widgets/dialog
import widgets/menus { Popover }
import widgets/toasts
import ../rules/evidence { Witness }
import ../rules/study { Study }
import ../rules/vocabulary { Sharing }
import ../state/commands
import ../state/current
import ../state/saved
import ./sets
import ./verdicts

pub view FilesMenu() {
  <Popover class="ghost icon" aria-label="Files" data-tip="Download or back up" popup_label="Files">
    view label() { <Icon name={icons.download}/> }
    <div class="files">
      <button
        class="ghost"
        disabled={current.comparison.ruled.is_empty()}
        on.click={download_verdicts()}
      >
        "Download these verdicts (CSV)"
      </button>
      <button class="ghost" disabled={current.counts.is_empty()} on.click={download_table()}>
        "Download this table (CSV)"
      </button>
      <hr/>
      <button class="ghost" disabled={current.cognates.sets.is_empty()} on.click={download_sets()}>
        "Download the sets (CSV)"
      </button>
      <button class="ghost" disabled={current.sides is none} on.click={download_grid()}>
        "Download shared vocabulary (CSV)"
      </button>
      <hr/>
      <button class="ghost" disabled={saved.book.own.words.is_empty()} on.click={download_backup()}>
        "Back up my lists and verdicts"
      </button>
      <FileButton
        class="ghost"
        accept=".json"
        multiple={false}
        on.files={if value.first() is some(file) { open_backup(file) }}
      >
        "Open a backup"
      </FileButton>
    </div>
  </Popover>
}

fn download_verdicts() {
  var sheet = csv.Writer.for_people(',')
  sheet.write_row(["Meaning", current.left_name, current.right_name, "Verdict", "Fit", "Note"])
  for row in verdicts.rows {
    sheet.write_row([row.meaning, row.left, row.right, row.verdict, "{row.fit}", row.note])
  }

  download_sheet(sheet.take_text(), "{current.left_name} and {current.right_name} verdicts")
}

fn download_table() {
  var sheet = csv.Writer.for_people(',')
  sheet.write_row(["Place", current.left_name, current.right_name, "Count", "Accepted pairs"])
  for tally in current.counts {
    shown = tally.shown
    pairs = current.comparison.table.behind(shown).map(witness => forms_of(witness)).join("; ")
    sheet.write_row([
      shown.place.code,
      shown.left_label(),
      shown.right_label(),
      "{tally.count}",
      pairs,
    ])
  }

  download_sheet(sheet.take_text(), "{current.left_name} and {current.right_name} correspondences")
}

fn forms_of(witness: Witness) -> Text {
  pair = witness.stems.pair
  "{current.words[pair.left].form} ~ {current.words[pair.right].form}"
}

fn download_sets() {
  var sheet = csv.Writer.for_people(',')
  names = current.languages.values().map(language => language.name)
  sheet.write_row(["Meanings"] + names + ["Conflict"])
  for row in sets.rows {
    sheet.write_row([row.meanings] + row.cells + [if row.has_conflict { "conflict" } else { "" }])
  }

  download_sheet(sheet.take_text(), "cognate sets")
}

fn download_grid() {
  var sheet = csv.Writer.for_people(',')
  sheet.write_row(["Language", "Other language", "Shared", "Different", "Open", "Percentage"])
  for cell in current.grid {
    counts = Sharing.all.map(sharing => "{cell.count(sharing)}")
    sheet.write_row(
      [current.name_of(cell.left), current.name_of(cell.right)] + counts + [cell.percentage_label()]
    )
  }

  download_sheet(sheet.take_text(), "shared vocabulary")
}

// Without the byte order mark, Excel garbles every letter such as ɔ.
fn download_sheet(text: Str, title: Str) { download("\u{feff}{text}", "{title}.csv") }

fn download_backup() {
  download(json.encode(saved.book.own), "word lists backup.json")
}

fn download(text: Text, name: Str) {
  Files.download(File([text], name))
  menus.close_popover()
}

action open_backup(file: File) {
  queue if running

  menus.close_popover()
  text = await Files.read_text(file)
  var backup = json.try_decode<Study>(text else "") else Study()
  backup.upgrade()
  if backup.words.is_empty() {
    toasts.show("That file isn't a backup from this page, so nothing was changed.", kind: :error)
  } else if await may_replace_own() {
    if not commands.replace_own(backup) { return }
    toasts.show(
      "Opened {backup.words.size.with_noun("word", "words")} and {backup.rulings.size.with_noun("verdict", "verdicts")}.",
      kind: :success,
    )
  }
}

fn may_replace_own() -> Bool {
  if saved.book.own.words.is_empty() { return true }
  await dialog.confirm(
    "Replace your lists with this backup?",
    detail: "Your present words and verdicts will be replaced.",
    accept: "Replace",
    is_destructive: true,
  )
}
