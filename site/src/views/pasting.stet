// The dialog for pasting word lists, with a preview of how they will be read.
import uploads { DropZone, FileButton }
import widgets/dialog
import widgets/toasts
import ../rules/lexicon { Entry }
import ../rules/merging
import ../rules/study { Study }
import ../rules/word_lists { WordList }
import ../state/commands
import ../state/saved
import ./forms { Sounds }

const example =
  "meaning, Nyavu, Kumɛl\nwater, mə-mɛ́ʔu, ma-mɛ́ɛk\nname, a-mbɛta, lə-mbɛɛd\nfish, tebu, rəb"

const problems_shown = 5

pub var is_open = false

// The text outlasts the dialog, so that a stray click outside doesn't lose it.
var draft = ""

pub fn open() { @is_open = true }

fn close() { @is_open = false }

action open_file(file: File) {
  restart if running

  if await Files.read_text(file) is some(text) {
    @draft = text
  } else {
    toasts.show("That isn't a text file. Save it as CSV in UTF-8, or copy its cells.", kind: :error)
  }
}

// What one list would do to the study. `samples` are its language's last few words.
data Preview { language: Text, is_new: Bool, added: Int, samples: List<Entry> }

fn previews_of(lists: [WordList], own: Study) -> List<Preview> {
  var trial = copy own, previews = List<Preview>()
  for list in lists {
    (is_new, size_before) = (trial.language_named(list.language) is none, trial.words.size)
    id = merging.add_list(list, edit trial)
    entries = lexicon.entries(trial.words, id, trial.languages[id]).values()
    samples = entries[max(0, entries.size - 3)..]
    previews.push(Preview {
      language: trial.languages[id].name,
      is_new,
      added: trial.words.size - size_before,
      samples,
    })
  }

  previews
}

pub view PasteDialog() {
  live reading = merging.fitted_to(saved.book.own, word_lists.read(@draft))
  live previews = previews_of(@reading.lists, saved.book.own)

  fn add() {
    if @reading.lists.is_empty() { return }
    added = @previews.sum(preview => preview.added)
    if not commands.add_lists(@reading.lists) { return }
    toasts.show("Added {added.with_noun("word", "words")}.", kind: :success)
    @draft = ""
    close()
  }

  <dialog.Dialog class="roomy" aria-label="Paste word lists" on.close={close()}>
    <form on.submit={add()}>
      <h2>"Paste word lists"</h2>
      <p class="muted">
        "Copy them from a spreadsheet, with the meanings in the first column and each language's name at the top of its own. Mark a prefix with a hyphen, as in mu-tu, or leave it to be guessed."
      </p>
      <DropZone on.files={if value.first() is some(file) { open_file(file) }}>
        <textarea
          aria-label="Word lists"
          placeholder={example}
          spellcheck="false"
          wrap="off"
          autofocus
          value={edit @draft}
        ></textarea>
      </DropZone>
      <ul class="previews">
        for i, preview in @previews key i { <PreviewRow preview={preview}/> }
      </ul>
      <Problems problems={@reading.problems}/>
      if @reading.lists.is_empty() and @reading.problems.is_empty() and not @draft.is_blank() {
        <p class="muted">"There are no words yet. Add a row under the names for each meaning."</p>
      }
      <footer>
        <FileButton
          class="ghost"
          accept=".csv,.tsv,.txt"
          multiple={false}
          on.files={if value.first() is some(file) { open_file(file) }}
        >
          "Open a CSV file"
        </FileButton>
        <button type="button" class="end" on.click={close()}>"Cancel"</button>
        <button class="primary" disabled={@reading.lists.is_empty()}>"Add to my lists"</button>
      </footer>
    </form>
  </dialog.Dialog>
}

view PreviewRow(preview: Preview) {
  <li>
    <span class="language">
      <b>{preview.language}</b>
      <small>
        {preview.added.with_noun("new word", "new words")}
        if not preview.is_new { ", added to your list" }
      </small>
    </span>
    for entry in preview.samples key entry.id { <Sounds parts={entry.parts}/> }
  </li>
}

view Problems(problems: [Text]) {
  if problems.is_empty() { return }
  <ul class="problems warning">
    for i, problem in problems[..min(problems.size, problems_shown)] key i { <li>{problem}</li> }
    if problems.size > problems_shown { <li>"And {problems.size - problems_shown} more."</li> }
  </ul>
}
