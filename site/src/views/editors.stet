// The dialogs that correct a word, or say how a language is written.
import unicode
import widgets/dialog
import widgets/toasts
import ../rules/cells
import ../rules/corrections
import ../rules/study { Language, Word }
import ../state/commands
import ../state/current
import ../state/screens
import ./forms { Sounds }
import ./loans { LoanReasons }

pub view WordEditor(id: Int, word: Word) {
  var form = word.form
  var meanings = word.meaning()
  live problem = corrections.problem_with_word(current.study, id, @form, @meanings)

  fn save() {
    if @problem is not none { return }

    // An older study may have a meaning in two parts, which pair the word with its partners.
    meant = if @meanings == word.meaning() { word.meanings } else { cells.meanings_in(@meanings) }

    commands.change_word(id, cells.forms_in(@form)[0], meant)
    screens.close_dialog()
  }

  fn remove() {
    if not commands.remove_word(id) { return }
    toasts.show("Removed {word.form} and its verdicts. Undo brings them back.")
  }

  <dialog.Dialog
    aria-label="Edit a word"
    on.close={dismiss(@form != word.form or @meanings != word.meaning())}
  >
    <form on.submit={save()}>
      <h2>"A word of {current.name_of(word.language)}"</h2>
      <label>
        "Word"
        <input
          aria-label="Word"
          class="large"
          spellcheck="false"
          autocapitalize="off"
          value={edit @form}
        />
        <small>"Put a hyphen before the stem: mu-tu has a prefix, and -mutu has none."</small>
      </label>
      <label>
        "Meanings"
        <input aria-label="Meanings" value={edit @meanings}/>
        <small>"Put a semicolon between two."</small>
      </label>
      if @problem is some(sentence) {
        <p class="danger" role="alert">{sentence}</p>
      } else if current.languages.get(word.language) is some(language) {
        <p>
          "Read as " <Sounds parts={language.spelling().take_apart(cells.forms_in(@form)[0])}/>
        </p>
      }
      <LoanReasons id={id} language={word.language}/>
      <Buttons can_save={@problem is none} on.remove={remove()}/>
    </form>
  </dialog.Dialog>
}

pub view LanguageEditor(id: Int, language: Language) {
  var draft = language
  live problem = corrections.problem_with_name(current.study, id, @draft.name)
  live spelling = @draft.spelling()
  live samples = current.words.values().filter(word => word.language == id)

  fn save() {
    if @problem is not none { return }
    commands.change_language(id, Language { ..@draft, name: unicode.trim(@draft.name) })
    screens.close_dialog()
  }

  fn remove() {
    if not commands.remove_language(id) { return }
    toasts.show(
      "Removed {language.name}, with its words and their verdicts. Undo brings them back."
    )
  }

  <dialog.Dialog
    class="roomy"
    aria-label="A language's settings"
    on.close={dismiss(@draft != language)}
  >
    <form on.submit={save()}>
      <h2>"How {language.name} is written"</h2>
      <label>"Name" <input value={edit @draft.name}/></label>
      <label>
        "Prefixes"
        <textarea
          aria-label="Prefixes"
          class="large"
          rows="1"
          spellcheck="false"
          value={edit @draft.prefixes}
        ></textarea>
        <small>"In a word with no hyphen, the longest of these is set aside."</small>
      </label>
      <label>
        "Sounds written with several letters"
        <textarea
          aria-label="Sounds written with several letters"
          class="large"
          spellcheck="false"
          value={edit @draft.sounds}
        ></textarea>
        <small>
          "These stay whole. So does any letter with an accent, a tie bar or a raised letter."
        </small>
      </label>
      <div class="row samples" style.--gap="0.4rem 1.25rem">
        for i, word in @samples[..min(@samples.size, 12)] key i {
          <Sounds parts={@spelling.take_apart(word.form)}/>
        }
      </div>
      if @problem is some(sentence) { <p class="danger" role="alert">{sentence}</p> }
      <Buttons can_save={@problem is none} on.remove={remove()}/>
    </form>
  </dialog.Dialog>
}

// Escape or a click outside may be a slip, where Cancel isn't.
action dismiss(has_changes: Bool) {
  skip if running

  if not has_changes or await may_discard() { screens.close_dialog() }
}

fn may_discard() -> Bool {
  await dialog.confirm(
    "Discard your changes?",
    accept: "Discard",
    decline: "Keep editing",
    is_destructive: true,
  )
}

view Buttons(can_save: Bool, on.remove) {
  <footer>
    <button type="button" class="ghost danger" on.click={on.remove()}>"Remove"</button>
    <button type="button" class="end" on.click={screens.close_dialog()}>"Cancel"</button>
    <button class="primary" disabled={not can_save}>"Save"</button>
  </footer>
}
