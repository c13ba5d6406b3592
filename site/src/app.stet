import widgets/dialog
import widgets/tabs
import widgets/toasts
import widgets/tooltips
import ./state/current
import ./state/other_tabs
import ./state/saved
import ./state/screens
import ./state/unreadable
import ./views/conflict_notice { ConflictNotice }
import ./views/correspondences { Correspondences }
import ./views/damaged_saves { DamagedSaves }
import ./views/editors { LanguageEditor, WordEditor }
import ./views/judging { Judging }
import ./views/keys
import ./views/masthead { Masthead }
import ./views/navigation { Navigation }
import ./views/pasting { PasteDialog }
import ./views/set_dialog { SetDialog }
import ./views/sets { Sets }
import ./views/shared_vocabulary { MeaningsDialog }
import ./views/verdicts { Verdicts }
import ./views/welcome { Welcome }
import ./views/words { Words }
import ./views/witnesses { Witnesses }

// The page never discards an unreadable save without a yes.
claim before unreadable.discard(_) { dialog.confirm returned true }

// A tab saves its own changes only after catching up with what other tabs have saved.
claim never uses Storage.set except [
  saved.give_up_unsaved,
  saved.save,
  saved.replace_with,
  unreadable.discard,
]

claim before saved.save(_) { other_tabs.catch_up called }
claim before saved.replace_with(_) { other_tabs.catch_up called }

view Page() {
  <div on.keydown={keys.press(event)}>
    <Masthead/>
    <main>
      <DamagedSaves/>
      if current.sides is not none {
        <Screens/>
      } else {
        <div class="stack">
          <Welcome/>
          if not current.languages.is_empty() { <Words/> }
        </div>
      }
    </main>
    if screens.dialog is some(open) { <OpenDialog open={open}/> }
    if pasting.is_open { <PasteDialog/> }
    <ConflictNotice/>
    <dialog.ConfirmDialog/>
    <toasts.ToastList/>
    <tooltips.Tooltips/>
  </div>
}

view Screens() {
  <Navigation/>
  <tabs.Panel id="screens">
    match screens.showing {
      :judging => <Judging/>
      :correspondences => <Correspondences/>
      :verdicts => <Verdicts/>
      :sets => <Sets/>
      :words => <Words/>
    }
  </tabs.Panel>
}

// An editor starts over if another tab changes what it's editing.
view OpenDialog(open: screens.Dialog) {
  match open {
    :witnesses(inspected) => <Witnesses inspected={inspected}/>
    :set(word) => <SetDialog word={word}/>
    :meanings(sides, sharing) => <MeaningsDialog sides={sides} sharing={sharing}/>
    :word_editor(id) => if current.words.get(id) is some(word) {
      <WordEditor key={(id, word)} id={id} word={word}/>
    }
    :language_editor(id) => if current.languages.get(id) is some(language) {
      <LanguageEditor key={(id, language)} id={id} language={language}/>
    }
  }
}
