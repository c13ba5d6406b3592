// The warning that a save can't be read, which stays until its text is discarded.
import browser
import widgets/dialog
import ../state/unreadable

pub view DamagedSaves() {
  if unreadable.texts.is_empty() { return }
  <div class="alert danger unreadable" role="alert">
    <p>
      "What this browser had saved can't be read, so the page has started afresh. The old text is kept until you discard it, and someone may be able to repair it. If you have a backup, open it from Files."
    </p>
    <ul>
      for text in unreadable.texts {
        <li class="row">
          <button class="small" on.click={Files.download(File([text], "unreadable save.txt"))}>
            "Download the old text"
          </button>
          <button class="small" on.click={ask_to_discard(text)}>"Discard the old text"</button>
          <small>"{text.size.with_noun("byte", "bytes")}"</small>
        </li>
      }
    </ul>
  </div>
}

action ask_to_discard(text: Text) {
  skip if running

  if await dialog.confirm(
    "Discard the old text?",
    detail: "Undo can't bring it back. Your new work stays.",
    accept: "Discard for good",
    decline: "Keep it",
    is_destructive: true,
  ) {
    unreadable.discard(text)
  }
}
