// The band across the top of the page.
import icons { Icon }
import ../state/commands
import ../state/history
import ../state/saved
import ./files { FilesMenu }
import ./help { Help }
import ./pasting

pub view Masthead() {
  var shows_help = false

  <header class="masthead dark">
    <h1>"Are these words related?"</h1>
    <div class="segmented" role="group" aria-label="Which words">
      <button aria-pressed={saved.book.is_practising} on.click={commands.turn_to(true)}>
        "Practice family"
      </button>
      <button aria-pressed={not saved.book.is_practising} on.click={commands.turn_to(false)}>
        "My word lists"
      </button>
    </div>
    <div class="row">
      <button class="paste" on.click={pasting.open()}>
        <Icon name={icons.clipboard_paste}/>"Paste word lists"
      </button>
      <button
        class="ghost icon"
        aria-label="Undo"
        data-tip="Undo"
        disabled={not history.can_undo}
        on.click={commands.undo()}
      >
        <Icon name={icons.undo_2}/>
      </button>
      <button
        class="ghost icon"
        aria-label="Redo"
        data-tip="Redo"
        disabled={not history.can_redo}
        on.click={commands.redo()}
      >
        <Icon name={icons.redo_2}/>
      </button>
      <FilesMenu/>
      <button
        class="ghost icon"
        aria-label="How it works"
        data-tip="How it works"
        on.click={@shows_help = true}
      >
        <Icon name={icons.circle_question_mark}/>
      </button>
    </div>
  </header>
  if @shows_help { <Help on.close={@shows_help = false}/> }
}
