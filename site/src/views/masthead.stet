// The band across the top of the page.
import icons { Icon }
import ../state/saved

pub view Masthead() {
  <header class="masthead dark">
    <h1>"Are these words related?"</h1>
    <div class="row">
      <button
        class="ghost icon"
        aria-label="Undo"
        data-tip="Undo"
        disabled={not saved.can_undo}
        on.click={saved.undo()}
      >
        <Icon name={icons.undo_2}/>
      </button>
      <button
        class="ghost icon"
        aria-label="Redo"
        data-tip="Redo"
        disabled={not saved.can_redo}
        on.click={saved.redo()}
      >
        <Icon name={icons.redo_2}/>
      </button>
    </div>
  </header>
}
