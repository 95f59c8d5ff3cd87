// The top of the page, with its name and the buttons that act on the whole doodle.
import icons { Icon }
import ./commands
import ./desk

pub view Masthead() {
  <header>
    <h1>"Lines That Cannot Sit Still"</h1>
    <div class="actions">
      <button
        class="icon"
        aria-label="Undo"
        data-tip="Undo"
        disabled={not desk.can_undo}
        on.click={commands.run(:undo)}
      >
        <Icon name={icons.undo_2}/>
      </button>
      <button
        class="icon"
        aria-label="Redo"
        data-tip="Redo"
        disabled={not desk.can_redo}
        on.click={commands.run(:redo)}
      >
        <Icon name={icons.redo_2}/>
      </button>
      <button disabled={desk.is_blank} on.click={commands.run(:new_sheet)}>"New sheet"</button>
    </div>
  </header>
}
