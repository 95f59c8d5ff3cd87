// The top of the page, with its name and the buttons that act on the whole doodle.
import icons { Icon }
import widgets/menus
import ./commands
import ./desk
import ./edits
import ./history
import ./saving
import ./help { HelpDialog }
import ./ornament { Ornament }
import ./rules/examples { Example }
import ./rules/lettering { lettering }

// The name is wider than a sheet, so it's written in two parts.
const first_words =
  lettering([("LINES", :shiver, :ink), ("THAT", :doze, :ink), ("CANNOT", :hiccup, :tomato)])

const last_words = lettering([("SIT", :shiver, :ink), ("STILL", :ripple, :blue)])

pub view Masthead() {
  var shows_help = false

  <header>
    <h1>
      <span class="sr-only">"Lines That Cannot Sit Still"</span>
      <Ornament strokes={first_words} width={604} height={64}/>
      <Ornament strokes={last_words} width={290} height={64}/>
    </h1>
    <div class="actions">
      <button class="icon" aria-label="Help" data-tip="Help" on.click={@shows_help = true}>
        <Icon name={icons.circle_question_mark}/>
      </button>
      <button
        class="icon"
        aria-label="Undo"
        data-tip="Undo"
        disabled={not history.can_undo}
        on.click={commands.run(:undo)}
      >
        <Icon name={icons.undo_2}/>
      </button>
      <button
        class="icon"
        aria-label="Redo"
        data-tip="Redo"
        disabled={not history.can_redo}
        on.click={commands.run(:redo)}
      >
        <Icon name={icons.redo_2}/>
      </button>
      <button aria-label="New sheet" disabled={desk.is_blank} on.click={commands.run(:new_sheet)}>
        <span>"New" <span class="wide-only">" sheet"</span></span>
      </button>
      <menus.Menu>
        view label() { "Examples" }
        for example in Example.all {
          <menus.MenuItem on.click={edits.start_from(example.doodle())}>
            {example.label}
          </menus.MenuItem>
        }
      </menus.Menu>
      <button class="main" disabled={desk.is_blank} on.click={saving.open()}>"Save"</button>
    </div>
    if @shows_help { <HelpDialog on.close={@shows_help = false}/> }
  </header>
}
