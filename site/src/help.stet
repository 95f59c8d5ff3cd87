// A dialog that says how the page works, and lists its keys.
import widgets/dialog
import widgets/shortcuts
import ./commands
import ./rules/pens { Pen }

pub view HelpDialog(on.close) {
  <dialog.Dialog class="help" aria-label="How it works" on.close={on.close()}>
    <h2 tabindex="-1" autofocus>"How it works"</h2>
    <p>
      "You draw once, and the page traces your picture over and over, a little differently each "
      "time. Lines that touch stay joined, separate shapes never bump, and colors stay inside."
    </p>
    <ul>
      for pen in Pen.all {
        <li><b>"{pen.label}. "</b> "{pen.manner}, every {pen.period} frames."</li>
      }
    </ul>
    <p>
      <b>"Select "</b>
      "takes the lines inside a loop, or the one that you tap. Drag the box to move them, a corner "
      "to resize them, or the knob to turn them. You can also flip, copy or delete them, or choose "
      "a color or a pen for them. They stay joined, and closed shapes bring their colors along. "
      "Fine, Medium or Bold gives them all that width, and a bolder line joins any ink that it "
      "touches."
    </p>
    <p>"Your doodle is kept in this browser. Save it as a strip of frames, or as a GIF."</p>
    <shortcuts.Sheet class="keys wide-only" commands={commands.all_keys}/>
    <footer><button type="button" on.click={on.close()}>"Close"</button></footer>
  </dialog.Dialog>
}
