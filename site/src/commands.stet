// What the buttons and the keyboard can ask for.
import browser
import widgets/shortcuts { Command }
import ./edits
import ./hand
import ./history
import ./projector
import ./selecting
import ./rules/doodle { Doodle }
import ./rules/pens { Pen }
import ./rules/point { Point, pixel }
import ./tools { Tool }

pub type Request =
  | tool(Tool)
  | pen(Pen)
  | undo
  | redo
  | play_or_pause
  | xray
  | new_sheet
  | let_go
  | nudge(x: Int, y: Int)
  | delete

const keyboard: List<Command<Request>> = [
  Command { id: :tool(:draw), label: "Draw", keys: "d" },
  Command { id: :tool(:fill), label: "Fill", keys: "f" },
  Command { id: :tool(:erase), label: "Erase", keys: "e" },
  Command { id: :tool(:swap), label: "Swap", keys: "s" },
  Command { id: :tool(:select), label: "Select", keys: "v" },
  Command { id: :pen(:shiver), label: "Shiver", keys: "1" },
  Command { id: :pen(:ripple), label: "Ripple", keys: "2" },
  Command { id: :pen(:hiccup), label: "Hiccup", keys: "3" },
  Command { id: :pen(:doze), label: "Doze", keys: "4" },
  Command { id: :play_or_pause, label: "Play or pause", keys: "p" },
  Command { id: :xray, label: "X-ray", keys: "x" },
  Command { id: :undo, label: "Undo", keys: "mod+z" },
  Command { id: :redo, label: "Redo", keys: "mod+shift+z" },
  Command { id: :let_go, label: "Let go", keys: "escape" },
]

// These are left to the browser while nothing is selected, so that the arrows still scroll.
const selection_keys: List<Command<Request>> = [
  Command { id: :nudge(-1, 0), label: "Move left", keys: "left" },
  Command { id: :nudge(1, 0), label: "Move right", keys: "right" },
  Command { id: :nudge(0, -1), label: "Move up", keys: "up" },
  Command { id: :nudge(0, 1), label: "Move down", keys: "down" },
  Command { id: :delete, label: "Delete", keys: "delete" },
  Command { id: :delete, label: "Delete", keys: "backspace" },
]

pub const all_keys = keyboard + selection_keys

var listener = shortcuts.Listener()

// Each time that an arrow goes down, a hold begins. Its repeats share its number.
var arrow_hold = 0

pub fn press_key(event: KeyEvent) {
  if event.key.starts_with("Arrow") and not event.repeat { @arrow_hold += 1 }
  keys = if selecting.is_active { all_keys } else { keyboard }
  request = @listener.press(event, keys) else return
  if not (request is :nudge(..) and is_backlog(event)) { run(request) }
}

// A held key repeats faster than a dense picture can change. If every repeat counted, the lines
// would go on moving long after it was let go.
fn is_backlog(event: KeyEvent) -> Bool {
  event.repeat and window.performance.now() - event.time_stamp > 100.0
}

pub fn run(request: Request) {
  if request is :undo | :redo { selecting.end() }
  match request {
    :tool(tool) => tools.pick_tool(tool)
    :pen(pen) => tools.pick_pen(pen)
    :undo => if hand.is_busy { hand.let_go() } else { history.step_back() }
    :redo => history.step_forward()
    :play_or_pause => projector.play_or_pause()
    :xray => tools.switch_xray()
    :new_sheet => edits.start_from(Doodle {})
    :let_go => if hand.is_busy { hand.let_go() } else { selecting.end() }
    :nudge(x, y) => selecting.nudge(Point { x: x * pixel, y: y * pixel }, @arrow_hold)
    :delete => selecting.delete()
  }
}
