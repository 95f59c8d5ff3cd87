// Stores the doodle in the browser, where all the tabs share it. Within the limits that the README
// gives, no tab overwrites a change that it hasn't shown, for three reasons:
//
// 1. A tab stores only in its turn, when it has heard of all that the others stored (`store_soon`).
// 2. It looks before it writes. If another tab got there first, that tab's doodle is taken, and
//    this one's waiting changes are made again on it or refused (`store`, `follow_other_tab`).
// 3. What the doodler did before that doodle was shown was aimed at the old one, so it's refused
//    too (`turn_away_if_stale`).
import storage
import widgets/toasts
import ./desk
import ./edits
import ./history
import ./turns
import ./rules/doodle { Doodle, Stroke }
import ./rules/examples { Example }
import ./rules/picture { Picture }

// Only a line can be added to whatever another tab has done. Any other change might spoil that.
pub type Change = line(Stroke, goes_on: Bool) | other

live slot = storage.slot("doodle", Example.cat.doodle(), on.outside_change: follow_other_tab())

// The changes that are on the sheet, and wait for this tab's turn.
var waiting = List<Change>()

// Whether the input that's being handled may have come before another tab's change was shown.
var is_input_stale = false

pub fn stored_doodle() -> Doodle { @slot.value }

// Stores a change that the desk already shows.
pub fn store_soon(take change: Change) {
  @waiting.push(change)
  if turns.is_mine { store() } else { store_in_next_turn() }
}

action store_in_next_turn() {
  queue if running

  if not @waiting.is_empty() { await turns.take_one(() => store()) }
}

// A page that's being left can't wait for its turn.
task store_on_leaving {
  loop {
    await Window.wait_for(["pagehide"])
    if not @waiting.is_empty() { store() }
  }
}

fn store() {
  // This calls `follow_other_tab` if there's news, and then only lines are still waiting.
  @slot.read_again()
  if @waiting.is_empty() { return }
  @waiting.clear()
  @slot.set(desk.picture.doodle)
  turns.hold_while_news_spreads()
}

fn follow_other_tab() {
  overtaken = replace(edit @waiting, [])

  // Otherwise Undo here would take back what was drawn there.
  history.forget()
  desk.show(Picture(stored_doodle()))
  for change in overtaken {
    if change is :line(stroke, goes_on) { edits.draw(stroke, goes_on: goes_on) }
  }

  if overtaken.has(:other) { say_overtaken() }
  let_stale_input_pass()
}

// Working out the other tab's doodle may take seconds, and input piles up meanwhile. The browser
// hands all of that over before it ends even a short sleep.
action let_stale_input_pass() {
  restart if running

  @is_input_stale = true
  await sleep(50ms)
  @is_input_stale = false
}

// Returns true, and tells the doodler, if a change was aimed at a doodle that another tab has
// just replaced.
pub fn turn_away_if_stale(change: Change) -> ignorable Bool {
  if change is :line(..) or not @is_input_stale { return false }
  say_overtaken()
  true
}

fn say_overtaken() {
  toasts.show("Another tab had just changed the doodle, so your change wasn't taken.")
}
