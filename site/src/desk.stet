// The picture that's being worked on, its earlier versions, and its copy in the browser's storage.
import storage
import extra/undo
import widgets/dialog
import widgets/toasts
import ./turns
import ./rules/colors { Color }
import ./rules/doodle { Doodle, Stroke }
import ./rules/examples { Example, is_own_work }
import ./rules/pens { Pen }
import ./rules/picture { Picture, Refusal }
import ./rules/point { Point }
import ./rules/selection { Arrangement, Selection }

live saved = storage.slot("doodle", Example.cat.doodle(), on.outside_change: follow_other_tab())

pub var picture = Picture(@saved.value)

// This counts the changes, so that nothing has to compare pictures to see that it's out of date.
pub var revision = 0

const most_steps = 100

var history = undo.History<Doodle>.new(max_steps: most_steps)

// The press of a key that made the latest change, if one did. Its repeats add to the same step.
var last_press: Int? = none

// Only a line can be added to whatever another tab has done. Any other change might spoil that.
type Change = line(Stroke, goes_on: Bool) | other

// The changes that are on the sheet, and wait for this tab's turn to be stored.
var unstored = List<Change>()

pub live is_blank = @picture.doodle.strokes.is_empty()
pub live can_undo = @history.can_undo()
pub live can_redo = @history.can_redo()

pub fn draw(stroke: Stroke, goes_on: Bool = false) {
  next = @picture.with_stroke(stroke, goes_on: goes_on) catch refusal {
    toasts.show(explanation(refusal))
    return
  }

  @history.record(@picture.doodle)
  keep(next, change: :line(stroke, goes_on: goes_on))
}

pub fn pour(at: Point, color: Color?) {
  change(@picture.with_fill(at, color)) catch refusal { toasts.show(explanation(refusal)) }
}

pub fn erase(strokes: Set<Size>) { change(@picture.without(strokes)) }
pub fn swap_pen(strokes: Set<Size>, pen: Pen) { change(@picture.with_pen(strokes, pen)) }

pub fn delete(selection: Selection) { change(selection.rest) }

// Returns false if it's refused.
pub fn rearrange(selection: Selection, arrangement: Arrangement, press: Int? = none) -> Bool {
  change(selection.arranged(arrangement), press: press) catch refusal {
    toasts.show(explanation(refusal, attempt: "make that change"))
    false
  }
}

// Only one doodle is stored, so this asks before it replaces the doodler's own.
pub action start_from(doodle: Doodle) {
  skip if running

  if is_own_work(@picture.doodle) {
    agrees = await dialog.confirm(
      "Replace your doodle?",
      detail: "Your doodle will be replaced. Undo can bring it back, until you take {most_steps} "
        + "more steps, make a change in another tab, or leave this page.",
      accept: "Replace it",
      decline: "Keep it",
      is_destructive: true,
    )
    if not agrees { return }
  }

  change(Picture(doodle))
}

pub fn step_back() {
  var doodle = @picture.doodle
  if @history.undo(edit doodle) { keep(Picture(doodle)) }
}

pub fn step_forward() {
  var doodle = @picture.doodle
  if @history.redo(edit doodle) { keep(Picture(doodle)) }
}

fn explanation(refusal: Refusal, attempt: Str = "add that line") -> Text {
  match refusal {
    :on_a_line => "That's a line. Tap inside a shape to color it."
    :not_enclosed => "The color would leak out there. Close the shape first."
    :off_the_sheet => "That won't fit on the sheet. Move the lines in, or make them smaller."
    :too_tangled => "There's too much ink here to {attempt}. Erase some to make room."
  }
}

// Returns false if it's refused.
fn change(take next: Picture, press: Int? = none) -> ignorable Bool {
  if next.doodle == @picture.doodle { return true }
  if catch_up.running {
    say_overtaken()
    return false
  }

  if press is none or press != @last_press { @history.record(@picture.doodle) }
  keep(next)
  @last_press = press
  true
}

pub fn say_overtaken() {
  toasts.show("Another tab had just changed the doodle, so your change wasn't taken.")
}

fn keep(take next: Picture, take change: Change = :other) {
  show(next)
  @unstored.push(change)
  if turns.linger.running { store() } else { store_in_turn() }
}

fn show(take next: Picture) {
  @picture = next
  @revision += 1
  @last_press = none
}

action store_in_turn() {
  queue if running

  if not @unstored.is_empty() { await turns.take_one(() => store()) }
}

// A page that's being left can't wait for its turn.
task store_on_leaving {
  loop {
    await Window.wait_for(["pagehide"])
    if not @unstored.is_empty() { store() }
  }
}

fn store() {
  // This follows any change that the tab hasn't heard of.
  @saved.read_again()
  if @unstored.is_empty() { return }
  @unstored.clear()
  @saved.set(@picture.doodle)
  turns.linger()
}

// The history goes, or Undo here would take back what was drawn there.
fn follow_other_tab() {
  overtaken = replace(edit @unstored, [])
  @history.clear()
  show(Picture(@saved.value))
  for change in overtaken {
    if change is :line(stroke, goes_on) { draw(stroke, goes_on: goes_on) }
  }

  if overtaken.has(:other) { say_overtaken() }
  catch_up()
}

// The presses that came while another tab's change was being worked out are handled before this
// ends. They were aimed at the doodle as it was.
pub action catch_up() {
  restart if running

  await sleep(50ms)
}
