// What the doodler can do to the picture, and what they're told if it's refused.
import widgets/dialog
import widgets/toasts
import ./desk
import ./history { most_steps }
import ./sharing { Change }
import ./rules/colors { Color }
import ./rules/doodle { Doodle, Stroke }
import ./rules/examples { is_own_work }
import ./rules/pens { Pen }
import ./rules/picture { Picture, Refusal }
import ./rules/point { Point }
import ./rules/selection { Arrangement, Selection }

pub fn draw(stroke: Stroke, goes_on: Bool = false) {
  next = desk.picture.with_stroke(stroke, goes_on: goes_on) catch refusal {
    toasts.show(explanation(refusal))
    return
  }

  apply(next, change: :line(stroke, goes_on: goes_on))
}

pub fn pour(at: Point, color: Color?) {
  apply(desk.picture.with_fill(at, color)) catch refusal { toasts.show(explanation(refusal)) }
}

pub fn erase(strokes: Set<Size>) { apply(desk.picture.without(strokes)) }
pub fn swap_pen(strokes: Set<Size>, pen: Pen) { apply(desk.picture.with_pen(strokes, pen)) }

pub fn delete(selection: Selection) { apply(selection.rest) }

// Returns false if it's refused.
pub fn rearrange(selection: Selection, arrangement: Arrangement, arrow_hold: Int? = none) -> Bool {
  apply(selection.arranged(arrangement), arrow_hold: arrow_hold) catch refusal {
    toasts.show(explanation(refusal, attempt: "make that change"))
    false
  }
}

// Only one doodle is stored, so this asks before it replaces the doodler's own.
pub action start_from(doodle: Doodle) {
  skip if running

  if is_own_work(desk.picture.doodle) {
    agrees = await dialog.confirm(
      "Replace your doodle?",
      detail: "Your doodle will be replaced. Undo can bring it back, until you take {most_steps} "
        + "more steps, make a change in another tab, or leave this page.",
      accept: "Replace it",
      decline: "Keep it",
      is_destructive: true,
    )
    if not agrees { return }
  }

  apply(Picture(doodle))
}

// Every edit ends here. Returns false if another tab has overtaken it.
fn apply(
  take next: Picture,
  take change: Change = :other,
  arrow_hold: Int? = none,
) -> ignorable Bool {
  if next.doodle == desk.picture.doodle { return true }
  if sharing.turn_away_if_stale(change) { return false }
  history.step_to(next, change, arrow_hold)
  true
}

fn explanation(refusal: Refusal, attempt: Str = "add that line") -> Text {
  match refusal {
    :on_a_line => "That's a line. Tap inside a shape to color it."
    :not_enclosed => "The color would leak out there. Close the shape first."
    :off_the_sheet => "That won't fit on the sheet. Move the lines in, or make them smaller."
    :too_tangled => "There's too much ink here to {attempt}. Erase some to make room."
  }
}
