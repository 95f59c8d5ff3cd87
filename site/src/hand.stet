// What the pointer is doing on the sheet. The picture changes when it's lifted.
import browser
import ./desk
import ./edits
import ./selecting
import ./sharing
import ./tools
import ./rules/doodle { Course, Stroke, nearest_on_sheet, sheet, sheet_size }
import ./rules/handles { Grip }
import ./rules/handwriting { extend_trail, smoothed, thinned }
import ./rules/placement { Placement }
import ./rules/point { Point, pixel }
import ./rules/vector { Vector }

// That's about ten seconds of drawing. A longer line goes on as a new stroke, so that an endless
// scribble can't build up more work than the page could do at once.
const most_moves = 600

// How far a tap may slip, and how far from a handle a press may land, in the screen's pixels.
table Aim | slip: F64 | reach: F64 {
  sharp   | 3.0       | 12.0
  blunt   | 7.0       | 22.0
}

fn aim_of(event: PointerEvent) -> Aim {
  if event.touch or event.pen { :blunt } else { :sharp }
}

// It keeps the tool that it began with.
data Gesture {
  pointer: Int,
  tool: tools.Tool,
  trail: List<Point>,
  // How many events have made the trail longer. One comes in each frame, whatever the mouse's rate.
  moves: Int = 0,
  swept: Set<Size> = Set(),
  is_tap: Bool = true,
  // What it has hold of, if it began on a selection.
  grip: Grip? = none,
}

var gesture: Gesture? = none

var hovered: Grip? = none

pub live is_busy = @gesture is not none

// The part of a selection that's held, or that a press would take hold of.
pub live grip: Grip? = if not selecting.is_active {
  none
} else if @gesture is some(held) {
  held.grip
} else {
  @hovered
}

// A sweep or a grip knows strokes by their places in the list, so it can't outlast a change to the
// picture. Redo or another tab could make one.
task drop_stale_sweep {
  restart on desk.revision

  if @gesture?.tool is some(:erase | :swap) or @gesture?.grip is not none {
    let_go()
    sharing.turn_away_if_stale(:other)
  }
}

// The line under the pen, which holds still until it's finished.
pub live wet_stroke = if @gesture is some(held) { stroke_of(held) } else { none }

// The strokes that will be erased or get another pen when the pointer is lifted.
pub live swept: Set<Size> = @gesture?.swept else Set()

// The loop that's being drawn around some lines.
pub live lasso: List<Point> = if @gesture is some(held)
    and held.tool == :select
    and held.grip is none
    and not held.is_tap {
  held.trail
} else {
  []
}

// Where the selected lines are being dragged to.
pub live trial: Placement? = if @gesture is some(held) { trial_of(held) } else { none }

fn trial_of(held: Gesture) -> Placement? {
  if held.is_tap { return none }
  selecting.after_drag(try held.grip, held.trail[0], held.trail[held.trail.size - 1])
}

fn stroke_of(held: Gesture) -> Stroke? {
  if held.tool != :draw { return none }
  points = try Course.of(smoothed(held.trail))
  Stroke { pen: tools.pen, color: tools.line_color, nib: tools.nib, points }
}

pub fn press(event: PointerEvent) {
  // A second finger, or the side of a hand, doesn't take over from the first.
  if event.button != 0 or (@gesture is some(held) and held.pointer != event.id) { return }
  trail: List<Point> = [place_of(event, tools.tool)]
  @gesture = Gesture { pointer: event.id, tool: tools.tool, trail, grip: grip_under(event) }
  move(event)
}

fn grip_under(event: PointerEvent) -> Grip? {
  selecting.grip_under(place_of(event, :select), on_sheet(aim_of(event).reach, event))
}

pub fn move(event: PointerEvent) {
  if @gesture is none { @hovered = grip_under(event) }
  if edit @gesture is some(held) and held.pointer == event.id { held.follow(event) }

  if @gesture is some(held) and held.tool == :draw and held.moves >= most_moves {
    if stroke_of(held) is some(stroke) { edits.draw(stroke, goes_on: true) }
    @gesture = Gesture { ..held, trail: [held.trail[held.trail.size - 1]], moves: 0 }
  }
}

// The browser puts all the moves that the page hasn't had time for into one event, which has the
// place of the last. Some browsers don't tell the others.
fn reports_in(event: PointerEvent) -> List<PointerEvent> {
  whole = browser.event_of(event.handle)?.as<browser.PointerEvent>() else return [event]
  parts = if whole.supports("getCoalescedEvents") { whole.get_coalesced_events() } else { [] }
  if parts.is_empty() { return [event] }
  parts.map(part => PointerEvent {
    ..event,
    x: event.x + part.client_x - event.client_x,
    y: event.y + part.client_y - event.client_y,
  })
}

fn Gesture.follow(edit self, event: PointerEvent) {
  size = @trail.size
  var places = reports_in(event).map(report => place_of(report, @tool))
  if @tool == :draw { places = thinned(@trail[size - 1], places) }
  for to in places {
    from = @trail[@trail.size - 1]
    extend_trail(edit @trail, to)
    if to.distance(@trail[0]) > on_sheet(aim_of(event).slip, event) { @is_tap = false }
    if @tool is :erase | :swap {
      for stroke in desk.picture.strokes_along(from, to) { @swept.add(stroke) }
    }
  }

  if @trail.size > size { @moves += 1 }
}

// No move need have come for the place where it's let go.
pub fn release(event: PointerEvent) {
  move(event)
  lift(event)
}

// Losing the pointer counts as lifting it, since a menu or another window may take the release.
pub fn lift(event: PointerEvent) {
  held = @gesture else return
  if held.pointer != event.id { return }
  finish(held)
  let_go()
}

fn finish(held: Gesture) {
  match held.tool {
    :draw => if stroke_of(held) is some(stroke) { edits.draw(stroke) }
    :fill => edits.pour(held.trail[0], tools.fill_color)
    :erase if not held.swept.is_empty() => edits.erase(held.swept)
    :erase => if desk.picture.color_at(held.trail[0]) is not none {
      edits.pour(held.trail[0], none)
    }
    :swap => if not held.swept.is_empty() { edits.swap_pen(held.swept, tools.pen) }
    :select if tools.tool != :select => {}
    :select if held.is_tap => selecting.tap(held.trail[0], held.grip is some(:corner(..) | :turner))
    :select if held.grip is none => selecting.surround(held.trail)
    :select => if trial_of(held) is some(placement) { selecting.place(placement) }
  }
}

pub fn interrupt(event: PointerEvent) {
  if @gesture?.pointer == event.id { let_go() }
}

// Drops whatever was under way.
pub fn let_go() { @gesture = none }

// Select follows the pointer past the edge, to loop a line that's on it or to push one up to it.
fn place_of(event: PointerEvent, tool: tools.Tool) -> Point {
  place = (Vector { x: event.x, y: event.y } * scale_of(event)).rounded()
  if tool == :select {
    sheet.grown(3 * sheet_size).nearest_to(place)
  } else {
    nearest_on_sheet(place)
  }
}

// How many of the sheet's pixels there are to one of the screen's.
fn scale_of(event: PointerEvent) -> F64 { F64(sheet_size / pixel) / max(event.width, 1.0) }

fn on_sheet(screen_pixels: F64, event: PointerEvent) -> Int {
  (screen_pixels * scale_of(event) * F64(pixel)).to_int_clamped(0, sheet_size)
}
