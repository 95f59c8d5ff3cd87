// Where a pointer's events are on the sheet, and how well it can be aimed.
import browser
import ./rules/doodle { nearest_on_sheet, sheet, sheet_size }
import ./rules/point { Point, pixel }
import ./rules/vector { Vector }

pub fn place_on_sheet(event: PointerEvent) -> Point { nearest_on_sheet(place_of(event)) }

// Select follows the pointer past the edge, to loop a line that's on it or to push one up to it.
pub fn place_near_sheet(event: PointerEvent) -> Point {
  sheet.grown(3 * sheet_size).nearest_to(place_of(event))
}

fn place_of(event: PointerEvent) -> Point {
  (Vector { x: event.x, y: event.y } * scale_of(event)).rounded()
}

// The browser puts all the moves that the page hasn't had time for into one event, which has the
// place of the last. Some browsers don't tell the others.
pub fn reports_in(event: PointerEvent) -> List<PointerEvent> {
  whole = browser.event_of(event.handle)?.as<browser.PointerEvent>() else return [event]
  parts = if whole.supports("getCoalescedEvents") { whole.get_coalesced_events() } else { [] }
  if parts.is_empty() { return [event] }
  parts.map(part => PointerEvent {
    ..event,
    x: event.x + part.client_x - event.client_x,
    y: event.y + part.client_y - event.client_y,
  })
}

// How far a tap may slip, and how far from a handle a press may land.
pub fn slip_of(event: PointerEvent) -> Int { on_sheet(aim_of(event).slip, event) }
pub fn reach_of(event: PointerEvent) -> Int { on_sheet(aim_of(event).reach, event) }

// These are in the screen's pixels.
table Aim | slip: F64 | reach: F64 {
  sharp   | 3.0       | 12.0
  blunt   | 7.0       | 22.0
}

fn aim_of(event: PointerEvent) -> Aim {
  if event.touch or event.pen { :blunt } else { :sharp }
}

// How many of the sheet's pixels there are to one of the screen's.
fn scale_of(event: PointerEvent) -> F64 { F64(sheet_size / pixel) / max(event.width, 1.0) }

fn on_sheet(screen_pixels: F64, event: PointerEvent) -> Int {
  (screen_pixels * scale_of(event) * F64(pixel)).to_int_clamped(0, sheet_size)
}
