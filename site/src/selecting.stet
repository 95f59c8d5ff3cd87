// The lines that are selected, and what has been done to them so far.
import ./desk
import ./edits
import ./rules/colors { Color }
import ./rules/doodle { Nib }
import ./rules/handles { Grip, dragged, grip_at }
import ./rules/pens { Pen }
import ./rules/picking { line_at, lines_inside }
import ./rules/placement { Placement }
import ./rules/point { Point }
import ./rules/selection { Arrangement, Selection }

pub var selection: Selection? = none
pub var arrangement = Arrangement {}

// The desk's revision when it last showed this arrangement.
var revision = 0

pub live is_active = @selection is not none and @revision == desk.revision

// The places of the selected lines in the doodle's list.
pub live marked: List<Size> = if @is_active and @selection is some(held) { held.slots } else { [] }

task end_at_other_changes {
  restart on desk.revision

  if not @is_active { end() }
}

pub fn end() { @selection = none }

// A handle that's only tapped doesn't lose the selection.
pub fn tap(at: Point, is_on_handle: Bool) {
  if line_at(desk.picture, at) is some(line) {
    if not (is_on_handle and @marked.has(line)) { select(Set.of([line])) }
  } else if not is_on_handle {
    end()
  }
}

pub fn surround(trail: [Point]) {
  chosen = lines_inside(desk.picture, trail)
  if chosen.is_empty() { end() } else { select(chosen) }
}

fn select(chosen: Set<Size>) { hold(Selection(desk.picture, chosen)) }

fn hold(take chosen: Selection) {
  @arrangement = chosen.first_arrangement()
  @selection = chosen
  @revision = desk.revision
}

pub fn grip_under(point: Point, reach: Int) -> Grip? {
  held = @selection else return none
  grip_at(held.figure.bounds(@arrangement.placement), point, reach)
}

// Where the lines would be after a drag.
pub fn after_drag(grip: Grip, from: Point, to: Point) -> Placement? {
  held = @selection else return none
  dragged(held.figure, @arrangement.placement, grip, from, to)
}

pub fn nudge(step: Point, arrow_hold: Int) {
  held = @selection else return
  placement = held.figure.moved(@arrangement.placement, step)
  arrange(Arrangement { ..@arrangement, placement }, arrow_hold: arrow_hold)
}

pub fn flip() {
  if @selection is some(held) { place(held.figure.flipped(@arrangement.placement)) }
}

pub fn place(placement: Placement) { arrange(Arrangement { ..@arrangement, placement }) }
pub fn give_pen(pen: Pen) { arrange(Arrangement { ..@arrangement, pen }) }
pub fn give_color(color: Color) { arrange(Arrangement { ..@arrangement, color }) }
pub fn give_nib(nib: Nib) { arrange(Arrangement { ..@arrangement, nib }) }

pub fn duplicate() {
  if not @is_active { return }
  twin = Selection(desk.picture, Set.of(@marked), is_copy: true)
  if edits.rearrange(twin, twin.first_arrangement()) { hold(twin) }
}

pub fn delete() {
  if @is_active and @selection is some(held) { edits.delete(held) }
  end()
}

fn arrange(next: Arrangement, arrow_hold: Int? = none) {
  if @is_active
      and next != @arrangement
      and @selection is some(held)
      and edits.rearrange(held, next, arrow_hold: arrow_hold) {
    @arrangement = next
    @revision = desk.revision
  }
}
