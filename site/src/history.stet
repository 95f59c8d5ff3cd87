// The steps that this tab has taken, for Undo and Redo.
import extra/undo
import ./desk
import ./sharing { Change }
import ./rules/doodle { Doodle }
import ./rules/picture { Picture }

pub const most_steps = 100

var steps = undo.History<Doodle>.new(max_steps: most_steps)

// The hold of an arrow that made the latest step, if one did. Its repeats add to that step.
var last_arrow_hold: Int? = none

pub live can_undo = @steps.can_undo()
pub live can_redo = @steps.can_redo()

pub fn step_to(take next: Picture, take change: Change, arrow_hold: Int?) {
  if arrow_hold is none or arrow_hold != @last_arrow_hold { @steps.record(desk.picture.doodle) }
  go_to(next, change)
  @last_arrow_hold = arrow_hold
}

pub fn step_back() {
  var doodle = desk.picture.doodle
  if @steps.undo(edit doodle) { go_to(Picture(doodle), :other) }
}

pub fn step_forward() {
  var doodle = desk.picture.doodle
  if @steps.redo(edit doodle) { go_to(Picture(doodle), :other) }
}

pub fn forget() {
  @steps.clear()
  @last_arrow_hold = none
}

fn go_to(take next: Picture, take change: Change) {
  @last_arrow_hold = none
  desk.show(next)
  sharing.store_soon(change)
}
