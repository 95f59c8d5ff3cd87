// What the pointer is doing on the sheet. The picture changes when it's lifted.
import ./desk
import ./jobs { Job, grip_under }
import ./selecting
import ./sharing
import ./rules/doodle { Stroke }
import ./rules/handles { Grip }
import ./rules/placement { Placement }
import ./rules/point { Point }

// What's under way, and which pointer began it.
var job: Job? = none
var pointer_id = 0

var hovered: Grip? = none

pub live is_busy = @job is not none

// The line under the pen, which holds still until it's finished.
pub live wet_stroke: Stroke? = if @job is some(:line(line)) { line.stroke() } else { none }

// The strokes that will be erased or get another pen when the pointer is lifted.
pub live swept: Set<Size> = match @job {
  some(:erase(sweep) | :swap(sweep)) => sweep.strokes
  else => Set()
}

// The loop that's being drawn around some lines.
pub live lasso: List<Point> = if @job is some(:lasso(lasso)) { lasso.shown() } else { [] }

// Where the selected lines are being dragged to.
pub live trial: Placement? = if @job is some(:drag(drag)) { drag.trial() } else { none }

// The part of a selection that's held, or that a press would take hold of.
pub live grip: Grip? = match @job {
  none if selecting.is_active => @hovered
  some(:drag(drag)) if selecting.is_active => drag.grip
  else => none
}

// Redo or another tab may change the picture while the pointer is down.
task drop_stale_job {
  restart on desk.revision

  if @job is some(job) and job.holds_strokes() {
    let_go()
    sharing.turn_away_if_stale(:other)
  }
}

pub fn press(event: PointerEvent) {
  // A second finger, or the side of a hand, doesn't take over from the first.
  if event.button != 0 or (@is_busy and event.id != @pointer_id) { return }
  @job = Job.begun_by(event)
  @pointer_id = event.id
  move(event)
}

pub fn move(event: PointerEvent) {
  if not @is_busy {
    @hovered = grip_under(event)
  } else if event.id == @pointer_id {
    // A job may change the picture as it goes, so Stet won't let it be edited in its var.
    var current = @job.take() else panic("a busy hand has a job")
    current.follow(event)
    @job = current
  }
}

// No move need have come for the place where it's let go.
pub fn release(event: PointerEvent) {
  move(event)
  lift(event)
}

// Losing the pointer counts as lifting it, since a menu or another window may take the release.
pub fn lift(event: PointerEvent) {
  if event.id == @pointer_id and @job is some(job) {
    job.finish()
    let_go()
  }
}

pub fn interrupt(event: PointerEvent) {
  if event.id == @pointer_id { let_go() }
}

// Drops whatever was under way.
pub fn let_go() { @job = none }
