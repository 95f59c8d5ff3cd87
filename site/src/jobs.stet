// What each tool does, from when the pointer is pressed until it's lifted.
import ./desk
import ./edits
import ./pointer { place_near_sheet, place_on_sheet, reach_of, reports_in, slip_of }
import ./selecting
import ./tools
import ./rules/doodle { Course, Stroke }
import ./rules/handles { Grip }
import ./rules/handwriting { extend_trail, smoothed, thinned }
import ./rules/placement { Placement }
import ./rules/point { Point }

// The tool is asked for only once, so a job goes on as it began. Select has two: a drag if it
// begins on the selection, and otherwise a lasso.
pub type Job = line(Line) | pour(Point) | erase(Sweep) | swap(Sweep) | lasso(Lasso) | drag(Drag)

pub fn Job.begun_by(event: PointerEvent) -> Job {
  at = if tools.tool == :select { place_near_sheet(event) } else { place_on_sheet(event) }
  match tools.tool {
    :draw => :line(Line { trail: [at] })
    :fill => :pour(at)
    :erase => :erase(Sweep { from: at, to: at })
    :swap => :swap(Sweep { from: at, to: at })
    :select => if grip_under(event) is some(grip) {
      :drag(Drag { grip, from: at, to: at })
    } else {
      :lasso(Lasso { trail: [at] })
    }
  }
}

pub fn grip_under(event: PointerEvent) -> Grip? {
  selecting.grip_under(place_near_sheet(event), reach_of(event))
}

pub fn Job.follow(edit self, event: PointerEvent) {
  match edit self {
    :line(line) => line.follow(event)
    :pour(_) => {}
    :erase(sweep) | :swap(sweep) => sweep.follow(event)
    :lasso(lasso) => lasso.follow(event)
    :drag(drag) => drag.follow(event)
  }
}

pub fn Job.finish(self) {
  match self {
    :line(line) => line.draw()
    :pour(at) => edits.pour(at, tools.fill_color)
    :erase(sweep) => sweep.erase()
    :swap(sweep) => sweep.swap()
    :lasso(lasso) => lasso.select()
    :drag(drag) => drag.drop()
  }
}

// A sweep or a drag knows strokes by their places in the list, so it can't outlast a change to the
// picture.
pub fn Job.holds_strokes(self) -> Bool { self is :erase(_) | :swap(_) | :drag(_) }

pub type Line {
  trail: List<Point>,
  // How many events have made the trail longer. One comes in each frame, whatever the mouse's rate.
  moves: Int = 0,
}

// That's about ten seconds of drawing. A longer line goes on as a new stroke, so that an endless
// scribble can't build up more work than the page could do at once.
const most_moves = 600

fn Line.follow(edit self, event: PointerEvent) {
  size = @trail.size
  for to in thinned(@trail[size - 1], reports_in(event).map(place_on_sheet)) {
    extend_trail(edit @trail, to)
  }

  if @trail.size > size { @moves += 1 }
  if @moves >= most_moves { @split() }
}

fn Line.split(edit self) {
  @draw(goes_on: true)
  self = Line { trail: [@trail[@trail.size - 1]] }
}

pub fn Line.stroke(self) -> Stroke? {
  points = try Course.of(smoothed(@trail))
  Stroke { pen: tools.pen, color: tools.line_color, nib: tools.nib, points }
}

fn Line.draw(self, goes_on: Bool = false) {
  if @stroke() is some(stroke) { edits.draw(stroke, goes_on: goes_on) }
}

// It began at `from`, and has brushed these strokes on its way to `to`.
pub type Sweep { from: Point, to: Point, pub readonly strokes: Set<Size> = Set() }

fn Sweep.follow(edit self, event: PointerEvent) {
  for to in reports_in(event).map(place_on_sheet) {
    for stroke in desk.picture.strokes_along(@to, to) { @strokes.add(stroke) }
    @to = to
  }
}

fn Sweep.erase(self) {
  if not @strokes.is_empty() {
    edits.erase(@strokes)
  } else if desk.picture.color_at(@from) is not none {
    edits.pour(@from, none)
  }
}

fn Sweep.swap(self) {
  if not @strokes.is_empty() { edits.swap_pen(@strokes, tools.pen) }
}

// A lasso or a drag is only a tap, until the pointer has gone farther than a tap may slip.
fn leaves(start: Point, places: [Point], event: PointerEvent) -> Bool {
  places.any(place => place.distance(start) > slip_of(event))
}

pub type Lasso { trail: List<Point>, is_tap: Bool = true }

fn Lasso.follow(edit self, event: PointerEvent) {
  places = reports_in(event).map(place_near_sheet)
  if leaves(@trail[0], places, event) { @is_tap = false }
  for to in places { extend_trail(edit @trail, to) }
}

pub fn Lasso.shown(self) -> List<Point> {
  if @is_tap { [] } else { @trail }
}

// Nothing can be selected while another tool is in hand.
fn Lasso.select(self) {
  if tools.tool != :select { return }
  if @is_tap { selecting.tap(@trail[0], false) } else { selecting.surround(@trail) }
}

pub type Drag { pub readonly grip: Grip, from: Point, to: Point, is_tap: Bool = true }

fn Drag.follow(edit self, event: PointerEvent) {
  places = reports_in(event).map(place_near_sheet)
  if leaves(@from, places, event) { @is_tap = false }
  @to = places[places.size - 1]
}

// Where the selected lines would be if they were dropped now.
pub fn Drag.trial(self) -> Placement? {
  if @is_tap { none } else { selecting.after_drag(@grip, @from, @to) }
}

fn Drag.drop(self) {
  if tools.tool != :select { return }
  if @is_tap {
    selecting.tap(@from, @grip is :corner(..) | :turner)
  } else if @trial() is some(placement) {
    selecting.place(placement)
  }
}
