// Turns strokes into a loop of frames. Every frame that's shown or saved comes from
// `Cartoon.frame`.
import json { Json }
import ./doodle { Stroke }
import ./gestures { Spot, gesture, spots_along }
import ./leashes { longest_leash }
import ./mesh { Mesh, Pull }
import ./pens { frame_count }
import ./point { Point, pixel }
import ./promises {
  keeps_apart, keeps_seams, keeps_to_its_room, keeps_touches, lines_stay_apart, room_is_kept,
  seams_are_kept, touches_are_kept,
}
import ./rig { Rig, keeps_limits, keeps_stitches }
import ./seams { all_hold }
import ./tension { Tension }
import ./unison { in_unison }
import ./weaving { is_web_of }
import ./web { weave }

pub table Energy | label: Str | gain: F64 {
  calm           | "Calm"     | 0.5
  lively         | "Lively"   | 1.0
  wild           | "Wild"     | 1.8
}

pub Energy is Json

pub type Cartoon {
  pub readonly strokes: List<Stroke>,
  pub readonly rig: Rig,
  pub readonly frame_count: Size,
  spots: List<List<Spot>>,
  mesh: Mesh,
  tension: Tension,
}
  claim is_web_of(@rig.web, @strokes)
  claim @frame_count > 0
  claim every stroke in @strokes { @frame_count % stroke.pen.period == 0 }

pub fn Cartoon.new(strokes: [Stroke]) -> Cartoon {
  claim result.strokes == strokes

  rig = Rig(weave(strokes))
  spots = rig.web.lines.map(knots => spots_along(knots.map(knot => rig.web.knots[knot])))
  Cartoon {
    strokes,
    frame_count: frame_count(strokes.map(stroke => stroke.pen)),
    spots: in_unison(strokes, rig, spots),
    mesh: Mesh(rig.web),
    tension: Tension(rig),
    rig,
  }
}

// Where each knot is in one frame. Any number will do, since the frames go on repeating.
pub fn Cartoon.frame(self, number: Size, energy: Energy) -> List<Point> {
  claim result.size == @rig.web.knots.size
  claim keeps_stitches(@rig.web, result)
  claim keeps_limits(@rig.web, result)
  claim keeps_touches(@strokes, @rig.web, result)
  claim keeps_seams(@rig.web, result)
  claim keeps_to_its_room(@strokes, @rig.web, result)
  claim keeps_apart(@strokes, @rig.web, result)

  frame = @frame_on(@beats(number), energy)
  proof touches_are_kept(@rig.web, @strokes, frame)
  proof seams_are_kept(@rig.web, @strokes, @rig.pins, frame)
  proof room_is_kept(@rig.web, @strokes, frame)
  proof lines_stay_apart(@rig.web, @strokes, frame)
  frame
}

// Nothing here counts frames by the loop's length, so this says that there's no jump: what would
// naturally follow the last frame is the first.
pub proof fn comes_around(cartoon: Cartoon, number: Size, next_time: Size, energy: Energy) {
  require next_time == number + cartoon.frame_count
  claim cartoon.frame(next_time, energy) == cartoon.frame(number, energy)

  prove cartoon.beats(next_time) == cartoon.beats(number)
}

fn Cartoon.beats(self, number: Size) -> List<Int> {
  @strokes.map(stroke => stroke.pen.beat(number))
}

fn Cartoon.frame_on(self, beats: [Int], energy: Energy) -> List<Point> {
  claim result.size == @rig.web.knots.size
  claim keeps_stitches(@rig.web, result) and keeps_limits(@rig.web, result)
  claim all_hold(@rig.pins, result)

  wishes = @mesh.blend(@pulls(beats, energy)).map(motion => motion.rounded())
  @rig.pose(@tension.settle(@rig, @mesh, wishes))
}

fn Cartoon.pulls(self, beats: [Int], energy: Energy) -> List<Pull> {
  var pulls = List<Pull>()
  for i, stroke in @strokes {
    for j, knot in @rig.web.lines[i] {
      spot = @spots[i][j]
      motion = gesture(stroke.pen, beats[i], spot) * (ease(@rig.leash(knot)) * energy.gain)

      // A small detail gets only its share of the leash. With all of it, a wild leap would take it
      // as far as a big shape.
      pulls.push(Pull { knot, motion: motion.at_most(spot.strength * F64(longest_leash / pixel)) })
    }
  }

  pulls
}

// A line on a short leash makes smaller gestures. At full size, the leash would flatten them.
fn ease(leash: Int) -> F64 { min(0.25 + F64(leash) / F64(6 * pixel), 1.0) }
