// Where the lines of a cartoon go, and which of them go together, for tests.
import ./cartoon { Cartoon, Energy }
import ./point { Point }
import ./web { Web }

// Where the knots are in each frame of the loop.
pub fn frames(cartoon: Cartoon, energy: Energy) -> List<List<Point>> {
  List.filled_by(cartoon.frame_count, number => cartoon.frame(number, energy))
}

// Each stroke's points, when the knots are at `frame`.
pub fn tracing(web: Web, frame: [Point]) -> List<List<Point>> {
  web.lines.map(knots => knots.map(knot => frame[knot]))
}

// Each stroke's points in each frame of the loop, at Wild.
pub fn tracings(cartoon: Cartoon) -> List<List<List<Point>>> {
  frames(cartoon, :wild).map(frame => tracing(cartoon.rig.web, frame))
}

// Whether a chain of shared knots and stitches links two strokes.
pub fn are_connected(web: Web, a: Int, b: Int) -> Bool {
  web.pieces[web.lines[a][0]] == web.pieces[web.lines[b][0]]
}
