// Tries lines that touch all along, as they do in a thickened outline or a solid patch.
import ./cartoon { Cartoon, Energy }
import ./doodle { Stroke }
import ./gaps { widening }
import ./outlines { outline }
import ./point { Point }
import ./sketches { line }

fn frames(cartoon: Cartoon, energy: Energy) -> List<List<Point>> {
  List.filled_by(cartoon.frame_count, number => cartoon.frame(number, energy))
}

fn widening_of(strokes: [Stroke], energy: Energy) -> F64 {
  cartoon = Cartoon(strokes)
  widening(cartoon.rig.web, frames(cartoon, energy))
}

// Two bold lines, whose ink overlaps by a pixel if the lower is at 312.
fn bar(lower: Int = 312) -> List<Stroke> {
  [
    line([(120, 300), (520, 300)], pen: :hiccup, nib: :bold),
    line([(120, lower), (520, lower)], pen: :ripple, nib: :bold),
  ]
}

fn rings() -> List<Stroke> {
  [
    outline(:ripple, "O 320 320 300 300", nib: :bold),
    outline(:ripple, "O 320 320 276 276", nib: :bold),
  ]
}

fn hairpin() -> List<Stroke> {
  [line([(120, 300), (520, 300), (520, 312), (120, 312)], pen: :ripple, nib: :bold)]
}

test "a bar of two pens stays shut" { expect widening_of(bar(), each(Energy.all)) <= 1.0 }

test "two rings of one pen stay shut" { expect widening_of(rings(), each(Energy.all)) <= 1.0 }

test "a stroke that doubles back stays shut" {
  expect widening_of(hairpin(), each(Energy.all)) <= 1.0
}
