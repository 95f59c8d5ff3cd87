// The brief's rules, said of the strokes as they were drawn and the lines as they're painted. They
// mention no thread, stitch, leash or measured gap. `Cartoon.frame` is proved to keep them.
import ./contacts { bleed }
import ./doodle { Stroke }
import ./exact { measures_within }
import ./point { Point }
import ./web { Web }

part proofs/promises

// Strokes that touch are as close in the frame as they are anywhere at rest, to within rounding.
pub spec fn keeps_touches(strokes: [Stroke], web: Web, frame: [Point]) -> Bool {
  opaque

  every b, second in strokes {
    every a, first in strokes[..b] {
      every reach: u16 {
        if reach + 2 <= first.nib.radius + second.nib.radius + bleed
            and come_within(first, second, reach) {
          are_close(web, frame, a, b, reach + 2)
        }
      }
    }
  }
}

spec fn come_within(first: Stroke, second: Stroke, reach: Int) -> Bool {
  any i in 0..first.points.size {
    any j in 0..second.points.size { first.leg(i).comes_within(second.leg(j), reach) }
  }
}

spec fn are_close(web: Web, frame: [Point], a: Int, b: Int, reach: Int) -> Bool {
  opaque

  0 <= a < web.lines.size and 0 <= b < web.lines.size and any here in web.lines[a] {
    any there in web.lines[b] {
      here < frame.size and there < frame.size and measures_within(frame[here], frame[there], reach)
    }
  }
}
