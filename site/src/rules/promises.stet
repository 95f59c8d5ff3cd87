// The brief's rules, said of the strokes as they were drawn and the lines as they're painted. They
// rest on nothing that the code measures. `Cartoon.frame` and `Picture` are proved to keep them.
import ./areas { Patch }
import ./contacts { bleed }
import ./doodle { Stroke }
import ./exact { Fraction, Place, between, exactly, measures_within }
import ./leashes { longest_leash }
import ./point { Point }
import ./weaving { has_step, is_on_stroke }
import ./web { Thread, Web }

part proofs/promises

// Strokes that touch are as close in the frame as they are anywhere at rest, to within rounding.
pub spec fn keeps_touches(strokes: [Stroke], web: Web, frame: [Point]) -> Bool {
  opaque

  every b, second in strokes {
    every a, first in strokes[..b] {
      every reach: u16 {
        if reach + 2 <= first.nib.radius + second.nib.radius + bleed
            and come_within(first, second, reach) {
          are_close(web, frame, a, b, reach + 2)
        }
      }
    }
  }
}

pub spec fn come_within(first: Stroke, second: Stroke, reach: Int) -> Bool {
  any i in 0..first.points.size {
    any j in 0..second.points.size { first.leg(i).comes_within(second.leg(j), reach) }
  }
}

spec fn are_close(web: Web, frame: [Point], a: Int, b: Int, reach: Int) -> Bool {
  opaque

  0 <= a < web.lines.size and 0 <= b < web.lines.size and any here in web.lines[a] {
    any there in web.lines[b] {
      here < frame.size and there < frame.size and measures_within(frame[here], frame[there], reach)
    }
  }
}

// A touch stays shut all along. Wherever an end of a thread touches another thread, the frame has
// that line within 0.8 pixels more of it. The two may be parts of one stroke.
pub spec fn keeps_seams(web: Web, frame: [Point]) -> Bool {
  opaque

  frame.size == web.knots.size and every a, thread in web.threads {
    every b, other in web.threads {
      every knot in [thread.first(), thread.last()] {
        every reach: u16 {
          if a != b
              and not thread.is_stitch
              and not other.is_stitch
              and reach <= thread.segment.radius + other.segment.radius + bleed
              and other.segment.comes_near(exactly(web.knots[knot]), reach) {
            any c, nearby in web.threads {
              are_one_touch(web.threads, b, c, web.knots[knot], reach + 2)
                and is_painted_near(nearby, frame, frame[knot], reach + 8)
            }
          }
        }
      }
    }
  }
}

// Whether a stroke stays near the point all the way from one thread to the other. So a stroke that
// goes away and comes back touches twice, and one touch can't stand in for the other.
spec fn are_one_touch(threads: [Thread], b: Int, c: Int, point: Point, reach: Int) -> Bool {
  require 0 <= b < threads.size, 0 <= c < threads.size

  every i in min(b, c)..=max(b, c) {
    is_on_stroke(threads[i], threads[b].stroke)
      and threads[i].segment.comes_near(exactly(point), reach)
  }
}

spec fn is_painted_near(thread: Thread, frame: [Point], point: Point, reach: Int) -> Bool {
  opaque

  any i, to in thread.knots {
    from = thread.knots[max(i - 1, 0)]
    from < frame.size and to < frame.size and any along: Fraction {
      exactly(point).is_within(between(frame[from], frame[to], along), reach)
    }
  }
}

// Any place on the center of a painted line: at a knot, or on the way there from the one before.
spec data Speck { line: Size, step: Size, along: Fraction }

spec fn Speck.is_on(self, web: Web) -> Bool {
  @line < web.lines.size
    and @step < web.lines[@line].size
    and every knot in web.lines[@line] { knot < web.knots.size }
}

// Where it is when the knots are at `places`.
spec fn Speck.at(self, web: Web, places: [Point]) -> Place {
  require @is_on(web), places.size == web.knots.size

  knots = web.lines[@line]
  between(places[knots[max(@step - 1, 0)]], places[knots[@step]], @along)
}

spec fn are_connected(web: Web, a: Int, b: Int) -> Bool {
  opaque

  piece_of_line(web, a) == piece_of_line(web, b)
}

spec fn piece_of_line(web: Web, number: Int) -> Size? {
  if number < 0 or number >= web.lines.size or web.lines[number].is_empty() { return none }
  knot = web.lines[number][0]
  if knot < web.pieces.size { web.pieces[knot] } else { none }
}

// No point strays farther than the longest leash, or than a third of the bare paper between it and
// an unconnected stroke. That paper is rounded up to a tenth of a pixel, and given two more.
pub spec fn keeps_to_its_room(strokes: [Stroke], web: Web, frame: [Point]) -> Bool {
  opaque

  frame.size == web.knots.size and web.lines.size == strokes.size and every speck: Speck {
    if speck.is_on(web) {
      (home, place) = (speck.at(web, web.knots), speck.at(web, frame))
      place.is_within(home, longest_leash) and every number, neighbor in strokes {
        every reach: u16 {
          if not are_connected(web, speck.line, number) and comes_near(neighbor, home, reach) {
            place.is_within(
              home,
              max(reach + 2 - strokes[speck.line].nib.radius - neighbor.nib.radius, 0) / 3,
            )
          }
        }
      }
    }
  }
}

spec fn comes_near(stroke: Stroke, place: Place, reach: Int) -> Bool {
  any i in 0..stroke.points.size { stroke.leg(i).comes_near(place, reach) }
}

// The harm that the limit is there to prevent: the ink of unconnected lines never meets.
pub spec fn keeps_apart(strokes: [Stroke], web: Web, frame: [Point]) -> Bool {
  opaque

  frame.size == web.knots.size and web.lines.size == strokes.size and every a: Speck {
    every b: Speck {
      if a.is_on(web) and b.is_on(web) and not are_connected(web, a.line, b.line) {
        not a.at(web, frame)
          .is_within(b.at(web, frame), strokes[a.line].nib.radius + strokes[b.line].nib.radius)
      }
    }
  }
}

// Each color's edge is closed, and every step of it is a step of a line or a stitch. They're
// painted through the same knots, so wherever a frame puts those, the color ends under the ink.
pub spec fn end_under_ink(patches: [Patch], web: Web) -> Bool {
  opaque

  every patch in patches {
    every ring in patch.rings {
      every i, knot in ring {
        is_inked(web, ring[if i == 0 { ring.size - 1 } else { i - 1 }], knot)
      }
    }
  }
}

spec fn is_inked(web: Web, a: Size, b: Size) -> Bool {
  opaque

  (any line in web.lines { has_step(line, a, b) or has_step(line, b, a) })
    or any thread in web.threads {
      thread.is_stitch and (has_step(thread.knots, a, b) or has_step(thread.knots, b, a))
    }
}
