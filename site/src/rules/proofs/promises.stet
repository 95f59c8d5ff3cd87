// Why a frame that keeps the rig's rules, on the web of some strokes, keeps the promises.
part of promises

import ../exact { Fraction, Place, within_both_ways, within_by_way_of }
import ../rig { keeps_stitches }
import ../segment { Segment }
import ../weaving {
  are_knotted, are_lines_of, follow_strokes, hold_touches, is_on_stroke, is_stitched, is_web_of,
  runs_through, share_a_knot, tie_strokes,
}
import ../web { Thread, ends_are_knots }

proof fn thread_is_sound(web: Web, strokes: [Stroke], thread: Thread) {
  require is_web_of(web, strokes), web.threads.has(thread)
  claim runs_through(thread, web.knots) and web.lines.size == strokes.size
  claim if not thread.is_stitch {
    thread.stroke < strokes.size
      and thread.segment.radius == strokes[thread.stroke].nib.radius
      and every knot in thread.knots { web.lines[thread.stroke].has(knot) }
  }

  unfold is_web_of(web, strokes)
  unfold are_knotted(web.threads, web.knots)
  unfold follow_strokes(web.threads, strokes)
  unfold are_lines_of(web.lines, web.threads)
}

// The thread that stands for one place on a stroke.
spec fn thread_near(web: Web, strokes: [Stroke], number: Int, leg: Int, along: Fraction) -> Thread {
  opaque

  require is_web_of(web, strokes),
    0 <= number < strokes.size,
    0 <= leg < strokes[number].points.size

  claim web.threads.has(result) and is_on_stroke(result, number)
  claim result.segment.comes_near(strokes[number].leg(leg).at(along), 1)

  place = strokes[number].leg(leg).at(along)
  unfold is_web_of(web, strokes)
  unfold follow_strokes(web.threads, strokes)
  web.threads.first_where(
    thread => is_on_stroke(thread, number) and thread.segment.comes_near(place, 1)
  ) else never
}

proof fn within_if_both_are_near(a: Segment, b: Segment, here: Place, there: Place, reach: Int) {
  require a.comes_near(here, 1), b.comes_near(there, 1), here.is_within(there, reach)
  claim a.comes_within(b, reach + 2) and b.comes_within(a, reach + 2)

  unfold a.comes_near(here, 1)
  unfold b.comes_near(there, 1)
  unfold a.comes_within(b, reach + 2)
  unfold b.comes_within(a, reach + 2)
  prove every on_a: Fraction {
    every on_b: Fraction {
      if here.is_within(a.at(on_a), 1) and there.is_within(b.at(on_b), 1) {
        a.at(on_a).is_within(b.at(on_b), reach + 2) and b.at(on_b).is_within(a.at(on_a), reach + 2)
      }
    }
  } by {
    within_both_ways(here, a.at(on_a), 1)
    within_by_way_of(a.at(on_a), here, there, 1, reach)
    within_by_way_of(a.at(on_a), there, b.at(on_b), reach + 1, 1)
    within_both_ways(a.at(on_a), b.at(on_b), reach + 2)
  }
}

proof fn tied_if_touching(web: Web, strokes: [Stroke], a: Thread, b: Thread, reach: Size) {
  require is_web_of(web, strokes), web.threads.has(a), web.threads.has(b)
  require not a.is_stitch, not b.is_stitch, a.stroke < b.stroke
  require reach <= a.segment.radius + b.segment.radius + bleed,
    a.segment.comes_within(b.segment, reach)
  claim tie_strokes(web.threads, a.stroke, b.stroke, reach)

  unfold is_web_of(web, strokes)
  unfold hold_touches(web.threads)
}

proof fn close_if_tied(
  web: Web,
  strokes: [Stroke],
  frame: [Point],
  first: Size,
  second: Size,
  reach: Size,
) {
  require is_web_of(web, strokes), frame.size == web.knots.size, keeps_stitches(web, frame)
  require tie_strokes(web.threads, first, second, reach)
  claim are_close(web, frame, first, second, reach)

  unfold tie_strokes(web.threads, first, second, reach)
  unfold are_close(web, frame, first, second, reach)
  prove every a in web.threads {
    every b in web.threads {
      every knot in a.knots {
        if is_on_stroke(a, first) and is_on_stroke(b, second) and b.knots.has(knot) {
          are_close(web, frame, first, second, reach)
        }
      }
    }
  } by {
    thread_is_sound(web, strokes, a)
    thread_is_sound(web, strokes, b)
    prove measures_within(frame[knot], frame[knot], reach)
  }

  prove every a in web.threads {
    every b in web.threads {
      every stitch in web.threads {
        if is_on_stroke(a, first) and is_on_stroke(b, second) and is_stitched(stitch, a, b, reach) {
          are_close(web, frame, first, second, reach)
        }
      }
    }
  } by {
    thread_is_sound(web, strokes, a)
    thread_is_sound(web, strokes, b)
    thread_is_sound(web, strokes, stitch)
    ends_are_knots(stitch, web.knots)
    prove measures_within(frame[stitch.first()], frame[stitch.last()], reach)
  }
}

pub proof fn touches_are_kept(web: Web, strokes: [Stroke], frame: [Point]) {
  require is_web_of(web, strokes), frame.size == web.knots.size, keeps_stitches(web, frame)
  claim keeps_touches(strokes, web, frame)

  prove every b, second in strokes {
    every a, first in strokes[..b] {
      every reach: u16 {
        every i in 0..first.points.size {
          every j in 0..second.points.size {
            if reach + 2 <= first.nib.radius + second.nib.radius + bleed
                and first.leg(i).comes_within(second.leg(j), reach) {
              are_close(web, frame, a, b, reach + 2)
            }
          }
        }
      }
    }
  } by {
    touch_is_kept(web, strokes, frame, a, i, b, j, reach)
  }

  unfold keeps_touches(strokes, web, frame)
}

proof fn touch_is_kept(
  web: Web,
  strokes: [Stroke],
  frame: [Point],
  a: Size,
  i: Int,
  b: Size,
  j: Int,
  reach: u16,
) {
  require is_web_of(web, strokes), frame.size == web.knots.size, keeps_stitches(web, frame)
  require a < b < strokes.size, 0 <= i < strokes[a].points.size, 0 <= j < strokes[b].points.size
  require reach + 2 <= strokes[a].nib.radius + strokes[b].nib.radius + bleed
  require strokes[a].leg(i).comes_within(strokes[b].leg(j), reach)
  claim are_close(web, frame, a, b, reach + 2)

  (first, second) = (strokes[a].leg(i), strokes[b].leg(j))
  unfold first.comes_within(second, reach)
  prove every here: Fraction {
    every there: Fraction {
      if first.at(here).is_within(second.at(there), reach) {
        are_close(web, frame, a, b, reach + 2)
      }
    }
  } by {
    (on_a, on_b) = (thread_near(web, strokes, a, i, here), thread_near(web, strokes, b, j, there))
    thread_is_sound(web, strokes, on_a)
    thread_is_sound(web, strokes, on_b)
    within_if_both_are_near(on_a.segment, on_b.segment, first.at(here), second.at(there), reach)
    tied_if_touching(web, strokes, on_a, on_b, reach + 2)
    close_if_tied(web, strokes, frame, a, b, reach + 2)
  }
}
