// What it means for a web to be the web of some strokes. `weave` is proved to make one.
import ./contacts { Stretch, bleed, is_part_of, joins }
import ./doodle { Stroke }
import ./exact { Fraction, exactly, measures_within }
import ./point { Point }
import ./web { Thread, Web }

pub spec fn is_web_of(web: Web, strokes: [Stroke]) -> Bool {
  opaque

  follow_strokes(web.threads, strokes)
    and are_knotted(web.threads, web.knots)
    and hold_touches(web.threads)
    and stitch_only_touches(web.threads)
    and web.lines.size == strokes.size
    and are_lines_of(web.lines, web.threads)
    and are_pieces_of(web.pieces, web.threads)
}

pub spec fn is_on_stroke(thread: Thread, number: Int) -> Bool {
  not thread.is_stitch and thread.stroke == number
}

// Apart from stitches, the threads are the strokes, with nothing added or left out.
pub spec fn follow_strokes(threads: [Thread], strokes: [Stroke]) -> Bool {
  opaque

  (every thread in threads {
    thread.is_stitch
      or is_part_of(Stretch { segment: thread.segment, stroke: thread.stroke }, strokes)
  })
    and every number, stroke in strokes {
      every i in 0..stroke.points.size {
        every along: Fraction {
          any thread in threads {
            is_on_stroke(thread, number) and thread.segment.comes_near(stroke.leg(i).at(along), 1)
          }
        }
      }
    }
}

// Whether every thread is on its knots, and threads that cross have a knot in common.
pub spec fn are_knotted(threads: [Thread], knots: [Point]) -> Bool {
  opaque

  (every thread in threads { runs_through(thread, knots) }) and every a in threads {
    every b in threads {
      if a.segment.crosses(b.segment) { share_a_knot(a, b) }
    }
  }
}

// It goes from end to end, by way of every knot that it rounds to and none that it doesn't pass.
pub spec fn runs_through(thread: Thread, places: [Point]) -> Bool {
  opaque

  (every knot in thread.knots {
    knot < places.size and thread.segment.comes_near(exactly(places[knot]), 1)
  })
    and (every knot, place in places {
      if thread.segment.rounds_to(place) { thread.knots.has(knot) }
    })
    and places[thread.first()] == thread.segment.from
    and places[thread.last()] == thread.segment.to
}

pub spec fn share_a_knot(thread: Thread, other: Thread) -> Bool {
  any knot in thread.knots { other.knots.has(knot) }
}

// Strokes that touch are tied together, at least as close as they come anywhere.
pub spec fn hold_touches(threads: [Thread]) -> Bool {
  opaque

  every a in threads {
    every b in threads {
      every reach: Size {
        if not a.is_stitch
            and not b.is_stitch
            and a.stroke < b.stroke
            and reach <= a.segment.radius + b.segment.radius + bleed
            and a.segment.comes_within(b.segment, reach) {
          tie_strokes(threads, a.stroke, b.stroke, reach)
        }
      }
    }
  }
}

// Two strokes have a knot in common, or a stitch between them that's no longer than `reach`.
pub spec fn tie_strokes(threads: [Thread], first: Size, second: Size, reach: Size) -> Bool {
  opaque

  any a in threads {
    any b in threads {
      is_on_stroke(a, first)
        and is_on_stroke(b, second)
        and (share_a_knot(a, b) or any stitch in threads { is_stitched(stitch, a, b, reach) })
    }
  }
}

pub spec fn is_stitched(stitch: Thread, a: Thread, b: Thread, reach: Size) -> Bool {
  stitch.is_stitch
    and a.knots.has(stitch.first())
    and b.knots.has(stitch.last())
    and measures_within(stitch.segment.from, stitch.segment.to, reach)
}

pub spec fn stitch_only_touches(threads: [Thread]) -> Bool {
  opaque

  every stitch in threads {
    if stitch.is_stitch {
      any a in threads {
        any b in threads {
          not a.is_stitch and not b.is_stitch and joins(stitch.segment, a.segment, b.segment)
        }
      }
    }
  }
}

// A stroke's line goes through all of its threads, and each step of it is along one of them.
pub spec fn are_lines_of(lines: [List<Size>], threads: [Thread]) -> Bool {
  opaque

  (every thread in threads {
    thread.is_stitch or (thread.stroke < lines.size and goes_through(lines[thread.stroke], thread))
  }) and every number, line in lines { steps_along(line, number, threads) }
}

pub spec fn goes_through(line: [Size], thread: Thread) -> Bool {
  (every knot in thread.knots { line.has(knot) })
    and every i in 1..thread.knots.size { has_step(line, thread.knots[i - 1], thread.knots[i]) }
}

pub spec fn has_step(knots: [Size], from: Int, to: Int) -> Bool {
  opaque

  any i in 1..knots.size { knots[i - 1] == from and knots[i] == to }
}

pub spec fn steps_along(line: [Size], number: Int, threads: [Thread]) -> Bool {
  opaque

  every i in 0..line.size {
    any thread in threads {
      is_on_stroke(thread, number)
        and thread.knots.has(line[max(i - 1, 0)])
        and thread.knots.has(line[i])
    }
  }
}

// No thread goes from one piece to another, and no piece could be split in two without cutting one.
pub spec fn are_pieces_of(pieces: [Size], threads: [Thread]) -> Bool {
  opaque

  cuts_no_thread(pieces, threads) and every groups: List<Size> {
    if groups.size == pieces.size and cuts_no_thread(groups, threads) {
      every a in 0..pieces.size {
        every b in 0..pieces.size {
          if pieces[a] == pieces[b] { groups[a] == groups[b] }
        }
      }
    }
  }
}

// Whether each thread has all of its knots in one group.
pub spec fn cuts_no_thread(groups: [Size], threads: [Thread]) -> Bool {
  every thread in threads {
    thread.first() < groups.size and every knot in thread.knots {
      knot < groups.size and groups[knot] == groups[thread.first()]
    }
  }
}
