// Why a frame that keeps the rig's rules, on the web of some strokes, keeps the promises.
part of promises

import ../exact {
  rounding_is_short, squared_distance, within_all_along, within_both_ways, within_by_way_of,
}
import ../leashes { limit, limit_is_a_third }
import ../rig { keeps_limits, keeps_stitches }
import ../rings { are_linked, follows_threads }
import ../seams { Pin, all_hold, are_pins_of, away, give, goes_to, is_pinned, leads_closer, touch }
import ../segment { Segment, is_modest, near_all_along }
import ../weaving {
  are_lines_of, steps_along, follow_strokes, is_on_stroke, is_stitched, is_web_of, runs_through,
  share_a_knot, tie_strokes,
}
import ../web { Thread, ends_are_knots }

proof fn thread_is_sound(web: Web, strokes: [Stroke], thread: Thread) {
  require is_web_of(web, strokes), web.threads.has(thread)
  claim runs_through(thread, web.knots) and web.lines.size == strokes.size
  claim if not thread.is_stitch {
    thread.stroke < strokes.size
      and thread.segment.radius == strokes[thread.stroke].nib.radius
      and every knot in thread.knots { web.lines[thread.stroke].has(knot) }
  }
}

// The thread that stands for one place on a stroke.
spec fn thread_near(web: Web, strokes: [Stroke], number: Int, leg: Int, along: Fraction) -> Thread {
  opaque

  require is_web_of(web, strokes),
    0 <= number < strokes.size,
    0 <= leg < strokes[number].points.size

  claim web.threads.has(result) and is_on_stroke(result, number)
  claim result.segment.comes_near(strokes[number].leg(leg).at(along), 1)

  place = strokes[number].leg(leg).at(along)
  unfold is_web_of(web, strokes)
  unfold follow_strokes(web.threads, strokes)
  web.threads.first_where(
    thread => is_on_stroke(thread, number) and thread.segment.comes_near(place, 1)
  ) else never
}

pub proof fn within_if_both_are_near(
  a: Segment,
  b: Segment,
  here: Place,
  there: Place,
  reach: Int,
) {
  require a.comes_near(here, 1), b.comes_near(there, 1), here.is_within(there, reach)
  claim a.comes_within(b, reach + 2) and b.comes_within(a, reach + 2)

  prove every on_a: Fraction {
    every on_b: Fraction {
      if here.is_within(a.at(on_a), 1) and there.is_within(b.at(on_b), 1) {
        a.at(on_a).is_within(b.at(on_b), reach + 2) and b.at(on_b).is_within(a.at(on_a), reach + 2)
      }
    }
  } by {
    within_by_way_of(a.at(on_a), here, there, 1, reach)
  }
}

proof fn close_if_tied(
  web: Web,
  strokes: [Stroke],
  frame: [Point],
  first: Size,
  second: Size,
  reach: Size,
) {
  require is_web_of(web, strokes), frame.size == web.knots.size, keeps_stitches(web, frame)
  require tie_strokes(web.threads, first, second, reach)
  claim are_close(web, frame, first, second, reach)

  prove every a in web.threads {
    every b in web.threads {
      every knot in a.knots {
        if is_on_stroke(a, first) and is_on_stroke(b, second) and b.knots.has(knot) {
          are_close(web, frame, first, second, reach)
        }
      }
    }
  } by {
    thread_is_sound(web, strokes, a)
    thread_is_sound(web, strokes, b)
  }

  prove every a in web.threads {
    every b in web.threads {
      every stitch in web.threads {
        if is_on_stroke(a, first) and is_on_stroke(b, second) and is_stitched(stitch, a, b, reach) {
          are_close(web, frame, first, second, reach)
        }
      }
    }
  } by {
    thread_is_sound(web, strokes, a)
    thread_is_sound(web, strokes, b)
    ends_are_knots(stitch, web.knots)
    prove measures_within(frame[stitch.first()], frame[stitch.last()], reach)
  }
}

pub proof fn touches_are_kept(web: Web, strokes: [Stroke], frame: [Point]) {
  require is_web_of(web, strokes), frame.size == web.knots.size, keeps_stitches(web, frame)
  claim keeps_touches(strokes, web, frame)

  prove every b, second in strokes {
    every a, first in strokes[..b] {
      every reach: u16 {
        every i in 0..first.points.size {
          every j in 0..second.points.size {
            if reach + 2 <= first.nib.radius + second.nib.radius + bleed
                and first.leg(i).comes_within(second.leg(j), reach) {
              are_close(web, frame, a, b, reach + 2)
            }
          }
        }
      }
    }
  } by {
    touch_is_kept(web, strokes, frame, a, i, b, j, reach)
  }
}

proof fn touch_is_kept(
  web: Web,
  strokes: [Stroke],
  frame: [Point],
  a: Size,
  i: Int,
  b: Size,
  j: Int,
  reach: u16,
) {
  require is_web_of(web, strokes), frame.size == web.knots.size, keeps_stitches(web, frame)
  require a < b < strokes.size, 0 <= i < strokes[a].points.size, 0 <= j < strokes[b].points.size
  require reach + 2 <= strokes[a].nib.radius + strokes[b].nib.radius + bleed
  require strokes[a].leg(i).comes_within(strokes[b].leg(j), reach)
  claim are_close(web, frame, a, b, reach + 2)

  (first, second) = (strokes[a].leg(i), strokes[b].leg(j))
  prove every here: Fraction {
    every there: Fraction {
      if first.at(here).is_within(second.at(there), reach) {
        are_close(web, frame, a, b, reach + 2)
      }
    }
  } by {
    (on_a, on_b) = (thread_near(web, strokes, a, i, here), thread_near(web, strokes, b, j, there))
    within_if_both_are_near(on_a.segment, on_b.segment, first.at(here), second.at(there), reach)
    close_if_tied(web, strokes, frame, a, b, reach + 2)
  }
}

proof fn within_after_rounding(start: Point, point: Point, place: Place, reach: Int) {
  require reach >= 0, squared_distance(start, point) <= reach * reach, place.rounds_to(point)
  claim exactly(start).is_within(place, reach + 1)

  rounding_is_short(place, point)
  within_by_way_of(exactly(start), exactly(point), place, reach, 1)
}

proof fn near_if_measured(segment: Segment, point: Point, reach: Size) {
  require is_modest(point), away(segment, point) < (reach + 1) * (reach + 1)
  claim segment.comes_near(exactly(point), reach + 2)

  closest = segment.closest_to(point)
  prove every along: Fraction {
    if segment.at(along).rounds_to(closest) {
      exactly(point).is_within(segment.at(along), reach + 2)
    }
  } by {
    within_after_rounding(point, closest, segment.at(along), reach + 1)
  }
}

proof fn painted_near_if_pinned(
  web: Web,
  pins: [Pin],
  frame: [Point],
  knot: Size,
  c: Int,
  reach: u16,
) {
  require frame.size == web.knots.size, knot < frame.size, all_hold(pins, frame)
  require is_pinned(pins, web, knot, c)
  require away(web.threads[c].segment, web.knots[knot]) < (reach + 1) * (reach + 1)
  claim is_painted_near(web.threads[c], frame, frame[knot], reach + 8)

  thread = web.threads[c]
  if thread.knots.find(knot) is some(i) {
    end = between(frame[thread.knots[max(i - 1, 0)]], frame[knot], Fraction { part: 1, whole: 1 })
    within_after_rounding(frame[knot], frame[knot], end, reach + give)
    return
  }

  pin = pins.first_where(pin => goes_to(pin, web, knot, thread)) else never
  foot = between(frame[pin.from], frame[pin.to], Fraction { part: pin.part, whole: pin.whole })
  prove pin.length <= reach
  prove every point: Point {
    if foot.rounds_to(point)
        and squared_distance(frame[knot], point) <= (pin.length + give) * (pin.length + give) {
      exactly(frame[knot]).is_within(foot, reach + 8)
    }
  } by {
    within_after_rounding(frame[knot], point, foot, reach + give)
  }
}

proof fn touch_if_an_end_is_near(a: Thread, b: Thread, point: Point, reach: Int) {
  require not a.is_stitch, not b.is_stitch, point == a.segment.from or point == a.segment.to
  require b.segment.comes_near(exactly(point), reach),
    reach <= a.segment.radius + b.segment.radius + bleed
  claim touch(a, b)

  most = a.segment.radius + b.segment.radius + bleed
  end = a.segment.at(Fraction { part: if point == a.segment.from { 0 } else { 1 }, whole: 1 })
  prove every along: Fraction {
    if exactly(point).is_within(b.segment.at(along), reach) {
      end.is_within(b.segment.at(along), most) and b.segment.at(along).is_within(end, most)
    }
  } by {
    within_both_ways(end, b.segment.at(along), most)
  }
}

proof fn seam_is_kept(
  web: Web,
  strokes: [Stroke],
  pins: [Pin],
  frame: [Point],
  a: Int,
  knot: Size,
  b: Int,
  reach: u16,
) {
  require is_web_of(web, strokes), are_pins_of(pins, web)
  require frame.size == web.knots.size, all_hold(pins, frame)
  require 0 <= a < web.threads.size, 0 <= b < web.threads.size, a != b
  require not web.threads[a].is_stitch, not web.threads[b].is_stitch
  require knot == web.threads[a].first() or knot == web.threads[a].last()
  require reach <= web.threads[a].segment.radius + web.threads[b].segment.radius + bleed
  require web.threads[b].segment.comes_near(exactly(web.knots[knot]), reach)
  claim any c, nearby in web.threads {
    are_one_touch(web.threads, b, c, web.knots[knot], reach + 2)
      and is_painted_near(nearby, frame, frame[knot], reach + 8)
  }

  (threads, home) = (web.threads, web.knots[knot])
  touch_if_an_end_is_near(threads[a], threads[b], home, reach)
  prove away(threads[b].segment, home) < (reach + 1) * (reach + 1)
  prove every c in 0..threads.size {
    if leads_closer(threads, b, c, home) and is_pinned(pins, web, knot, c) {
      are_one_touch(threads, b, c, home, reach + 2)
        and is_painted_near(threads[c], frame, frame[knot], reach + 8)
    }
  } by {
    painted_near_if_pinned(web, pins, frame, knot, c, reach)
    prove every i in min(b, c)..=max(b, c) {
      threads[i].segment.comes_near(exactly(home), reach + 2)
    } by {
      near_if_measured(threads[i].segment, home, reach)
    }
  }
}

pub proof fn seams_are_kept(web: Web, strokes: [Stroke], pins: [Pin], frame: [Point]) {
  require is_web_of(web, strokes), are_pins_of(pins, web)
  require frame.size == web.knots.size, all_hold(pins, frame)
  claim keeps_seams(web, frame)

  prove every a, thread in web.threads {
    every b, other in web.threads {
      every knot in [thread.first(), thread.last()] {
        every reach: u16 {
          if a != b
              and not thread.is_stitch
              and not other.is_stitch
              and reach <= thread.segment.radius + other.segment.radius + bleed
              and other.segment.comes_near(exactly(web.knots[knot]), reach) {
            any c, nearby in web.threads {
              are_one_touch(web.threads, b, c, web.knots[knot], reach + 2)
                and is_painted_near(nearby, frame, frame[knot], reach + 8)
            }
          }
        }
      }
    }
  } by {
    seam_is_kept(web, strokes, pins, frame, a, knot, b, reach)
  }
}

// The thread that one step of a line goes along.
spec fn thread_under(web: Web, strokes: [Stroke], number: Int, step: Int) -> Thread {
  opaque

  require is_web_of(web, strokes), 0 <= number < web.lines.size, 0 <= step < web.lines[number].size
  claim web.threads.has(result) and is_on_stroke(result, number)
  claim result.knots.has(web.lines[number][max(step - 1, 0)])
    and result.knots.has(web.lines[number][step])

  line = web.lines[number]
  unfold is_web_of(web, strokes)
  unfold are_lines_of(web.lines, web.threads)
  unfold steps_along(line, number, web.threads)
  web.threads.first_where(thread => {
    is_on_stroke(thread, number)
      and thread.knots.has(line[max(step - 1, 0)])
      and thread.knots.has(line[step])
  }) else never
}

proof fn line_is_one_piece(web: Web, strokes: [Stroke], number: Int, step: Int) {
  require is_web_of(web, strokes), 0 <= number < web.lines.size, 0 <= step < web.lines[number].size
  decreases step
  claim web.lines[number][step] < web.pieces.size
    and piece_of_line(web, number) == web.pieces[web.lines[number][step]]

  if step > 0 { line_is_one_piece(web, strokes, number, step - 1) }
}

proof fn thread_is_in_its_lines_piece(web: Web, strokes: [Stroke], thread: Thread) {
  require is_web_of(web, strokes), web.threads.has(thread), not thread.is_stitch
  claim every knot in thread.knots {
    knot < web.pieces.size and piece_of_line(web, thread.stroke) == web.pieces[knot]
  }

  prove every step, knot in web.lines[thread.stroke] {
    knot < web.pieces.size and piece_of_line(web, thread.stroke) == web.pieces[knot]
  } by {
    line_is_one_piece(web, strokes, thread.stroke, step)
  }
}

proof fn unconnected_threads(web: Web, strokes: [Stroke], a: Thread, b: Thread) {
  require is_web_of(web, strokes), web.threads.has(a), web.threads.has(b)
  require not a.is_stitch, not b.is_stitch, not are_connected(web, a.stroke, b.stroke)
  claim a.first() < web.pieces.size
    and b.first() < web.pieces.size
    and web.pieces[a.first()] != web.pieces[b.first()]
  claim not share_a_knot(a, b) and not a.segment.crosses(b.segment)

  thread_is_in_its_lines_piece(web, strokes, a)
  thread_is_in_its_lines_piece(web, strokes, b)
  prove not share_a_knot(a, b)
}

proof fn speck_is_near_its_thread(web: Web, strokes: [Stroke], speck: Speck) {
  require is_web_of(web, strokes), speck.is_on(web)
  claim thread_under(web, strokes, speck.line, speck.step).segment
    .comes_near(speck.at(web, web.knots), 1)

  (thread, line) = (thread_under(web, strokes, speck.line, speck.step), web.lines[speck.line])
  near_all_along(
    thread.segment,
    web.knots[line[max(speck.step - 1, 0)]],
    web.knots[line[speck.step]],
    speck.along,
  )
}

spec fn strays_within(web: Web, frame: [Point], knot: Size, reach: Int) -> Bool {
  require knot < web.knots.size, frame.size == web.knots.size

  reach >= 0 and squared_distance(frame[knot], web.knots[knot]) <= reach * reach
}

// The ink between two knots strays no farther than they do.
proof fn speck_strays_like_its_knots(web: Web, frame: [Point], speck: Speck, reach: Int) {
  require speck.is_on(web), frame.size == web.knots.size
  require strays_within(web, frame, web.lines[speck.line][max(speck.step - 1, 0)], reach)
  require strays_within(web, frame, web.lines[speck.line][speck.step], reach)
  claim speck.at(web, frame).is_within(speck.at(web, web.knots), reach)

  (from, to) = (web.lines[speck.line][max(speck.step - 1, 0)], web.lines[speck.line][speck.step])
  within_all_along(
    frame[from],
    frame[to],
    exactly(web.knots[from]),
    exactly(web.knots[to]),
    speck.along,
    reach,
  )
}

proof fn knot_keeps_its_limit(
  web: Web,
  frame: [Point],
  thread: Thread,
  neighbor: Thread,
  knot: Size,
  reach: Int,
) {
  require frame.size == web.knots.size, keeps_limits(web, frame)
  require web.threads.has(thread), web.threads.has(neighbor), thread.knots.has(knot)
  require web.pieces[thread.first()] != web.pieces[neighbor.first()]
  require 0 <= limit(thread.segment, neighbor.segment) <= reach
  claim strays_within(web, frame, knot, reach)
}

// A speck keeps to a third of the gap between its thread and any unconnected one.
proof fn speck_keeps_its_limit(
  web: Web,
  strokes: [Stroke],
  frame: [Point],
  speck: Speck,
  neighbor: Thread,
  reach: Size,
) {
  require is_web_of(web, strokes), frame.size == web.knots.size, keeps_limits(web, frame)
  require speck.is_on(web), web.threads.has(neighbor), not neighbor.is_stitch
  require not are_connected(web, speck.line, neighbor.stroke)

  spec own = thread_under(web, strokes, speck.line, speck.step).segment

  require own.comes_within(neighbor.segment, reach)

  claim speck.at(web, frame)
    .is_within(speck.at(web, web.knots), max(reach - own.radius - neighbor.segment.radius, 0) / 3)

  (thread, line) = (thread_under(web, strokes, speck.line, speck.step), web.lines[speck.line])
  third = max(reach - thread.segment.radius - neighbor.segment.radius, 0) / 3
  unconnected_threads(web, strokes, thread, neighbor)
  limit_is_a_third(thread.segment, neighbor.segment, reach)
  knot_keeps_its_limit(web, frame, thread, neighbor, line[max(speck.step - 1, 0)], third)
  knot_keeps_its_limit(web, frame, thread, neighbor, line[speck.step], third)
  speck_strays_like_its_knots(web, frame, speck, third)
}

proof fn speck_keeps_to_its_room(
  web: Web,
  strokes: [Stroke],
  frame: [Point],
  speck: Speck,
  number: Size,
  reach: u16,
) {
  require is_web_of(web, strokes), frame.size == web.knots.size, keeps_limits(web, frame)
  require speck.is_on(web), speck.line < strokes.size, number < strokes.size
  require not are_connected(web, speck.line, number),
    comes_near(strokes[number], speck.at(web, web.knots), reach)
  claim speck.at(web, frame).is_within(
    speck.at(web, web.knots),
    max(reach + 2 - strokes[speck.line].nib.radius - strokes[number].nib.radius, 0) / 3,
  )

  (home, thread) = (speck.at(web, web.knots), thread_under(web, strokes, speck.line, speck.step))
  third = max(reach + 2 - strokes[speck.line].nib.radius - strokes[number].nib.radius, 0) / 3
  speck_is_near_its_thread(web, strokes, speck)
  thread_is_sound(web, strokes, thread)
  prove every i in 0..strokes[number].points.size {
    every along: Fraction {
      if home.is_within(strokes[number].leg(i).at(along), reach) {
        speck.at(web, frame).is_within(home, third)
      }
    }
  } by {
    neighbor = thread_near(web, strokes, number, i, along)
    thread_is_sound(web, strokes, neighbor)
    within_if_both_are_near(
      thread.segment,
      neighbor.segment,
      home,
      strokes[number].leg(i).at(along),
      reach,
    )
    speck_keeps_its_limit(web, strokes, frame, speck, neighbor, reach + 2)
  }
}

pub proof fn room_is_kept(web: Web, strokes: [Stroke], frame: [Point]) {
  require is_web_of(web, strokes), frame.size == web.knots.size, keeps_limits(web, frame)
  claim keeps_to_its_room(strokes, web, frame)

  prove every speck: Speck {
    if speck.is_on(web) {
      speck.at(web, frame).is_within(speck.at(web, web.knots), longest_leash)
    }
  } by {
    speck_strays_like_its_knots(web, frame, speck, longest_leash)
  }

  prove every speck: Speck {
    every number, neighbor in strokes {
      every reach: u16 {
        if speck.is_on(web)
            and not are_connected(web, speck.line, number)
            and comes_near(neighbor, speck.at(web, web.knots), reach) {
          speck.at(web, frame).is_within(
            speck.at(web, web.knots),
            max(reach + 2 - strokes[speck.line].nib.radius - neighbor.nib.radius, 0) / 3,
          )
        }
      }
    }
  } by {
    speck_keeps_to_its_room(web, strokes, frame, speck, number, reach)
  }
}

proof fn connected_if_tied(web: Web, strokes: [Stroke], first: Size, second: Size, reach: Size) {
  require is_web_of(web, strokes), tie_strokes(web.threads, first, second, reach)
  claim are_connected(web, first, second) and are_connected(web, second, first)

  prove every thread in web.threads {
    if not thread.is_stitch {
      every knot in thread.knots {
        knot < web.pieces.size and piece_of_line(web, thread.stroke) == web.pieces[knot]
      }
    }
  } by {
    thread_is_in_its_lines_piece(web, strokes, thread)
  }
}

spec fn leash_between(a: Thread, b: Thread) -> Int {
  min(limit(a.segment, b.segment), longest_leash)
}

proof fn speck_keeps_its_leash(
  web: Web,
  strokes: [Stroke],
  frame: [Point],
  speck: Speck,
  neighbor: Thread,
) {
  require is_web_of(web, strokes), frame.size == web.knots.size, keeps_limits(web, frame)
  require speck.is_on(web), web.threads.has(neighbor), not neighbor.is_stitch
  require not are_connected(web, speck.line, neighbor.stroke)
  claim speck.at(web, frame).is_within(
    speck.at(web, web.knots),
    leash_between(thread_under(web, strokes, speck.line, speck.step), neighbor),
  )

  (thread, line) = (thread_under(web, strokes, speck.line, speck.step), web.lines[speck.line])
  unconnected_threads(web, strokes, thread, neighbor)
  if limit(thread.segment, neighbor.segment) < longest_leash {
    knot_keeps_its_limit(
      web,
      frame,
      thread,
      neighbor,
      line[max(speck.step - 1, 0)],
      leash_between(thread, neighbor),
    )
    knot_keeps_its_limit(
      web,
      frame,
      thread,
      neighbor,
      line[speck.step],
      leash_between(thread, neighbor),
    )
  }

  speck_strays_like_its_knots(web, frame, speck, leash_between(thread, neighbor))
}

// If they met, two thirds of the gap would have covered nearly all of it. So it would be narrow
// enough for the ink to bleed across, and they'd have been connected.
proof fn specks_stay_apart(web: Web, strokes: [Stroke], frame: [Point], a: Speck, b: Speck) {
  require is_web_of(web, strokes), frame.size == web.knots.size, keeps_limits(web, frame)
  require a.is_on(web), b.is_on(web), a.line < strokes.size, b.line < strokes.size
  require not are_connected(web, a.line, b.line)
  claim not a.at(web, frame)
    .is_within(b.at(web, frame), strokes[a.line].nib.radius + strokes[b.line].nib.radius)

  ink = strokes[a.line].nib.radius + strokes[b.line].nib.radius
  if not a.at(web, frame).is_within(b.at(web, frame), ink) { return }
  (first, second) =
    (thread_under(web, strokes, a.line, a.step), thread_under(web, strokes, b.line, b.step))
  (a_home, b_home) = (a.at(web, web.knots), b.at(web, web.knots))
  (a_leash, b_leash) = (leash_between(first, second), leash_between(second, first))

  thread_is_sound(web, strokes, first)
  thread_is_sound(web, strokes, second)
  speck_keeps_its_leash(web, strokes, frame, a, second)
  speck_keeps_its_leash(web, strokes, frame, b, first)
  within_by_way_of(a_home, a.at(web, frame), b.at(web, frame), a_leash, ink)
  speck_is_near_its_thread(web, strokes, a)
  within_if_both_are_near(first.segment, second.segment, a_home, b_home, a_leash + ink + b_leash)

  reach = a_leash + ink + b_leash + 2
  unconnected_threads(web, strokes, first, second)

  // Each leash is at most a third of the paper between them.
  limit_is_a_third(first.segment, second.segment, reach)
  limit_is_a_third(second.segment, first.segment, reach)
  (earlier, later) = if a.line < b.line { (first, second) } else { (second, first) }
  connected_if_tied(web, strokes, earlier.stroke, later.stroke, reach)
}

pub proof fn lines_stay_apart(web: Web, strokes: [Stroke], frame: [Point]) {
  require is_web_of(web, strokes), frame.size == web.knots.size, keeps_limits(web, frame)
  claim keeps_apart(strokes, web, frame)

  prove every a: Speck {
    every b: Speck {
      if a.is_on(web) and b.is_on(web) and not are_connected(web, a.line, b.line) {
        not a.at(web, frame)
          .is_within(b.at(web, frame), strokes[a.line].nib.radius + strokes[b.line].nib.radius)
      }
    }
  } by {
    specks_stay_apart(web, strokes, frame, a, b)
  }
}

proof fn inked_if_linked(web: Web, strokes: [Stroke], a: Size, b: Size) {
  require is_web_of(web, strokes), are_linked(web, a, b)
  claim is_inked(web, a, b)
}

pub proof fn edges_are_inked(web: Web, strokes: [Stroke], patches: [Patch]) {
  require is_web_of(web, strokes)
  require every patch in patches {
    every ring in patch.rings { follows_threads(ring, web) }
  }

  claim end_under_ink(patches, web)

  prove every patch in patches {
    every ring in patch.rings {
      every i, knot in ring {
        is_inked(web, ring[if i == 0 { ring.size - 1 } else { i - 1 }], knot)
      }
    }
  } by {
    unfold follows_threads(ring, web)
    inked_if_linked(web, strokes, ring[if i == 0 { ring.size - 1 } else { i - 1 }], knot)
  }
}
