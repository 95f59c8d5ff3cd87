// What a rearranged doodle keeps, and why.
part of selection

import ../joins { are_joined, come_within_if_farther, goes_along, sure_bleed, widest_gap }
import ../promises { come_within }

// No other line changes, and none is added but a copy.
spec fn Selection.leaves_the_rest(self, strokes: [Stroke]) -> Bool {
  drawn = @before.doodle.strokes
  strokes.size == drawn.size + (if @is_copy { @lines.size } else { 0 })
    and every i, stroke in drawn {
      any slot in @slots { slot == i } or strokes[i] == stroke
    }
}

// Each line has the width, pen and color that it's given, or else its own, and goes through all its
// points where the placement puts them.
spec fn Selection.keeps_its_lines(self, strokes: [Stroke], arrangement: Arrangement) -> Bool {
  every i, line in @lines {
    now = strokes[@slots[i]]
    now.nib == (arrangement.nib else line.nib)
      and now.pen == (arrangement.pen else line.pen)
      and now.color == (arrangement.color else line.color)
      and every point in @figure.carry(line.points, arrangement.placement) { now.points.has(point) }
  }
}

spec fn Selection.keeps_its_joins(self, strokes: [Stroke]) -> Bool {
  every b, second in @lines {
    every a, first in @lines[..b] {
      if come_within(first, second, first.nib.radius + second.nib.radius + sure_bleed) {
        are_joined(strokes, @slots[a], @slots[b])
      }
    }
  }
}

// The lines are back where they were, with no pen or color, and any width is the one they all had.
spec fn Selection.changes_nothing(self, arrangement: Arrangement) -> Bool {
  arrangement == Arrangement { nib: arrangement.nib }
    and (arrangement.nib is none or every line in @lines { arrangement.nib == line.nib })
}

// Whether each line has a slot of its own, which is where it was, or for a copy is at the end.
spec fn are_picked_from(strokes: [Stroke], lines: [Stroke], slots: [Size], is_copy: Bool) -> Bool {
  slots.size == lines.size and every i, slot in slots {
    (every earlier in slots[..i] { earlier < slot })
      and if is_copy {
        slot == strokes.size + i
      } else {
        slot < strokes.size and strokes[slot] == lines[i]
      }
  }
}

spec fn Selection.are_placed(self, placed: [Stroke], arrangement: Arrangement) -> Bool {
  placed.size <= @lines.size and every i, now in placed {
    now.nib == (arrangement.nib else @lines[i].nib)
      and now.pen == (arrangement.pen else @lines[i].pen)
      and now.color == (arrangement.color else @lines[i].color)
      and now.points == @figure.carry(@lines[i].points, arrangement.placement)
  }
}

spec fn Selection.are_in_slots(self, lines: [Stroke], strokes: [Stroke]) -> Bool {
  lines.size <= @slots.size
    and every i, line in lines { @slots[i] < strokes.size and strokes[@slots[i]] == line }
}

spec fn Selection.go_along_in_slots(self, placed: [Stroke], strokes: [Stroke]) -> Bool {
  placed.size <= @slots.size and every i, line in placed {
    @slots[i] < strokes.size and goes_along(strokes[@slots[i]], line)
  }
}

proof fn lines_kept(
  selection: Selection,
  arrangement: Arrangement,
  placed: [Stroke],
  strokes: [Stroke],
) {
  require placed.size == selection.lines.size, selection.are_placed(placed, arrangement)
  require selection.go_along_in_slots(placed, strokes)
  claim selection.keeps_its_lines(strokes, arrangement)
}

proof fn joins_kept_by_touches(selection: Selection, joined: [Stroke], strokes: [Stroke]) {
  require joined.size == selection.lines.size, selection.are_in_slots(joined, strokes)
  require every touch in selection.touches {
    are_joined(joined, touch.first.line, touch.second.line)
  }

  claim selection.keeps_its_joins(strokes)
}

proof fn joins_kept_in_place(selection: Selection, placed: [Stroke], strokes: [Stroke]) {
  require placed.size == selection.lines.size, selection.are_in_slots(placed, strokes)
  require every i, line in selection.lines {
    placed[i].points == line.points and placed[i].nib == line.nib
  }

  claim selection.keeps_its_joins(strokes)

  prove every b, second in selection.lines {
    every a, first in selection.lines[..b] {
      if come_within(first, second, first.nib.radius + second.nib.radius + sure_bleed) {
        are_joined(strokes, selection.slots[a], selection.slots[b])
      }
    }
  } by {
    ink = first.nib.radius + second.nib.radius
    come_within_if_farther(placed[a], placed[b], ink + sure_bleed, ink + widest_gap)
  }
}

// Wherever the lines have been put, the width that they all had is as good as none.
pub proof fn own_width_leaves_no_mark(selection: Selection, arrangement: Arrangement, nib: Nib) {
  require arrangement.nib is none, every line in selection.lines { line.nib == nib }

  spec given = Arrangement { ..arrangement, nib }
  claim if selection.arranged(arrangement) returns plain
      and selection.arranged(given) returns picture {
    picture.doodle == plain.doodle
  }

  // Nor is it refused, if the change would have been taken without it.
  claim if selection.arranged(given) fails _ { not (selection.arranged(arrangement) returns _) }

  prove if selection.placed(arrangement) returns plain and selection.placed(given) returns lines {
    lines == plain
  }
}
