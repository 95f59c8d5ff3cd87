// Some lines that have been picked out of a picture, and what becomes of it when they're
// rearranged. A selection never changes. Each arrangement is worked out from the picture as it was
// when the lines were selected, so the ones that were tried on the way leave no mark.
import ./colors { Color }
import ./doodle { Doodle, Stroke }
import ./joins { Touch, find_touches, rejoined }
import ./pens { Pen }
import ./picture { Picture, Refusal }
import ./placement { Figure, Placement }

// Without a pen or a color, each line keeps its own.
pub data Arrangement { placement: Placement = Placement {}, pen: Pen? = none, color: Color? = none }

pub type Selection {
  pub readonly before: Picture,
  // The selected lines as they were, and the place of each in the doodle's list.
  pub readonly lines: List<Stroke>,
  pub readonly slots: List<Size>,
  pub readonly figure: Figure,
  touches: List<Touch>,
}

pub fn Selection.new(picture: Picture, chosen: Set<Size>) -> Selection {
  require not chosen.is_empty()

  var slots = List<Size>()
  for i in 0..picture.doodle.strokes.size {
    if chosen.has(i) { slots.push(i) }
  }

  lines = slots.map(slot => picture.doodle.strokes[slot])
  Selection {
    before: picture,
    figure: Figure(lines.flat_map(line => line.points)),
    touches: find_touches(lines),
    lines,
    slots,
  }
}

pub fn Selection.arranged(self, arrangement: Arrangement) -> Picture fails Refusal {
  placement = arrangement.placement
  if not @figure.fits(placement) { fail Refusal.off_the_sheet }
  placed = @lines.map(line => Stroke { ..line, points: @figure.carry(line.points, placement) })
  if placed == @lines {
    return Picture(Doodle { ..@before.doodle, strokes: @strokes_with(placed, arrangement) })
  }

  Picture.within_limits(@strokes_with(rejoined(placed, @touches), arrangement))
}

// All the doodle's strokes, with these in place of the selected ones.
fn Selection.strokes_with(self, placed: [Stroke], arrangement: Arrangement) -> List<Stroke> {
  var strokes = @before.doodle.strokes
  for i, line in placed {
    strokes[@slots[i]] = Stroke {
      ..line,
      pen: arrangement.pen else line.pen,
      color: arrangement.color else line.color,
    }
  }

  strokes
}
