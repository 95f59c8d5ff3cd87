// Some lines that have been picked out of a picture, and what becomes of it when they're
// rearranged. A selection never changes. Each arrangement is worked out from the picture as it was
// when the lines were selected, so the ones that were tried on the way leave no mark.
import ./areas { Shape }
import ./colors { Color }
import ./doodle { Course, Doodle, Fill, Nib, Stroke, sheet }
import ./joins { Touch, are_touches_of, find_touches, rejoined }
import ./layers { Layer, Stack, colors_in_place }
import ./pens { Pen }
import ./picture { Picture, Refusal }
import ./placement { Figure, Placement }
import ./point { Point, pixel }
import ./room { with_room_for_lines }

part proofs/selection

// Without a pen, a color or a width, each line keeps its own.
pub data Arrangement {
  placement: Placement = Placement {},
  pen: Pen? = none,
  color: Color? = none,
  nib: Nib? = none,
}

pub type Selection {
  pub readonly before: Picture,
  // A copy isn't in `before`. Its lines go at the end of the list.
  pub readonly is_copy: Bool,
  // The selected lines as they were, and the place of each in the doodle's list.
  pub readonly lines: List<Stroke>,
  pub readonly slots: List<Size>,
  pub readonly figure: Figure,
  // The picture as it would be with only the selected lines, and with only the others.
  pub readonly own: Picture,
  pub readonly rest: Picture,
  touches: List<Touch>,
}
  claim are_picked_from(@before.doodle.strokes, @lines, @slots, @is_copy)
  claim are_touches_of(@touches, @lines)

pub fn Selection.new(picture: Picture, chosen: Set<Size>, is_copy: Bool = false) -> Selection {
  require not chosen.is_empty()
  claim result.before.doodle == picture.doodle and result.is_copy == is_copy
  claim is_copy or every i: Size {
    if i < picture.doodle.strokes.size { result.slots.has(i) == chosen.has(i) }
  }

  strokes = picture.doodle.strokes
  var lines = List<Stroke>(), slots = List<Size>(), others = Set<Size>()
  for i, stroke in strokes {
    invariant is_copy or every slot: Size { slots.has(slot) == (slot < i and chosen.has(slot)) }

    if chosen.has(i) {
      slots.push(if is_copy { strokes.size + lines.size } else { i })
      lines.push(stroke)
    } else {
      others.add(i)
    }
  }

  Selection {
    before: picture,
    figure: Figure(lines.flat_map(line => line.points)),
    own: if others.is_empty() { picture } else { picture.without(others) },
    rest: if is_copy { picture } else { picture.without(chosen) },
    touches: find_touches(lines),
    is_copy,
    lines,
    slots,
  }
}

const copy_offset = Point { x: 20 * pixel, y: 20 * pixel }

// How the lines lie before anything has been done to them.
pub fn Selection.first_arrangement(self) -> Arrangement {
  if not @is_copy { return Arrangement {} }
  Arrangement { placement: @figure.moved(Placement {}, copy_offset) }
}

pub fn Selection.arranged(self, arrangement: Arrangement) -> Picture fails Refusal {
  claim if succeeds { @leaves_the_rest(result.doodle.strokes) }
  claim if succeeds { @keeps_its_lines(result.doodle.strokes, arrangement) }
  claim if succeeds { @keeps_its_joins(result.doodle.strokes) }
  claim if @changes_nothing(arrangement) and not @is_copy {
    succeeds and result.doodle == @before.doodle
  }

  placed = @placed(arrangement)
  picture = @picture_with(placed, arrangement.placement)
  proof lines_kept(self, arrangement, placed, picture.doodle.strokes)
  picture
}

fn Selection.picture_with(self, placed: [Stroke], placement: Placement) -> Picture fails Refusal {
  proved require placed.size == @lines.size
  claim if succeeds { @leaves_the_rest(result.doodle.strokes) }
  claim if succeeds { @go_along_in_slots(placed, result.doodle.strokes) }
  claim if succeeds { @keeps_its_joins(result.doodle.strokes) }
  claim if placed == @lines and not @is_copy { succeeds and result.doodle == @before.doodle }

  if @are_at_home(placed) and placed.map(line => line.nib) == @lines.map(line => line.nib) {
    strokes = @strokes_with(placed)
    proof joins_kept_in_place(self, placed, strokes)
    return Picture(Doodle { ..@before.doodle, strokes })
  }

  joined = rejoined(placed, @touches)
  strokes = @strokes_with(joined)
  proof joins_kept_by_touches(self, joined, strokes)
  bare = with_room_for_lines(@rest, joined, strokes)
  if @are_at_home(placed) {
    @colored_as_before(bare)
  } else {
    @colored_as_carried(bare, joined, placement)
  }
}

fn Selection.are_at_home(self, placed: [Stroke]) -> Bool {
  not @is_copy and placed.map(line => line.points) == @lines.map(line => line.points)
}

// Lines that only get another width carry nothing, so the picture as it was decides every color.
fn Selection.colored_as_before(self, bare: Picture) -> Picture {
  bare.with_colors(colors_in_place(Layer.of(@before), Layer.of(bare)), @before.doodle.fills)
}

fn Selection.colored_as_carried(
  self,
  bare: Picture,
  joined: [Stroke],
  placement: Placement,
) -> Picture {
  // Ink comes nearer to other selected ink only if the lines are made smaller or bolder.
  is_bolder = any i, line in joined { line.nib.radius > @lines[i].nib.radius }
  may_close_more = placement.percent < 100 or is_bolder
  stack = Stack {
    before: Layer.of(@before),
    rest: Layer.of(@rest),
    home: Layer.of(@own),
    carried: @carried(placement),
    closed: if may_close_more { Layer.closed_by(joined) } else { none },
  }

  hints = @before.doodle.fills + @carried_fills(placement)
  bare.with_colors(stack.colors_for(Layer.of(bare)), hints)
}

// The shapes that the selected lines close by themselves, where a placement puts them.
pub fn Selection.carried(self, placement: Placement) -> Layer {
  Layer {
    shapes: @own.shapes()
      .map(shape => Shape { ..shape, breadth: shape.breadth * placement.percent / 100 }),
    places: @figure.carry(@own.cartoon.rig.web.knots, placement),
  }
}

fn Selection.carried_fills(self, placement: Placement) -> List<Fill> {
  fills = @own.doodle.fills
  var carried = List<Fill>()
  for i, at in @figure.carry(fills.map(fill => fill.at), placement) {
    if not sheet.has(at) or fills[i].stroke_count == 0 { continue }
    carried.push(Fill { ..fills[i], at, stroke_count: @slots[fills[i].stroke_count - 1] + 1 })
  }

  carried
}

fn Selection.placed(self, arrangement: Arrangement) -> List<Stroke> fails Refusal {
  claim if succeeds {
    @are_placed(result, arrangement) and result.size == @lines.size
  }

  claim if @changes_nothing(arrangement) { succeeds and result == @lines }
  claim succeeds == every line in @lines {
    every point in @figure.carry(line.points, arrangement.placement) { sheet.has(point) }
  }

  var placed = List<Stroke>()
  for line in @lines {
    moved = @figure.carry(line.points, arrangement.placement)
    placed.push(Stroke {
      pen: arrangement.pen else line.pen,
      color: arrangement.color else line.color,
      nib: arrangement.nib else line.nib,
      points: Course.of(moved) else fail Refusal.off_the_sheet,
    })
  }

  placed
}

// All the doodle's strokes, with these in place of the selected ones.
fn Selection.strokes_with(self, lines: [Stroke]) -> List<Stroke> {
  proved require lines.size == @lines.size
  claim @leaves_the_rest(result) and @are_in_slots(lines, result)
  claim if lines == @lines and not @is_copy { result == @before.doodle.strokes }

  if @is_copy { return @before.doodle.strokes + lines }
  var strokes = @before.doodle.strokes
  for i, line in lines { strokes[@slots[i]] = line }

  strokes
}
