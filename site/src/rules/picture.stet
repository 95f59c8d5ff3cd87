// A doodle with all that's been worked out from it, and the changes that can be made to it.
import ./areas { Areas, Patch, color_at }
import ./cartoon { Cartoon }
import ./colors { Color }
import ./doodle { Doodle, Fill, Stroke }
import ./point { Point }

// Why a change couldn't be made.
pub type Refusal = on_a_line | not_enclosed

pub type Picture {
  pub readonly doodle: Doodle,
  pub readonly cartoon: Cartoon,
  pub readonly patches: List<Patch>,
  areas: Areas,
}
  // What moves is always what was drawn.
  claim @cartoon.strokes == @doodle.strokes

pub fn Picture.new(take doodle: Doodle) -> Picture {
  claim result.doodle == doodle

  cartoon = Cartoon(doodle.strokes)
  areas = Areas(cartoon.rig.web)
  Picture { patches: areas.patches(cartoon.rig.web, doodle.fills), doodle, cartoon, areas }
}

pub fn Picture.with_stroke(self, take stroke: Stroke) -> Picture {
  Picture(Doodle { ..@doodle, strokes: @doodle.strokes + [stroke] })
}

pub fn Picture.color_at(self, point: Point) -> Color? {
  color_at(@patches, @cartoon.rig.web.knots, point)
}

// Colors the area around a point, or with no color wipes it clean.
pub fn Picture.with_fill(self, at: Point, color: Color?) -> Picture fails Refusal {
  claim if succeeds { result.doodle.strokes == @doodle.strokes }

  web = @cartoon.rig.web
  fill = Fill { at, color, stroke_count: @doodle.strokes.size }
  if web.threads.any(thread => thread.segment.gap_to(at) < 0) { fail Refusal.on_a_line }
  if @areas.spread(web, fill) == 0 { fail Refusal.not_enclosed }
  if @color_at(at) == color { return self }
  doodle = Doodle { ..@doodle, fills: @doodle.fills + [fill] }
  Picture { ..self, patches: @areas.patches(web, doodle.fills), doodle }
}
