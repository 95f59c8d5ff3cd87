// A doodle with all that's been worked out from it, and the changes that can be made to it.
import ./areas { Areas, Patch }
import ./cartoon { Cartoon }
import ./doodle { Doodle, Stroke }

pub type Picture {
  pub readonly doodle: Doodle,
  pub readonly cartoon: Cartoon,
  pub readonly patches: List<Patch>,
  areas: Areas,
}
  // What moves is always what was drawn.
  claim @cartoon.strokes == @doodle.strokes

pub fn Picture.new(take doodle: Doodle) -> Picture {
  claim result.doodle == doodle

  cartoon = Cartoon(doodle.strokes)
  areas = Areas(cartoon.rig.web)
  Picture { patches: areas.patches(cartoon.rig.web, doodle.fills), doodle, cartoon, areas }
}

pub fn Picture.with_stroke(self, take stroke: Stroke) -> Picture {
  Picture(Doodle { ..@doodle, strokes: @doodle.strokes + [stroke] })
}
