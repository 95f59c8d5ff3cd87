// Paints the works behind the picture: the room that each line has to move in, and its joints.
import browser
import math { tau }
import ./paint { Brush, ink, paint_lines, paint_marks }
import ./rules/picture { Picture }
import ./rules/point { Point, pixel }

pub fn paint_xray(brush: Brush, picture: Picture, places: [Point], marked: [Size]) {
  paint_room(brush, picture)
  paint_marks(brush, picture, places, marked)
  paint_lines(brush, picture, places)
  brush.begin_path()
  for knot in picture.cartoon.rig.web.meetings() { add_circle(brush, places[knot], 4 * pixel) }
  ink(brush, "#ffffff", 3 * pixel)
  brush.fill_style = "#e6007a"
  brush.fill()
}

fn paint_room(brush: Brush, picture: Picture) {
  rig = picture.cartoon.rig
  brush.fill_style = "#c4ecdc"
  for i, stroke in picture.doodle.strokes {
    brush.begin_path()
    for knot in rig.web.lines[i] {
      add_circle(brush, rig.web.knots[knot], rig.leash(knot) + stroke.nib.radius)
    }

    brush.fill()
  }
}

fn add_circle(brush: Brush, center: Point, radius: Int) {
  brush.move_to(center.x + radius, center.y)
  brush.arc(center.x, center.y, radius, 0, tau)
}
