// Paints the whole loop on one canvas, with its frames side by side.
import browser
import ./paint { Brush, fresh_brush, ink, paint_picture, trace_knots }
import ./rules/cartoon { Energy }
import ./rules/colors { Color }
import ./rules/gif { Gif, Rgb }
import ./rules/picture { Picture }
import ./rules/point { Point, pixel }
import ./rules/sticker { Backing, crop, edge_width, least_opacity }
import ./rules/bounds { Bounds }

const paper_color = "#fffcf5"
const cut_color = "#d8d4e0"

// The canvas has to be as many times wider than it's high as there are frames.
pub fn paint_strip(canvas: HTMLCanvasElement, picture: Picture, energy: Energy, backing: Backing) {
  cartoon = picture.cartoon
  square = crop(cartoon.rig.web.knots)
  side = square.width()
  brush = fresh_brush(canvas, Bounds { ..square, right: square.left + side * cartoon.frame_count })
  if backing == :paper {
    brush.fill_style = paper_color
    brush.fill_rect(square.left, square.top, side * cartoon.frame_count, side)
  }

  for number in 0..cartoon.frame_count {
    places = cartoon.frame(number, energy)
    if backing == :die_cut { paint_die_cut(brush, picture, places) }
    paint_picture(brush, picture, places)
    brush.translate(side, 0)
  }
}

// The white has a thin gray rim, so that it shows on a white page too.
fn paint_die_cut(brush: Brush, picture: Picture, places: [Point]) {
  paint_halo(brush, picture, places, cut_color, edge_width)
  paint_halo(brush, picture, places, "#ffffff", edge_width - 2 * pixel)
  brush.begin_path()
  for ring in picture.silhouettes() { trace_knots(brush, ring, places) }
  brush.fill_style = "#ffffff"
  brush.fill()
}

fn paint_halo(brush: Brush, picture: Picture, places: [Point], color: Str, width: Int) {
  for i, stroke in picture.doodle.strokes {
    brush.begin_path()
    trace_knots(brush, picture.cartoon.rig.web.lines[i], places)
    ink(brush, color, width + stroke.nib.radius)
  }
}

// The frames of a strip that `picture` has been painted on, as a GIF.
pub fn gif_of(canvas: HTMLCanvasElement, picture: Picture, frame_time: Duration) -> List<u8> {
  brush = canvas.get_context("2d") else panic("a canvas has a 2D context")
  side = canvas.height
  faintest = least_opacity(crop(picture.cartoon.rig.web.knots), side)
  var gif = Gif(
    u16(side),
    Color.all.map(color => rgb_of(color.css)) + [rgb_of(paper_color), rgb_of(cut_color)],
  )
  for number in 0..canvas.width / side {
    pixels = brush.get_image_data(number * side, 0, side, side).data.list()
    gif.add_frame(pixels, frame_time, least_opacity: faintest)
  }

  gif.finish()
}

fn rgb_of(css: Str) -> Rgb {
  value = css[1..].parse_digits(16) else panic("a color is written as #rrggbb")
  (u8.wrap(value >> 16), u8.wrap(value >> 8), u8.wrap(value))
}
