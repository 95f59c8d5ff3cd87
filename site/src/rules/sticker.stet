// The shape of a saved sticker.
import ./bounds { Bounds }
import ./doodle { Nib }
import ./leashes { longest_leash }
import ./point { Point, pixel }

pub table Backing | label: Str {
  die_cut         | "White edge"
  paper           | "Paper"
  clear           | "Clear"
}

// The largest strip is 12,288 pixels long, which is within what phones allow a canvas.
pub table Format | side: Int {
  small          | 128
  medium         | 320
  large          | 512
}

pub data Style { backing: Backing = :die_cut, format: Format = :medium }

// How far a die-cut sticker's edge stands out from its ink.
pub const edge_width = 13 * pixel

// A lone dot isn't blown up to fill the frame.
const least_side = 160 * pixel

// The square of the sheet that each frame shows.
pub fn crop(knots: [Point]) -> Bounds {
  claim result.width() == result.height() and result.width() > 0

  // Nothing is cut off, even the edge around the widest line at the end of the longest leash.
  claim every knot in knots {
    every nib: Nib {
      result.grown(-(longest_leash + nib.radius + edge_width)).has(knot)
    }
  }

  drawn = Bounds.around(knots) else Bounds { left: 0, top: 0, right: 0, bottom: 0 }
  needed = drawn.grown(longest_leash + Nib.bold.radius + edge_width + 2 * pixel)
  side = max(max(needed.width(), needed.height()), least_side)
  left = needed.left - (side - needed.width()) / 2
  top = needed.top - (side - needed.height()) / 2
  Bounds { left, top, right: left + side, bottom: top + side }
}

// How opaque a pixel has to be to show in a GIF, when `square` is shrunk to `side` pixels. It's
// half, unless that would lose the finest dot, which may be shared among four pixels.
pub fn least_opacity(square: Bounds, side: Int) -> u8 {
  radius = F64(Nib.fine.radius * side) / F64(square.width())

  // A quarter of a circle is 0.79 of its radius squared, but a browser paints a tiny one fainter.
  u8((255.0 * 0.5 * radius * radius).to_int_clamped(1, 128))
}
