// How each pen would like to move a line. Distances here are in pixels.
import math { tau }
import ./bounds { Bounds }
import ./noise { noise }
import ./pens { Pen }
import ./point { Point }
import ./vector { Vector }

// A stroke that's this big across, or bigger, moves at full strength.
const big_shape = 150.0
const dot_strength = 0.35
pub const wavelength = 70.0

// What a pen knows about one place on its stroke.
pub data Spot {
  at: Vector,
  // At right angles to the line, with a length of 1.
  sideways: Vector,
  // Away from the middle of the stroke, with a length of up to 1.
  outward: Vector,
  // How many waves of a ripple lie between the start of the stroke and here.
  waves: F64,
  // Small details move less than big shapes.
  strength: F64,
}

pub fn spots_along(points: [Point]) -> List<Spot> {
  bounds = Bounds.around(points) else return []
  corner = Vector.of(Point { x: bounds.left, y: bounds.top })
  diagonal = Vector.of(Point { x: bounds.width(), y: bounds.height() })
  strength = dot_strength + (1.0 - dot_strength) * min(diagonal.length() / big_shape, 1.0)
  places = points.map(point => Vector.of(point))
  waves = waves_along(places)
  List.filled_by(places.size, i => {
    heading = (places[min(i + 2, places.size - 1)] - places[max(i - 2, 0)]).direction()
    Spot {
      at: places[i],
      sideways: if heading == Vector {} {
        Vector { y: 1.0 }
      } else {
        Vector { x: heading.y, y: -heading.x }
      },
      outward: (places[i] - corner - diagonal / 2.0) / max(diagonal.length() / 2.0, 1.0),
      waves: waves[i],
      strength,
    }
  })
}

// A stroke holds a whole number of waves, so that they run on smoothly around a closed shape.
fn waves_along(places: [Vector]) -> List<F64> {
  var distances = List<F64>(), length = 0.0
  for i, place in places {
    length += (place - places[max(i - 1, 0)]).length()
    distances.push(length)
  }

  waves = max((length / wavelength).round(), 1.0)
  distances.map(distance => distance * waves / max(length, wavelength / 2.0))
}

pub fn gesture(pen: Pen, beat: Int, spot: Spot) -> Vector {
  turn = tau * F64(beat) / F64(pen.period)
  motion = match pen {
    :shiver => noise(spot.at, 30.0, beat) * 4.2
    :ripple => spot.sideways * ((tau * spot.waves - turn).sin() * 5.0)
    :hiccup => hiccup(beat, spot)
    :doze => doze(turn, spot)
  }

  motion * spot.strength
}

// It crouches, leaps, and lands with a bump. The rest of the time it only trembles.
table leap(beat: Int) -> F64 {
  7    => -2.5
  8    => 7.0
  9    => 4.5
  10   => -2.0
  else => 0.0
}

fn hiccup(beat: Int, spot: Spot) -> Vector {
  height = leap(beat)
  stretch = Vector { x: -spot.outward.x, y: spot.outward.y } * 0.45
  jolt = noise(spot.at, 26.0, 10 + beat / 2) * (0.9 + 0.35 * height.abs())
  (Vector { y: -1.0 } + stretch) * height + jolt
}

fn doze(turn: F64, spot: Spot) -> Vector {
  breath = (spot.outward * 4.5 + Vector { y: -2.0 }) * turn.sin()
  drift = noise(spot.at, 60.0, 20) * turn.cos() + noise(spot.at, 60.0, 21) * (2.0 * turn).sin()
  breath + drift * 1.8
}
