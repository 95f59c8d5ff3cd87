// Smooth randomness that's the same on every run.
import ./vector { Vector }

// A push of up to 1 each way, which changes gradually over distances of about `grain` pixels. Each
// seed gives another pattern.
pub fn noise(at: Vector, grain: F64, seed: Int) -> Vector {
  (column, across) = cell_of(at.x / grain + F64(seed) * 0.37)
  (row, down) = cell_of(at.y / grain + F64(seed) * 0.61)
  above = mix(push_at(column, row, seed), push_at(column + 1, row, seed), across)
  below = mix(push_at(column, row + 1, seed), push_at(column + 1, row + 1, seed), across)
  mix(above, below, down)
}

// The cell that a position is in, and how far through it, eased at both ends.
fn cell_of(position: F64) -> (Int, F64) {
  part = position - position.floor()
  (
    position.floor().to_int() else panic("a position is a finite number"),
    part * part * (3.0 - 2.0 * part),
  )
}

fn mix(a: Vector, b: Vector, part: F64) -> Vector { a + (b - a) * part }

fn push_at(column: Int, row: Int, seed: Int) -> Vector {
  var bits = u32.wrap(column * 7919 + row * 104_729 + seed * 1_299_709)
  bits = (bits ^ (bits >> 15)) *% 0x2c1b_3c6d
  bits = (bits ^ (bits >> 12)) *% 0x297a_2d39
  bits = bits ^ (bits >> 15)
  Vector { x: F64(bits & 255), y: F64((bits >> 8) & 255) } / 127.5 - 1.0
}
