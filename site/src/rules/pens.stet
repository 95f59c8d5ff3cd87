// The four pens, their rhythms, and the length of a loop that suits them all.
import json { Json }

// A pen's motion repeats after `period` frames.
pub table Pen | label: Str | period: Int | manner: Str {
  shiver      | "Shiver"   | 3           | "A nervous, hand-traced jitter"
  ripple      | "Ripple"   | 8           | "Waves run along the line"
  hiccup      | "Hiccup"   | 12          | "Sits quietly, and then jumps"
  doze        | "Doze"     | 24          | "Breathes slowly in and out"
}

pub Pen is Json

pub const longest_loop = 24

claim every pen: Pen { pen.period > 1 and longest_loop % pen.period == 0 }

// How far into its own rhythm the pen is. This is all that a pen is told about time.
pub fn Pen.beat(self, frame: Size) -> Int {
  claim 0 <= result < @period

  frame % @period
}

// The number of frames in the shortest loop that all of these rhythms fit into.
pub fn frame_count(pens: [Pen]) -> Size {
  claim 1 <= result <= longest_loop
  claim every pen in pens { result % pen.period == 0 }
  claim every shorter in 1..result {
    any pen in pens { shorter % pen.period != 0 }
  }

  for count in 1..longest_loop {
    if pens.all(pen => count % pen.period == 0) { return count }
  }

  longest_loop
}
