// What the doodler has picked up.
import ./rules/colors { Color }
import ./rules/doodle { Nib }
import ./rules/pens { Pen }

pub var pen = Pen.shiver
pub var nib = Nib.medium
pub var color = Color.ink

pub fn pick_pen(choice: Pen) { @pen = choice }
pub fn pick_nib(choice: Nib) { @nib = choice }
pub fn pick_color(choice: Color) { @color = choice }
