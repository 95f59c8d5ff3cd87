// What the doodler has picked up.
import ./selecting
import ./rules/colors { Color }
import ./rules/doodle { Nib }
import ./rules/pens { Pen }

pub table Tool | label: Str | hint: Str {
  draw         | "Draw"     | "Draw anything. Lines that touch will stay joined."
  fill         | "Fill"     | "Tap inside a closed shape to color it."
  erase        | "Erase"    | "Sweep over lines to erase them, or tap a color to wipe it."
  swap         | "Swap"     | "Pick a pen, and sweep over lines to make them move its way."
  select       | "Select"   | "Draw a loop around lines, or tap one, to select."
}

pub var tool = Tool.draw
pub var pen = Pen.shiver
pub var nib = Nib.medium

// Each tool remembers its own color, so that filling a shape doesn't change the next outline. Only
// Fill can have none, and then it wipes.
pub var line_color = Color.ink
pub var fill_color: Color? = Color.lemon
pub live color: Color? = if @tool == :fill { @fill_color } else { @line_color }

const selection_hint = "Drag the box, a corner to resize, or the knob to turn."

pub live hint: Str = if selecting.is_active {
  selection_hint
} else if @color is none {
  "Tap inside a shape to wipe its color."
} else {
  @tool.hint
}

pub var shows_xray = false

pub fn switch_xray() { @shows_xray = not @shows_xray }

pub fn pick_tool(choice: Tool) {
  if choice != :select { selecting.end() }
  @tool = choice
}

pub fn pick_pen(choice: Pen) {
  @pen = choice
  if selecting.is_active { selecting.give_pen(choice) } else if @tool != :swap { pick_tool(:draw) }
}

pub fn pick_nib(choice: Nib) {
  @nib = choice
  if selecting.is_active { selecting.give_nib(choice) } else { pick_tool(:draw) }
}

pub fn pick_no_color() { @fill_color = none }

pub fn pick_color(choice: Color) {
  if @tool == :fill {
    @fill_color = choice
  } else {
    @line_color = choice
    if selecting.is_active { selecting.give_color(choice) } else { pick_tool(:draw) }
  }
}
