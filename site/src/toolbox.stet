// The panel of pens, widths and colors.
import icons { Icon }
import ./ornament { Ornament }
import ./rules/colors { Color }
import ./rules/doodle { Nib }
import ./rules/outlines { outline }
import ./rules/pens { Pen }
import ./selecting
import ./tools { Tool }

pub view Toolbox() {
  <section class="panel toolbox" aria-label="Toolbox">
    <div class="tools">
      <Tools/>
      <SelectionButtons/>
    </div>
    <Pens/>
    <Nibs/>
    <Colors/>
    <XraySwitch/>
  </section>
}

view Tools() {
  <div role="group" aria-label="Tool">
    for tool in Tool.all {
      <button class="tile" aria-pressed={tools.tool == tool} on.click={tools.pick_tool(tool)}>
        match tool {
          :draw => <Icon name={icons.pencil}/>
          :fill => <Icon name={icons.paint_bucket}/>
          :erase => <Icon name={icons.eraser}/>
          :swap => <Icon name={icons.wand_sparkles}/>
          :select => <Icon name={icons.lasso_select}/>
        }
        {tool.label}
      </button>
    }
  </div>
}

view SelectionButtons() {
  <div role="group" aria-label="Selection">
    <button class="tile" disabled={not selecting.is_active} on.click={selecting.flip()}>
      <Icon name={icons.flip_vertical_2}/>
      "Flip"
    </button>
    <button class="tile" disabled={not selecting.is_active} on.click={selecting.duplicate()}>
      <Icon name={icons.copy_plus}/>
      "Copy"
    </button>
    <button class="tile" disabled={not selecting.is_active} on.click={selecting.delete()}>
      <Icon name={icons.trash_2}/>
      "Delete"
    </button>
  </div>
}

table sample_path(pen: Pen) -> Str {
  :shiver => "M 16 44, L 40 18, L 64 44, L 88 18, L 112 44, L 134 20"
  :ripple => "M 14 31, L 136 31"
  :hiccup => "M 14 48, L 46 48, C 46 8 104 8 104 48, L 136 48"
  :doze   => "O 75 32 116 34"
}

view Pens() {
  <div class="pens" role="group" aria-label="Pen">
    for pen in Pen.all {
      <button
        class="tile"
        aria-pressed={tools.pen == pen}
        data-tip={pen.manner}
        on.click={tools.pick_pen(pen)}
      >
        <Ornament strokes={[outline(pen, sample_path(pen))]} width={150} height={62}/>
        {pen.label}
      </button>
    }
  </div>
}

view Nibs() {
  <div class="nibs" role="group" aria-label="Width">
    for nib in Nib.all {
      <button class="tile" aria-pressed={tools.nib == nib} on.click={tools.pick_nib(nib)}>
        <span class="nib" style.height="{nib.radius / 5}px"></span>
        {nib.label}
      </button>
    }
  </div>
}

view Colors() {
  <div
    class="colors"
    role="group"
    aria-label={if tools.tool == :fill { "Fill color" } else { "Line color" }}
  >
    for color in Color.all {
      <button
        class="swatch"
        style.background-color={color.css}
        aria-label={color.label}
        aria-pressed={tools.color == color}
        data-tip={color.label}
        on.click={tools.pick_color(color)}
      ></button>
    }
    if tools.tool == :fill {
      <button
        class="tile no-color"
        aria-pressed={tools.color is none}
        on.click={tools.pick_no_color()}
      >
        <Icon name={icons.ban}/>
        "No color"
      </button>
    }
  </div>
}

view XraySwitch() {
  <div class="xray">
    <label>
      <input
        type="checkbox"
        role="switch"
        checked={tools.shows_xray}
        on.change={tools.switch_xray()}
      />
      "X-ray"
    </label>
    <small>
      if tools.shows_xray {
        "Pink dots are joints. A green band is the room that a line has to move in."
      } else {
        "See where lines are joined, and how far they may stray."
      }
    </small>
  </div>
}
