// The box around the selected lines, and its handles. They lie over the sheet, which goes on
// hearing the pointer.
import icons { Icon }
import ./hand
import ./selecting
import ./rules/doodle { sheet_size }
import ./rules/handles { box_around, handles_of }

fn percent(length: Int) -> F64 { 100.0 * F64(length) / F64(sheet_size) }

pub view SelectionBox() {
  selection = selecting.selection else return
  start = selecting.arrangement.placement
  shown = hand.trial else start

  // The box turns with the lines, and is set upright when they're let go.
  is_turning = hand.grip is some(:turner)
  box = box_around(selection.figure.bounds(if is_turning { start } else { shown }))
  middle = selection.figure.middle(start)

  <div
    class="selection"
    role="img"
    aria-label="{selection.slots.size.with_noun("line", "lines")} selected"
    style.transform-origin="{percent(middle.x)}% {percent(middle.y)}%"
    style.rotate="{Int(shown.degrees) - start.degrees}deg"
  >
    <div
      class="box"
      style.left="{percent(box.left)}%"
      style.top="{percent(box.top)}%"
      style.width="{percent(box.width())}%"
      style.height="{percent(box.height())}%"
    ></div>
    for i, handle in handles_of(box) key i {
      <div
        class="handle"
        class.turner={handle.grip == :turner}
        style.left="{percent(handle.at.x)}%"
        style.top="{percent(handle.at.y)}%"
      >
        if handle.grip == :turner { <Icon name={icons.rotate_cw}/> }
      </div>
    }
  </div>
  if hand.is_busy and hand.grip is some(:corner(..) | :turner) {
    <p class="measure" role="status">
      if is_turning { "{shown.degrees}°" } else { "{shown.percent}%" }
    </p>
  }
}
