// The box around the selected lines. It lies over the sheet, which goes on hearing the pointer.
import ./hand
import ./selecting
import ./rules/doodle { sheet_size }
import ./rules/handles { box_around }

fn percent(length: Int) -> F64 { 100.0 * F64(length) / F64(sheet_size) }

pub view SelectionBox() {
  selection = selecting.selection else return
  box = box_around(selection.figure.bounds(hand.trial else selecting.arrangement.placement))
  <div class="selection" role="img" aria-label="{selection.slots.size.with_noun("line", "lines")} selected">
    <div
      class="box"
      style.left="{percent(box.left)}%"
      style.top="{percent(box.top)}%"
      style.width="{percent(box.width())}%"
      style.height="{percent(box.height())}%"
    ></div>
  </div>
}
