// The sheet of paper that's drawn on.
import browser
import ./desk
import ./hand
import ./paint { fresh_brush, paint_lasso, paint_lifted, paint_picture, paint_stroke, paint_veil }
import ./projector
import ./selecting
import ./selection_box { SelectionBox }
import ./tools
import ./xray { paint_xray }
import ./rules/doodle { sheet }
import ./rules/handles { Grip }
import ./rules/point { Point }
import ./rules/selection { Arrangement }

fn cursor_for(grip: Grip?) -> Literal {
  match grip {
    none => "aiming"
    some(:inside) => "moving"
    some(:corner(is_right, is_low)) => if is_right == is_low { "falling" } else { "rising" }
    some(:turner) => "turning"
  }
}

pub view Sheet() {
  live is_lifted = hand.trial is not none

  // The lines that stay behind go on wiggling.
  live rest_places: List<Point> = if @is_lifted and selecting.selection is some(selection) {
    selection.rest.cartoon.frame(projector.frame_number, projector.energy)
  } else {
    []
  }

  task repaint {
    restart on desk.revision, projector.frame_number, projector.energy, hand.wet_stroke, hand.swept
    restart on tools.shows_xray, selecting.marked, hand.lasso, hand.trial

    await next_draw()
    brush = fresh_brush(document.element("canvas#sheet"), sheet)
    if hand.trial is some(placement) and selecting.selection is some(selection) {
      arrangement = Arrangement { ..selecting.arrangement, placement }
      paint_lifted(brush, selection, arrangement, @rest_places, not tools.shows_xray)
      return
    }

    places = projector.places_in(projector.frame_number)
    if tools.shows_xray {
      paint_xray(brush, desk.picture, places, selecting.marked)
    } else {
      paint_picture(brush, desk.picture, places, marked: selecting.marked)
    }

    paint_veil(brush, desk.picture, places, hand.swept)
    if hand.wet_stroke is some(stroke) { paint_stroke(brush, stroke) }
    paint_lasso(brush, hand.lasso)
  }

  <section class="easel">
    <div class="paper">
      <canvas
        id="sheet"
        class={cursor_for(hand.grip)}
        width="1280"
        height="1280"
        role="img"
        aria-label="Drawing sheet"
        on.pointerdown={hand.press(event)}
        on.pointermove={hand.move(event)}
        on.pointerup={hand.release(event)}
        on.pointercancel={hand.interrupt(event)}
        on.lostpointercapture={hand.lift(event)}
      ></canvas>
      <SelectionBox/>
      if desk.is_blank and not hand.is_busy { <p class="invitation">"Draw something here"</p> }
    </div>
    <p class="hint">{tools.hint}</p>
  </section>
}
