// A small living drawing that's part of the page itself, such as the sample on a pen's button.
import browser
import ./paint { fresh_brush, paint_picture }
import ./projector
import ./rules/bounds { Bounds }
import ./rules/doodle { Doodle, Stroke }
import ./rules/picture { Picture }
import ./rules/point { pixel }

// It shows the top left corner of the sheet, out to `width` and `height` pixels.
pub view Ornament(strokes: [Stroke], width: Int, height: Int) {
  live picture = Picture(Doodle { strokes })

  fn animate(canvas: HTMLCanvasElement) {
    shown = Bounds { left: 0, top: 0, right: width * pixel, bottom: height * pixel }
    loop {
      painted = projector.tick
      paint_picture(fresh_brush(canvas, shown), @picture, @picture.cartoon.frame(painted, :lively))
      await until projector.tick != painted
    }
  }

  <canvas
    width={width * 2}
    height={height * 2}
    aria-hidden="true"
    on.mount={await animate(element)}
  ></canvas>
}
