// The dialog that saves the loop. The strip that it shows is the very canvas that's saved.
import browser
import widgets/dialog
import widgets/toasts
import ./desk
import ./projector
import ./rules/sticker { Backing, Format, Style }
import ./strip { gif_of, paint_strip }

pub var is_open = false

var style = Style {}

live side = @style.format.side
live strip_width = @side * projector.frame_count

pub fn open() { @is_open = true }

// Another tab may clear the sheet while the dialog is open.
task close_when_blank {
  run while desk.is_blank

  @is_open = false
}

fn strip_canvas() -> HTMLCanvasElement { document.element("canvas#strip") }

fn save_strip() {
  name = "doodle-strip-{projector.frame_count}-frames.png"
  if await strip_canvas().blob("image/png") is some(png) {
    Files.download(File([png], name, type: "image/png"))
  } else {
    toasts.show("This browser couldn't make the strip. Try a smaller size.", kind: :error)
  }
}

action save_gif() {
  skip if running

  // A large one takes a moment, so let the button say so first.
  canvas = strip_canvas()
  await sleep(50ms)
  gif = gif_of(canvas, desk.picture, projector.speed.frame_time)
  Files.download(Files.from_bytes("doodle.gif", "image/gif", gif))
}

pub view SaveDialog() {
  var strips_painted = 0

  task repaint_strip {
    restart on desk.revision, projector.energy, @style

    await next_draw()
    paint_strip(strip_canvas(), desk.picture, projector.energy, @style.backing)
    @strips_painted += 1
  }

  task repaint_preview {
    restart on projector.frame_number, @strips_painted

    await next_draw()
    brush = document.element("canvas#preview").get_context("2d") else return
    brush.clear_rect(0, 0, @side, @side)
    brush.draw_image(strip_canvas(), -projector.frame_number * @side, 0)
  }

  <dialog.Dialog class="saving" aria-label="Save your sticker" on.close={@is_open = false}>
    <h2>"Save your sticker"</h2>
    <div class="top">
      <div class="checkered preview">
        <canvas
          id="preview"
          width={@side}
          height={@side}
          role="img"
          aria-label="The sticker"
        ></canvas>
      </div>
      <Options/>
    </div>
    <div class="checkered strip" tabindex="0" role="img" aria-label="The strip of frames">
      <canvas id="strip" width={@strip_width} height={@side}></canvas>
    </div>
    <p class="measures">
      "{projector.frame_count} frames of {@side} × {@side}, in a strip {@strip_width.with_commas()} pixels long. "
      "Show each for {projector.speed.frame_time.ms()} ms."
    </p>
    <footer>
      <button type="button" on.click={@is_open = false}>"Close"</button>
      <button type="button" on.click={save_gif()}>
        if save_gif.running { "Saving…" } else { "Save GIF" }
      </button>
      <button type="button" class="main" on.click={await save_strip()}>"Save strip"</button>
    </footer>
  </dialog.Dialog>
}

view Options() {
  <div class="options">
    <div role="group" aria-label="Backing">
      <h3>"Backing"</h3>
      for backing in Backing.all {
        <button
          class="tile"
          aria-pressed={@style.backing == backing}
          on.click={@style.backing = backing}
        >
          {backing.label}
        </button>
      }
    </div>
    <div role="group" aria-label="Size">
      <h3>"Size"</h3>
      for format in Format.all {
        <button
          class="tile"
          aria-pressed={@style.format == format}
          on.click={@style.format = format}
        >
          "{format.side} px"
        </button>
      }
    </div>
  </div>
}
