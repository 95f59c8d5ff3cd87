// The panel that shows the loop's frames and rhythms, and sets how it moves.
import browser
import icons { Icon }
import ./desk
import ./paint { fresh_brush, paint_picture }
import ./projector { Speed }
import ./rules/cartoon { Energy }
import ./rules/doodle { sheet }
import ./rules/pens { Pen }

pub view Film() {
  <section class="panel" aria-label="The loop">
    <h2>"How it moves"</h2>
    <Settings/>
    <div class="heading">
      <h2>
        if desk.is_blank { "No frames yet" } else { "A loop of {projector.frame_count} frames" }
      </h2>
      <PlayButton/>
    </div>
    if desk.is_blank {
      <p class="muted">"Draw a line, and the page will trace its frames for you."</p>
    } else {
      <div class="frames">
        for number in 0..projector.frame_count { <Thumbnail number={number}/> }
      </div>
      <Rhythms/>
    }
  </section>
}

view Settings() {
  <div class="choices" role="group" aria-label="Energy">
    for energy in Energy.all {
      <button
        class="tile"
        aria-pressed={projector.energy == energy}
        on.click={projector.set_energy(energy)}
      >
        {energy.label}
      </button>
    }
  </div>
  <div class="choices" role="group" aria-label="Speed">
    for speed in Speed.all {
      <button
        class="tile"
        aria-pressed={projector.speed == speed}
        on.click={projector.set_speed(speed)}
      >
        {speed.label}
      </button>
    }
  </div>
}

view PlayButton() {
  live label = if projector.is_playing { "Pause" } else { "Play" }

  <button class="tile" aria-label={@label} data-tip={@label} on.click={projector.play_or_pause()}>
    if projector.is_playing { <Icon name={icons.pause}/> } else { <Icon name={icons.play}/> }
  </button>
}

view Thumbnail(number: Size) {
  fn keep_painted(canvas: HTMLCanvasElement) {
    loop {
      // They take turns, so that a big doodle's frames don't all hold up the pen at once.
      await sleep(20ms * (number + 1))
      (revision, energy) = (desk.revision, projector.energy)
      paint_picture(fresh_brush(canvas, sheet), desk.picture, projector.places_in(number))
      await until desk.revision != revision or projector.energy != energy
    }
  }

  <button
    class="frame"
    aria-label="Frame {number + 1}"
    aria-current={projector.frame_number == number}
    on.click={projector.hold_on(number)}
  >
    <canvas width="112" height="112" on.mount={await keep_painted(element)}></canvas>
  </button>
}

// Each pen that's in use, and how many times its rhythm fits into the loop.
view Rhythms() {
  live pens = Pen.all.filter(pen => desk.picture.doodle.strokes.any(stroke => stroke.pen == pen))

  <ul class="rhythms" aria-label="Rhythms">
    for pen in @pens {
      repeats = projector.frame_count / pen.period
      <li>
        <span>{pen.label}</span>
        <span class="bars">
          for bar in 0..repeats {
            <span class.now={projector.frame_number / pen.period == bar}></span>
          }
        </span>
        <span class="sum">"{repeats} × {pen.period}"</span>
      </li>
    }
  </ul>
}
