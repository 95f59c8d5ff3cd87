// Doodles to look at, and to draw on.
import ./colors { Color }
import ./doodle { Doodle, Fill, Stroke }
import ./outlines { outline }
import ./point { Point, pixel }

pub table Example | label: Str {
  cat             | "Cat nap"
  jellyfish       | "Jellyfish"
  rocket          | "Rocket"
}

pub fn Example.doodle(self) -> Doodle {
  match self {
    :cat => cat()
    :jellyfish => jellyfish()
    :rocket => rocket()
  }
}

// Whether there's anything in a doodle that the page couldn't give back.
pub fn is_own_work(doodle: Doodle) -> Bool {
  not doodle.strokes.is_empty() and Example.all.all(example => example.doodle() != doodle)
}

fn colored(take strokes: List<Stroke>, pours: [(Int, Int, Color)]) -> Doodle {
  fills = pours.map(((x, y, color)) => {
    Fill { at: Point { x: x * pixel, y: y * pixel }, color, stroke_count: strokes.size }
  })

  Doodle { strokes, fills }
}

fn cat() -> Doodle {
  cup = [
    outline(:shiver, "M 150 350, C 150 480 220 535 310 535, C 400 535 470 480 470 350, L 150 350"),
    outline(:shiver, "M 469 370, C 585 335 585 485 439 473"),
    outline(:shiver, "M 466 400, C 530 380 530 448 453 446"),
    outline(:shiver, "M 140 537, L 480 537, C 450 585 170 585 140 537"),
    outline(:ripple, "M 152 386, L 468 386"),
    outline(:ripple, "M 159 420, L 461 420"),
    outline(:hiccup, "M 310 468, C 335 435 365 475 310 508, C 255 475 285 435 310 468"),
  ]
  head = [
    outline(:doze, "M 195 350, C 172 310 180 260 200 228, L 194 135, L 268 186"),
    outline(:doze, "M 425 350, C 448 310 440 260 420 228, L 426 135, L 352 186"),
    outline(:doze, "M 268 186, C 295 179 325 179 352 186"),
    outline(:doze, "M 213 171, L 244 193, L 216 208, L 213 171", nib: :fine),
    outline(:doze, "M 407 171, L 376 193, L 404 208, L 407 171", nib: :fine),
    outline(:doze, "M 288 183, L 291 212"),
    outline(:doze, "M 310 181, L 310 222"),
    outline(:doze, "M 332 183, L 329 212"),
  ]
  face = [
    outline(:doze, "M 232 260, C 242 278 264 278 274 260"),
    outline(:doze, "M 346 260, C 356 278 378 278 388 260"),
    outline(:doze, "M 298 284, L 322 284, L 310 299, L 298 284"),
    outline(:doze, "M 282 310, C 288 325 310 321 310 299, C 310 321 332 325 338 310"),
    outline(:shiver, "M 222 298, L 128 284", nib: :fine),
    outline(:shiver, "M 224 314, L 130 322", nib: :fine),
    outline(:shiver, "M 398 298, L 492 284", nib: :fine),
    outline(:shiver, "M 396 314, L 490 322", nib: :fine),
  ]
  air = [
    outline(:hiccup, "M 462 196, L 486 196, L 462 222, L 488 222", color: :violet),
    outline(:hiccup, "M 496 128, L 530 126, L 498 166, L 536 164", color: :violet),
    outline(:hiccup, "M 530 48, L 584 50, L 540 104, L 592 106", color: :violet, nib: :bold),
    outline(:ripple, "M 92 255, C 70 200 110 160 86 95", color: :sky, nib: :bold),
    outline(:ripple, "M 142 235, C 122 185 156 140 138 62", color: :sky, nib: :bold),
  ]
  colored(cup[..] + head + face + air, [
    (310, 368, :sky), (310, 403, :white), (220, 470, :sky), (535, 410, :sky), (310, 555, :blue),
    (310, 487, :tomato), (310, 245, :orange), (224, 191, :pink), (396, 191, :pink),
    (310, 289, :pink),
  ])
}

fn jellyfish() -> Doodle {
  bell = [
    outline(:doze, "M 160 290, C 140 40 500 40 480 290"),
    outline(:ripple, "M 160 290, C 250 270 390 270 480 290, C 510 345 130 345 160 290"),
    outline(:doze, "O 262 205 52 58"),
    outline(:doze, "O 378 205 52 58"),
    outline(:hiccup, "M 267 204, L 267 212", nib: :bold),
    outline(:hiccup, "M 373 204, L 373 212", nib: :bold),
    outline(:doze, "M 300 238, C 308 256 332 256 340 238"),
    outline(:doze, "M 222 165, C 234 146 252 134 274 128", color: :white, nib: :bold),
  ]
  arms = [
    outline(:ripple, "M 200 322, C 200 420 140 450 150 545", color: :violet, nib: :bold),
    outline(:ripple, "M 260 334, C 270 430 225 500 240 590", color: :tomato, nib: :bold),
    outline(:ripple, "M 320 337, C 310 420 335 470 320 555", color: :violet, nib: :bold),
    outline(:ripple, "M 380 334, C 370 430 415 500 400 590", color: :tomato, nib: :bold),
    outline(:ripple, "M 440 322, C 440 420 500 450 490 545", color: :violet, nib: :bold),
  ]
  bubbles = [
    outline(:hiccup, "O 90 190 56 56", color: :blue),
    outline(:hiccup, "O 122 106 32 32", color: :blue),
    outline(:shiver, "O 88 58 18 18", color: :blue, nib: :fine),
    outline(:hiccup, "O 560 360 46 46", color: :blue),
    outline(:shiver, "O 548 280 26 26", color: :blue),
  ]
  colored(arms[..] + bell + bubbles, [
    (320, 150, :pink), (320, 305, :violet), (248, 200, :white), (392, 200, :white),
    (90, 190, :sky), (122, 106, :sky), (88, 58, :sky), (560, 360, :sky), (548, 280, :sky),
  ])
}

fn rocket() -> Doodle {
  flames = [
    outline(
      :ripple,
      "M 272 432, C 230 500 290 540 320 605, C 350 540 410 500 368 432",
      color: :tomato,
    ),
    outline(
      :ripple,
      "M 300 432, C 282 475 306 495 320 530, C 334 495 358 475 340 432",
      color: :tomato,
    ),
  ]
  ship = [
    outline(:shiver, "M 320 45, C 210 140 215 300 255 400, L 385 400, C 425 300 430 140 320 45"),
    outline(:shiver, "M 252 145, C 290 162 350 162 388 145"),
    outline(:shiver, "M 232 295, C 170 325 155 390 165 455, L 254 397"),
    outline(:shiver, "M 408 295, C 470 325 485 390 475 455, L 386 397"),
    outline(:shiver, "M 276 400, L 264 430, L 376 430, L 364 400"),
    outline(:doze, "O 320 240 104 104"),
    outline(:doze, "O 320 240 62 62"),
    outline(:shiver, "M 320 330, L 320 375", nib: :bold),
  ]
  sky = [
    outline(
      :hiccup,
      "M 110 90, L 123 127, L 160 140, L 123 153, L 110 190, "
        + "L 97 153, L 60 140, L 97 127, L 110 90",
    ),
    outline(
      :hiccup,
      "M 545 470, L 555 498, L 583 508, L 555 518, L 545 546, "
        + "L 535 518, L 507 508, L 535 498, L 545 470",
    ),
    outline(:doze, "M 520 80, C 610 85 610 205 505 200, C 560 175 560 115 520 80"),
    outline(:ripple, "M 90 280, L 90 400", color: :slate),
    outline(:ripple, "M 548 280, L 548 390", color: :slate),
    outline(:ripple, "M 140 500, L 140 585", color: :slate),
  ]
  colored(flames[..] + ship + sky, [
    (320, 110, :tomato), (280, 340, :white), (200, 380, :tomato), (440, 380, :tomato),
    (320, 415, :slate), (320, 198, :blue), (320, 240, :sky), (320, 555, :orange),
    (320, 465, :lemon), (110, 140, :lemon), (545, 508, :lemon), (567, 145, :cream),
  ])
}
