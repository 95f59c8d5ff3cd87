// Tries "colors stay inside" on curved shapes with islands, neighbors and gaps, as they move. What
// counts as inside is found as a paint program would: by inking a grid of pixels and flooding it.
import math { tau }
import random { Rng }
import ./areas { color_at }
import ./cartoon { Energy }
import ./colors { Color }
import ./doodle { Nib, Stroke }
import ./picture { Picture }
import ./placement { Placement }
import ./point { Point, pixel }
import ./selection { Arrangement, Selection }
import ./sketches { at, distance_between, drawn, stroke_through, toward }
import ./vector { Vector }

// Every scene is within this many pixels of the sheet's corner.
const side = 200
const middle = Vector { x: 100.0, y: 100.0 }

data Ink { points: List<Point>, radius: Int }

// For each pixel, the first pixel of its patch of bare paper, or none if it's inked. So the paper
// around the outside is 0.
fn papers(inks: [Ink]) -> List<Int?> {
  var is_taken = List.filled(side * side, false)
  for ink in inks {
    for i, to in ink.points {
      from = ink.points[max(i - 1, 0)]
      for x in pixels_near(from.x, to.x, ink.radius) {
        for y in pixels_near(from.y, to.y, ink.radius) {
          if distance_between([at(x, y)], [from, to]) <= F64(ink.radius) {
            is_taken[y * side + x] = true
          }
        }
      }
    }
  }

  var numbers: List<Int?> = List.filled(side * side, none)
  for start in 0..side * side {
    var waiting: List<Int> = [start]
    while waiting.pop() is some(cell) {
      if is_taken[cell] { continue }
      is_taken[cell] = true
      numbers[cell] = start
      if cell % side > 0 { waiting.push(cell - 1) }
      if cell % side < side - 1 { waiting.push(cell + 1) }
      if cell >= side { waiting.push(cell - side) }
      if cell < side * side - side { waiting.push(cell + side) }
    }
  }

  numbers
}

fn pixels_near(from: Int, to: Int, radius: Int) -> List<Int> {
  first = max((min(from, to) - radius) / pixel, 0)
  last = min((max(from, to) + radius) / pixel, side - 1)
  List.filled_by(last - first + 1, i => first + i)
}

fn place_of(cell: Int) -> Point { at(cell % side, cell / side) }

// Every seventh pixel, which shifts from row to row.
const probes: List<Int> = List.filled_by(side * side / 7, i => 7 * i)

fn drawn_ink(strokes: [Stroke], extra: Int = 0) -> List<Ink> {
  strokes.map(stroke => Ink { points: stroke.points, radius: stroke.nib.radius + extra })
}

// What `paint_lines` paints.
fn painted_ink(picture: Picture, frame: [Point]) -> List<Ink> {
  web = picture.cartoon.rig.web
  var inks = List<Ink>()
  for i, line in web.lines {
    inks.push(Ink {
      points: line.map(knot => frame[knot]),
      radius: picture.doodle.strokes[i].nib.radius,
    })
  }

  for thread in web.threads {
    if thread.is_stitch {
      inks.push(Ink {
        points: thread.knots.map(knot => frame[knot]),
        radius: thread.segment.radius,
      })
    }
  }

  inks
}

// It may be drawn from either end.
fn curve_through(edit dice: Rng, places: [Vector], nib: Nib) -> Stroke {
  stroke = stroke_through(edit dice, places.map(place => place.rounded()), nib)
  if dice.below(2) == 0 { stroke } else { Stroke { ..stroke, points: stroke.points.reversed() } }
}

// A lumpy oval.
data Blob { center: Vector, size: F64, lumps: F64, turned: F64 }

fn Blob.edge(self, angle: F64) -> Vector {
  @center + toward(angle + @turned) * (@size * (1.0 + 0.12 * (@lumps * angle).sin()))
}

fn Blob.has(self, place: Vector) -> Bool {
  offset = place - @center
  offset.length() < (@edge(offset.y.atan2(offset.x) - @turned) - @center).length()
}

fn Blob.arc(self, from: F64, to: F64) -> List<Vector> {
  List.filled_by(41, i => @edge(from + (to - from) * F64(i) / 40.0))
}

// The angle at which the edge is `distance` from where it was at `angle`.
fn Blob.angle_after(self, angle: F64, distance: F64) -> F64 {
  var after = angle
  while (@edge(after) - @edge(angle)).length() < distance { after += 0.001 }
  after
}

fn blob_at(edit dice: Rng, center: Vector, size: F64) -> Blob {
  Blob { center, size, lumps: F64(2 + dice.below(3)), turned: tau * dice.float() }
}

// An outline in one, two or three strokes. At each break the ends meet, or only their ink does, or
// there's a hair of paper that the ink bleeds across.
fn outline_of(edit dice: Rng, blob: Blob) -> List<Stroke> {
  (count, nib) = (1 + dice.below(3), Nib.all[dice.below(3)])
  width = F64(2 * nib.radius) / F64(pixel)
  var strokes = List<Stroke>()
  for i in 0..count {
    gap = [0.0, width - 1.0, width + 1.5][dice.below(3)]
    (from, to) = (tau * F64(i) / F64(count), tau * F64(i + 1) / F64(count))
    strokes.push(curve_through(edit dice, blob.arc(blob.angle_after(from, gap), to), nib))
  }

  strokes
}

// A shape that's closed, with a wavy line across it and some islands, which may be in each other or
// touch something.
data Scene { shape: Blob, outline: List<Stroke>, strokes: List<Stroke> }

fn scene_from(seed: u32) -> Scene {
  var dice = random.new(seed)
  shape = blob_at(edit dice, middle, 55.0 + 15.0 * dice.float())
  outline = outline_of(edit dice, shape)
  var strokes = outline
  for _ in 0..dice.below(3) {
    angle = tau * dice.float()
    (from, to) = (shape.edge(angle), shape.edge(angle + 2.0 + dice.float()))

    // It stops a little short of the outline, or goes a little past.
    start = from + (to - from).direction() * (12.0 * dice.float() - 6.0)
    sway = toward(tau * dice.float()) * 9.0
    wave = List.filled_by(
      21,
      i => start + (to - start) * (F64(i) / 20.0) + sway * (tau * F64(i) / 20.0).sin(),
    )
    strokes.push(curve_through(edit dice, wave, Nib.all[dice.below(2)]))
  }

  for _ in 0..dice.below(3) {
    center = middle + toward(tau * dice.float()) * (40.0 * dice.float())
    island = blob_at(edit dice, center, 14.0 + 20.0 * dice.float())
    strokes.append(outline_of(edit dice, island))
  }

  Scene { shape, outline, strokes }
}

// For each pixel, whether it's on the paper inside the outline. At a break, the fattened ink can
// cut off a speck of the paper outside, which the flood alone would take for inside.
fn Scene.inside(self) -> List<Bool> {
  papers(drawn_ink(@outline, extra: 15)).map(paper => {
    paper is some(first) and first != 0 and @shape.has(Vector.of(place_of(first)))
  })
}

// Pours a color into most of the patches of paper inside. Neighbors sometimes get the same one.
fn Scene.colored(self, seed: u32) -> Picture {
  inside = @inside()
  var dice = random.new(seed), picture = drawn(@strokes)
  for cell, paper in papers(drawn_ink(@strokes, extra: 15)) {
    if paper != cell or not inside[cell] or dice.below(5) == 0 { continue }
    picture = picture.with_fill(place_of(cell), [Color.sky, :lemon, :pink, :lime][dice.below(4)])
  }

  picture
}

test "a scene isn't colored in a speck outside its outline, though it may be in one inside" {
  (seed, x, y, is_inside) = each((243, 143, 43, false), (479, 40, 140, false), (105, 45, 126, true))
  (scene, speck) = (scene_from(u32(seed)), y * side + x)
  expect papers(drawn_ink(scene.outline, extra: 15))[speck] == speck
  expect scene.inside()[speck] == is_inside
  expect is_inside or scene.colored(u32(seed)).color_at(at(x, y)) is none
}

test "a curved outline holds color, even where it's closed only by a stitch" (seed: u32) {
  var dice = random.new(seed)
  shape = blob_at(edit dice, middle, 16.0 + 55.0 * dice.float())
  picture = drawn(outline_of(edit dice, shape)).with_fill(middle.rounded(), :sky)
  for step in 0..24 {
    edge = shape.edge(tau * F64(step) / 24.0)
    outward = (edge - middle).direction() * 7.0
    expect picture.color_at((edge - outward).rounded()) == :sky
    expect picture.color_at((edge + outward).rounded()) is none
  }
}

test "a fill covers its own patch of paper, and no other" (seed: u32, choice: u16) {
  set_time_limit(120s)
  scene = scene_from(seed)
  (strokes, inside) = (scene.strokes, scene.inside())

  // Paper that's joined around fat ink is surely joined, and paper that thin ink parts is parted.
  (narrow, wide) = (papers(drawn_ink(strokes, extra: 15)), papers(drawn_ink(strokes)))
  clear = probes.filter(cell => narrow[cell] is not none and inside[cell])
  tap = clear[choice % clear.size]
  picture = drawn(strokes).with_fill(place_of(tap), :sky)
  for cell in probes {
    if narrow[cell] == narrow[tap] {
      expect picture.color_at(place_of(cell)) == :sky
    } else if narrow[cell] == 0 or (narrow[cell] is not none and wide[cell] != wide[tap]) {
      expect picture.color_at(place_of(cell)) is none
    }
  }
}

test "in every frame, a color ends only under ink, and stays in its own shape" (
  seed: u32,
  number: u8,
  energy: Energy,
) {
  set_time_limit(120s)
  picture = scene_from(seed).colored(seed)
  frame = picture.cartoon.frame(number, energy)
  numbers = papers(painted_ink(picture, frame))
  resting_ink = painted_ink(picture, picture.cartoon.rig.web.knots)
  out_of_reach = papers(resting_ink.map(ink => Ink { ..ink, radius: 85 }))

  // The patches are tried one at a time, so that one can't hide another's leak.
  for patch in picture.patches {
    var is_colored = Map<Int, Bool>()
    is_colored[0] = false
    for cell in probes {
      paper = numbers[cell] else continue
      is_in = color_at([patch], frame, place_of(cell)) is not none
      expect is_colored.get_or_insert(paper, is_in) == is_in
      if out_of_reach[cell] is not none {
        expect is_in == (picture.color_at(place_of(cell)) == patch.color)
      }
    }
  }
}

test "drawing over a picture changes none of its colors" (seed: u32, other_seed: u32) {
  set_time_limit(120s)
  before = scene_from(seed).colored(seed)
  var after = before
  for stroke in scene_from(other_seed).strokes { after = after.with_stroke(stroke) }
  numbers = papers(drawn_ink(before.doodle.strokes, extra: 15))
  for cell in probes {
    if numbers[cell] is not none {
      expect after.color_at(place_of(cell)) == before.color_at(place_of(cell))
    }
  }
}

test "erasing leaves a closed shape as it was, if it was all one color or all bare" (
  seed: u32,
  other_seed: u32,
) {
  set_time_limit(120s)
  var before = scene_from(seed).colored(seed), dice = random.new(other_seed)
  for stroke in scene_from(other_seed).outline { before = before.with_stroke(stroke) }
  count = before.doodle.strokes.size
  after = before.without(Set.of(List.filled_by(2, _ => Size(dice.below(count)))))

  var shapes = Map<Int, List<Point>>()
  for cell, paper in papers(drawn_ink(after.doodle.strokes)) {
    if paper is some(number) and number != 0 and cell % 3 == 0 {
      shapes.get_or_insert(number, []).push(place_of(cell))
    }
  }

  for _, places in shapes {
    // A chink may be the lesser part of an area that's mostly under the ink.
    if places.size < 50 { continue }
    color = before.color_at(places[0])
    if places.all(place => before.color_at(place) == color) {
      expect places.all(place => after.color_at(place) == color)
    }
  }
}

// A line that curls around, and often grazes itself or one that was drawn before.
fn curl_from(edit dice: Rng) -> Stroke {
  var place = middle + toward(tau * dice.float()) * (30.0 * dice.float())
  var angle = tau * dice.float(), places = List<Vector>()
  while places.size < 40 and (place - middle).length() < 80.0 {
    places.push(place)
    angle += 1.1 * dice.float() - 0.2
    place += toward(angle) * 7.0
  }

  curve_through(edit dice, places, Nib.all[dice.below(3)])
}

// The proofs hold two strokes together in one place. A pocket needs every other touch to be held
// too.
test "wherever curls close a pocket of paper, it holds a color of its own" (seed: u32) {
  set_time_limit(120s)
  var dice = random.new(seed), strokes = List<Stroke>()
  for _ in 0..3 { strokes.push(curl_from(edit dice)) }
  (narrow, wide) = (papers(drawn_ink(strokes, extra: 15)), papers(drawn_ink(strokes)))
  var pockets = List<Int>()
  for cell, paper in narrow {
    if paper == cell and wide[cell] != 0 { pockets.push(cell) }
  }

  blank = drawn(strokes)
  for pocket in pockets {
    picture = blank.with_fill(place_of(pocket), :sky)
    for other in pockets {
      if wide[other] != wide[pocket] { expect picture.color_at(place_of(other)) is none }
    }
  }
}

// Three curls, with a color in each pocket that they close.
fn colored_curls(seed: u32) -> Picture {
  var dice = random.new(seed), strokes = List<Stroke>()
  for _ in 0..3 { strokes.push(curl_from(edit dice)) }
  var picture = drawn(strokes)
  for cell, paper in papers(drawn_ink(strokes, extra: 5)) {
    if paper != cell { continue }
    picture = picture.with_fill(place_of(cell), Color.all[dice.below(14)]) catch _ { continue }
  }

  picture
}

test "selected shapes stay closed and keep their colors, at any size, angle and width" (
  seed: u32,
  has_curls: Bool,
  is_flipped: Bool,
  nib: Nib?,
) {
  set_time_limit(120s)
  before = if has_curls { colored_curls(seed) } else { scene_from(seed).colored(seed) }
  strokes = before.doodle.strokes
  selection = Selection(before, Set.of(List.filled_by(strokes.size, i => Size(i))))
  var dice = random.new(seed)
  posed = Placement { is_flipped, percent: 25 + 5 * dice.below(76) }.turned(dice.below(72))

  // It's put as near to where it was as it fits, so that a color that was left behind would show.
  placement = selection.figure.moved(posed, at(0, 0))
  if not selection.figure.fits(placement) { return }
  after = selection.arranged(Arrangement { placement, nib })
  numbers = papers(drawn_ink(strokes, extra: 5))
  clear = probes.filter(cell => numbers[cell] is not none and cell % 2 == 0).map(place_of)
  for i, place in selection.figure.carry(clear, placement) {
    expect after.color_at(place) == before.color_at(clear[i])
      or after.doodle.strokes.any(stroke => {
        distance_between([place], stroke.points) <= F64(stroke.nib.radius)
      })
  }
}

test "no color changes when some lines get bolder, or all of them get any width" (
  seed: u32,
  has_curls: Bool,
  nib: Nib,
) {
  set_time_limit(120s)
  before = if has_curls { colored_curls(seed) } else { scene_from(seed).colored(seed) }
  strokes = before.doodle.strokes
  var dice = random.new(seed), chosen = Set.of([Size(0)])
  for i in 1..strokes.size {
    if nib != :bold or dice.below(2) == 0 { chosen.add(i) }
  }

  after = Selection(before, chosen).arranged(Arrangement { nib })
  numbers = papers(drawn_ink(strokes, extra: 5))
  for place in probes.filter(cell => numbers[cell] is not none).map(place_of) {
    expect after.color_at(place) == before.color_at(place) or after.doodle.strokes.any(stroke => {
      distance_between([place], stroke.points) <= F64(stroke.nib.radius)
    })
  }

  // A bolder line opens no gap, so nothing is carried on.
  if nib == :bold {
    expect after.doodle.strokes.map(it => it.points) == strokes.map(it => it.points)
  }
}

test "a nudge leaves a closed shape as it was, if it was all one color or all bare" (
  seed: u32,
  other_seed: u32,
) {
  set_time_limit(120s)
  scene = scene_from(seed)
  (before, strokes) = (scene.colored(seed), scene.strokes)
  var dice = random.new(other_seed), chosen = Set<Size>()
  for i in 0..strokes.size {
    if i < scene.outline.size or dice.below(4) == 0 { chosen.add(i) }
  }

  shift = [at(1, 0), at(-1, 0), at(0, 1), at(0, -1)][dice.below(4)]
  after = Selection(before, chosen).arranged(Arrangement { placement: Placement { shift } })
  (narrow, wide) = (papers(drawn_ink(strokes, extra: 25)), papers(drawn_ink(after.doodle.strokes)))
  var patches = Map<Int, List<Point>>()
  for cell, paper in wide {
    if paper is some(number) and number != 0 and narrow[cell] is not none {
      patches.get_or_insert(number, []).push(place_of(cell))
    }
  }

  for _, places in patches {
    color = before.color_at(places[0])
    if places.size >= 50 and places.all(place => before.color_at(place) == color) {
      expect places.all(place => after.color_at(place) == color)
    }
  }
}
