// Ripples that are pinned side by side would cancel out if their waves were out of step, and leave
// the seam still. So the later one takes up the wave of the earlier, and carries it on from there.
import ./doodle { Stroke }
import ./gestures { Spot, wavelength }
import ./rig { Rig }
import ./vector { Vector }

// How much longer or shorter a wave may get, to keep in step. Without a limit, the outside of a
// spiral would have as few waves as its middle.
const most_stretch = 0.3

// A ripple at one spot. `way` is 1 if it runs the way that its line was drawn, and otherwise -1.
data Wave { spot: Spot, way: F64 }

// `spots` has those of each stroke, as if it were alone.
pub fn in_unison(strokes: [Stroke], rig: Rig, take spots: List<List<Spot>>) -> List<List<Spot>> {
  var beside: List<List<Size>> = List.filled_by(rig.web.knots.size, knot => [knot])
  for pin in rig.pins { beside[pin.knot].push(pin.from) }
  var waves: List<Wave?> = List.filled(rig.web.knots.size, none)
  for i, stroke in strokes {
    if stroke.pen == :ripple { take_up(rig.web.lines[i], beside, edit waves, edit spots[i]) }
  }

  spots
}

fn take_up(line: [Size], beside: [List<Size>], edit waves: List<Wave?>, edit spots: List<Spot>) {
  var count = 0.0, own_count = 0.0, way = 1.0, is_following = false
  for j, knot in line {
    edit spot = spots[j]
    advance = spot.waves - own_count
    own_count = spot.waves
    count += way * advance
    leader = beside[knot].filter_map(other => waves[other]).first_where(wave => wave.is_along(spot))
    if leader is some(wave) {
      goal = wave.carried_to(spot)
      lag = goal.spot.waves - count
      most = if is_following { most_stretch * advance } else { 0.5 }
      count += (lag - lag.round()).clamp(-most, most)
      way = goal.way
    }

    is_following = leader is not none
    spot.waves = count
    if waves[knot] is none { waves[knot] = Wave { spot, way } }
  }
}

// To within about 25 degrees.
fn Wave.is_along(self, spot: Spot) -> Bool { @spot.sideways.dot(spot.sideways).abs() > 0.9 }

// The wave that moves another spot as this one would. A line that was drawn the other way has its
// sides swapped, which half a wave makes up for.
fn Wave.carried_to(self, spot: Spot) -> Wave {
  heading = Vector { x: -@spot.sideways.y, y: @spot.sideways.x }
  waves = @spot.waves + @way * (spot.at - @spot.at).dot(heading) / wavelength
  if @spot.sideways.dot(spot.sideways) > 0.0 {
    Wave { spot: Spot { ..spot, waves }, way: @way }
  } else {
    Wave { spot: Spot { ..spot, waves: waves + 0.5 }, way: -@way }
  }
}
